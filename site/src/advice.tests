import ./forms/source_form { BandForm }
import ./rules/budget { Coverage, Method, Draft, checked }
import ./rules/correlation { Coefficient }
import ./rules/samples {
  Pairing, at_95, budget_of, normal, doubt, estimated, meeting, pair, scatter, draft_of,
}
import ./rules/source { Band, Degrees, Distribution, Magnitude, Quantity, Reading, Source, Spread }

// The prospect of source 1.
fn prospect_of(budget: Budget) -> Prospect {
  prospects(combine.combine(budget, 1_000), budget).first_where(it => it.id() == 1)
    else panic("there's no source 1")
}

fn what_it_takes(budget: Budget, cut: Cut) -> Text {
  prospect_of(budget).what_it_takes(combine.combine(budget, 1_000), cut)
}

fn verdict(budget: Budget) -> Text { prospect_of(budget).verdict(combine.combine(budget, 1_000)) }

test "the advice errs toward asking for more" {
  expect what_it_takes(budget_of([doubt(1, 0.000015)]), 50)
    == "±0.000007 dB instead of ±0.000015 dB"

  // It would take 3 / 0.7², or 6.1 readings.
  readings = budget_of([scatter(1, [1, 2, 4])])
  expect what_it_takes(readings, 30) == "about 7 readings instead of 3"
  expect what_it_takes(readings, 100) == "no scatter at all"
}

test "a size that's rounded past the point where it helps has its own figure beside it" {
  // The two cancel at 0.0000015. A size of 0.000001 would leave a third of the second.
  sources: List<Source> = [doubt(1, 0.000003, sensitivity: 1_000), doubt(2, 0.0015)]
  expect what_it_takes(budget_of(sources, [pair(1, 2, -1)]), 50)
    == "±0.000001 dB instead of ±0.000003 dB, though that size would give ±0.0010 dB"
  expect what_it_takes(budget_of(sources, [pair(1, 2, 1)]), 50)
    == "±0.000001 dB instead of ±0.000003 dB"
}

test "a source that no cut would improve is said to be so" {
  canceling = budget_of([doubt(1, 0.05), doubt(2, 0.1)], [pair(1, 2, -0.8)])
  expect verdict(canceling)
    == "Improving Source 1 alone can't reach the target. No cut lowers the total at all."
}

test "a best cut that's a hair from none or all of a source isn't called either" {
  // Each total is lowest when the first source is 0.08 dB.
  (size, percent): (Magnitude, Int) = each((0.0801, 1), (100, 99))
  canceling = budget_of([doubt(1, size), doubt(2, 0.1)], [pair(1, 2, -0.8)])
  expect verdict(canceling).contains("The best is 0.12 dB, at a cut of about {percent}%")
}

test "the largest size, and a scatter, can be aimed between two whole percents" {
  others = [doubt(2, 5_000)]
  expect verdict(budget_of([doubt(1, 999_999.999999)] + others, [pair(1, 2, -1)]))
    .ends_with("Aim for ±5000 dB instead of ±999999.999999 dB.")

  // The mean's deviation is 100 dB, and 50.5 dB of it cancels. That takes 2 / 0.505² readings, or
  // 7.8. With 8 it's 50 dB, which leaves 0.5 dB.
  expect verdict(budget_of([scatter(1, [0, 200]), doubt(2, 50.5)], [pair(1, 2, -1)]))
    .ends_with("Aim for about 8 readings instead of 2, though that many would give ±1.0 dB.")
}

test "advice may ask for more readings than the form takes, and leaves a size of nothing as it is" {
  expect what_it_takes(budget_of([scatter(1, [1, 2, 4])]), 99)
    == "about 30,000 readings instead of 3"
  expect what_it_takes(budget_of([doubt(1, 0)]), 50) == "±0 dB instead of ±0 dB"
}

// So many readings, whose standard deviation is exactly twice `half`. There have to be three or
// more.
fn readings_with(half: Int, count: Int) -> Text {
  var halves: List<Int> = if count % 2 == 1 { [0] } else { [3, -1, -1, -1] }
  while halves.size < count { halves.extend([2, -2]) }
  halves.map(it => "{Quantity.units(it * half)}").join(" ")
}

// Types the advice into the form. Returns false if it asks for more readings than the form takes.
fn follow(edit form: BandForm, said: Str, half: Int) -> Bool {
  match said.words().list() {
    ["no", ..] => form.readings = "7 7"
    ["about", number, ..] => {
      asked = number.replace(",", "").to_int() else panic("{number} isn't a number")
      if asked > 1_000 { return false }
      form.readings = readings_with(half, asked)
    }
    words => form.size = words[0]
  }

  true
}

// Source 1, with one range or with two that meet at 1 kHz.
fn entered(forms: [BandForm]) -> Source {
  spreads = forms.map(it => it.read_spread())
  bands: List<Band> = if spreads.size == 1 {
    [Band { from: 20, to: 20_000, spread: spreads[0] }]
  } else {
    meeting(1, spreads[0], spreads[1]).bands
  }

  Source { ..doubt(1, 0, sensitivity: 1_000), bands }
}

// What's typed for a range. Its readings have a standard deviation of twice `half`.
data Typed { form: BandForm, half: Int }

fn typed_range(
  size: Int,
  distribution: Distribution?,
  degrees: Int?,
  count: Int,
  half: Int,
) -> Typed {
  form = BandForm {
    row: 0,
    from: "",
    to: "",
    distribution,
    size: "{Quantity.units(size)}",
    degrees: degrees.map(it => "{it}") else "",
    readings: readings_with(half, count),
  }

  Typed { form, half }
}

// Types the advice for a cut into source 1's ranges. The figure may then only be above the cut's if
// the advice gave it. `budget_with` puts that source in a budget.
fn expect_advice_holds(ranges: [Typed], cut: Cut, budget_with: fn(Source) -> Budget) {
  var forms = ranges.map(it => it.form)
  before = budget_with(entered(forms))
  of_cut = figure_after(combine.combine(before, 1_000), Trial(1, cut))
  said = what_it_takes(before, cut)
  for part in said.split_text(", and ") {
    i = if part.contains("for 1000–20000 Hz") { 1 } else { 0 }
    if not follow(edit forms[i], part, ranges[i].half) { return }
  }

  figure = combine.combine(budget_with(entered(forms)), 1_000).reported()
  expect (said.cut_text(" would give ±").1 else "")
    == if figure > of_cut { wording.decibels(figure) } else { "" }
}

type Few = Int where 3 <= it <= 10

test "the form takes the advice, and following it gives the cut's figure or else the one beside it" (
  size: u8,
  other: u8,
  distribution: Distribution?,
  count: Few,
  drawn: Coefficient,
  coverage: Coverage,
  cut: Cut,
) {
  if cut == 0 { return }
  r: Coefficient = each(drawn, -1)
  range = typed_range(size, distribution, none, count, size)
  second = doubt(2, Quantity.units(Int(other) * 300))
  expect_advice_holds([range], cut, first => budget_of([first, second], [pair(1, 2, r)], coverage))
}

test "with 95%, following the advice gives the cut's figure or else the one beside it" (
  size: u8,
  other: u8,
  distribution: Distribution?,
  degrees: Degrees?,
  count: Few,
  few: Few,
  cut: Cut,
) {
  if cut == 0 { return }
  range = typed_range(size, distribution, degrees, count, size)
  second = estimated(2, Quantity.units(Int(other) * 300), few - 2)
  expect_advice_holds([range], cut, first => at_95([first, second]))
}

// Few sizes and degrees, so that the two ranges often tie.
data DrawnRange { size: Few, distribution: Distribution?, degrees: Few?, count: Few }

fn DrawnRange.typed(self) -> Typed {
  typed_range(@size * 4, @distribution, @degrees.map(it => it - 2), @count, @size * 2)
}

test "where two ranges meet, following the advice gives the cut's figure or else the one beside it" (
  drawn: [DrawnRange; 2],
  other: u8,
  pairing: Pairing,
  drawn_cut: Cut,
) {
  cut = each(max(drawn_cut, 1), 50)
  second = estimated(2, Quantity.units(Int(other) * 100), pairing.degrees(2))
  expect_advice_holds(drawn.map(it => it.typed()), cut, first => pairing.budget(first, second))
}

test "with 95%, what's aimed for may raise k past the cut's, and then has its own figure" {
  // The cut gives 2.5 degrees and 0.060 dB. Three readings give 1.9 degrees, so k is 13.97.
  expect what_it_takes(at_95([scatter(1, [0, 0.016]), estimated(2, 0.0105, 1)]), 1)
    == "about 3 readings instead of 2, though that many would give ±0.18 dB"

  // Halved, the two are equal and have exactly 4 degrees. Rounded down, there are 2.
  size = at_95([doubt(1, 0.000003, sensitivity: 1_000), estimated(2, 0.0015, 1)])
  expect what_it_takes(size, 50)
    == "±0.000001 dB instead of ±0.000003 dB, though that size would give ±0.0082 dB"
}

test "with 95%, a source is only said to cancel another if it does" {
  none_does = "No whole-percent cut in Source 1 reaches the target."
  expect verdict(at_95([doubt(1, 0.3), doubt(2, 0.2)], [pair(1, 2, -0.8)]))
    == "{none_does} The best is 0.25 dB, at a cut of 47%, since it partly cancels another source."

  expect verdict(at_95([doubt(1, 0.155), estimated(2, 0.1, 1)]))
    .ends_with("since a larger cut raises k.")
  expect verdict(at_95([doubt(1, 0.1), estimated(2, 0.1, 1)]))
    == "{none_does} None lowers the result at all."
  expect verdict(at_95([doubt(1, 0.1), doubt(2, 0.1)]))
    == "{none_does} Even without it, the result is 0.20 dB."
}

test "with 95%, a best cut in readings says how many it takes, unless it's none or all of them" {
  expect verdict(at_95([scatter(1, [0, 0.6]), estimated(2, 0.1, 1)])).ends_with(
    "The best is 0.42 dB, at a cut of 60%, since a larger cut raises k. That takes about 13 readings instead of 2, though that many would give ±0.45 dB."
  )
  expect verdict(at_95([scatter(1, [7, 7]), estimated(2, 0.1, 1)]))
    .ends_with("None lowers the result at all.")
  expect verdict(at_95([scatter(1, [0, 0.2]), doubt(2, 0.1)]))
    .ends_with("Even without it, the result is 0.20 dB.")
}

test "where two ranges meet, the advice names the range, and the other if that would take over" {
  budget = budget_of([meeting(1, normal(0.04), normal(0.08))])
  expect what_it_takes(budget, 50) == "±0.04 dB instead of ±0.08 dB for 1000–20000 Hz"
  expect what_it_takes(budget, 75)
    == "±0.02 dB instead of ±0.08 dB for 1000–20000 Hz, and ±0.02 dB instead of ±0.04 dB for 20–1000 Hz"

  // An equal size with fewer degrees would count, and raise k.
  expect what_it_takes(at_95([meeting(1, normal(0.04, degrees: 1), normal(0.08))]), 50)
    .ends_with(", and ±0.039999 dB instead of ±0.04 dB for 20–1000 Hz")
}

test "the other range's readings are the fewest that keep it from taking over" {
  // Their mean's deviation is 0.04 dB, and 8 would make it 0.02 dB with 7 degrees.
  (degrees, count): (Degrees, Int) = each((7, 8), (8, 9))
  budget = at_95([meeting(1, normal(0.08, degrees: degrees), :readings([0, 0.08]))])
  expect what_it_takes(budget, 75)
    .ends_with(", and about {count} readings instead of 2 for 1000–20000 Hz")
  expect what_it_takes(budget, 100)
    == "±0 dB instead of ±0.08 dB for 20–1000 Hz, and no scatter at all for 1000–20000 Hz"
}

test "more readings than can be counted are given as no scatter" {
  source = meeting(1, normal(1_000_000), :readings([0, 1_000_000]))
  budget = budget_of([Source { ..source, sensitivity: 1_000 }, doubt(2, 0.1)], [pair(1, 2, -1)])
  expect verdict(budget).ends_with(
    "Aim for ±0.0001 dB instead of ±1000000 dB for 20–1000 Hz, and no scatter at all for 1000–20000 Hz."
  )
}

test "with 95%, just the verdicts that cut readings by 1% to 99% end with the slider's words" (
  drawn: [DrawnRange; 2],
  do_meet: Bool,
  other: u8,
  degrees: Few?,
  goal: u8,
) {
  var source = entered(drawn.map(it => it.typed().form))
  if not do_meet { source.bands.truncate(1) }
  second = estimated(2, Quantity.units(Int(other) * 100), degrees.map(it => it - 2))
  method: Method = each(:fixed, :worked_out)
  target = Decibels.units((Int(goal) + 1) * 500)
  budget = checked(Draft { ..draft_of([source, second]), method, target })

  prospect = prospect_of(budget)
  cut = prospect.suggested_cut()
  if method == :worked_out and prospect.line.band.spread is :readings(_) and 1 <= cut <= 99 {
    expect verdict(budget).ends_with(". That takes {what_it_takes(budget, cut)}.")
  } else {
    expect not verdict(budget).contains("That takes")
  }
}
