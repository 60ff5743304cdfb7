// Ranks the sources by what reducing each would achieve, and puts that into words.
import ./rules/budget { Budget }
import ./rules/combine { Combination, Line }
import ./rules/improve { Cut, Lever, Outlook, Trial, misses }
import ./rules/rounding { Decibels }
import ./rules/source { Magnitude }
import ./wording

// `figure` is what would be reported after the suggested cut.
pub data Prospect { line: Line, lever: Lever, outlook: Outlook, figure: Decibels }

// A source is said to need the least cut that reaches the target, and none exactly when none does.
spec fn Prospect.is_right(self, combination: Combination, target: Decibels) -> Bool {
  source_id = @line.source.id
  match @needed_cut() {
    some(cut) => not misses(combination, Trial { source_id, cut }, target)
      and every less in 0..cut { misses(combination, Trial { source_id, cut: less }, target) }
    none => every cut in 0..=100 { misses(combination, Trial { source_id, cut }, target) }
  }
}

// The sources that reach the target come first, by how small a cut they need. Then come those that
// get closest.
pub fn prospects(combination: Combination, budget: Budget) -> List<Prospect> {
  claim result.size == combination.lines.size
  claim every line in combination.lines {
    any prospect in result { identical(prospect.line, line) }
  }

  claim every prospect in result { prospect.is_right(combination, budget.target) }

  var all = combination.lines.map(line => {
    source_id = line.source.id
    outlook = improve.outlook(combination, source_id, budget.target)
    figure = improve.figure_after(combination, Trial { source_id, cut: worth_showing(outlook) })
    Prospect { line, lever: improve.lever_of(combination, source_id), outlook, figure }
  })

  all.sort_by(
    it => (it.needed_cut() else 101, it.lever.square(it.suggested_cut()).to_float().ordered_bits())
  )
  all
}

pub fn Prospect.id(self) -> Int { @line.source.id }

pub fn Prospect.needed_cut(self) -> Cut? {
  claim if result is some(cut) { @outlook == :reaches(cut) } else { @outlook is :out_of_reach(_) }

  if @outlook is :reaches(cut) { cut } else { none }
}

// The cut that's worth showing. Where the target is met already, that's a half.
fn worth_showing(outlook: Outlook) -> Cut {
  match outlook {
    :reaches(0) => 50
    :reaches(cut) | :out_of_reach(cut) => cut
  }
}

pub fn Prospect.suggested_cut(self) -> Cut { worth_showing(@outlook) }

fn Prospect.suggested_figure(self) -> Text { wording.decibels(@figure) }

// A few words for the ranking.
pub fn Prospect.summary(self) -> Text {
  match @outlook {
    :reaches(0) => "{@suggested_figure()} if halved"
    :reaches(cut) => "Cut by {cut}%"
    :out_of_reach(_) => "{@suggested_figure()} at best"
  }
}

pub fn Prospect.verdict(self) -> Text {
  name = @line.source.name
  cannot = "Improving {name} alone can't reach the target."
  match @outlook {
    :reaches(0) =>
      "The target is met here already. Halving {name} would give {@suggested_figure()}."
    :reaches(cut) => "Cutting {name} by {cut}% reaches the target."
    :out_of_reach(0) => "{cannot} No cut lowers the total at all."
    :out_of_reach(100) => "{cannot} Even without it, the result is {@suggested_figure()}."
    :out_of_reach(best) => {
      "{cannot} The best is {@suggested_figure()}, at a cut of {best}%, since it partly cancels another source."
    }
  }
}

type CutSize = Decimal(8)

// A size is rounded down to the six decimals that can be entered, so that achieving it is enough.
// But if its source partly cancels another, less may be worse, so then it's given in full.
fn size_after(size: Magnitude, cut: Cut, cancels: Bool) -> CutSize {
  spec exact = size.units * (100 - cut)
  claim if cancels {
    result.units == exact
  } else {
    exact - 100 < result.units <= exact and result.units % 100 == 0
  }

  units = size.units * (100 - cut)
  CutSize.units(if cancels { units } else { units / 100 * 100 })
}

// What a cut means in the laboratory.
pub fn Prospect.what_it_takes(self, cut: Cut) -> Text {
  (spread, unit, kept) = (@line.band.spread, @line.source.unit, 100 - cut)
  if cut == 0 { return "Drag the slider, or choose a source below" }
  match spread {
    :stated(stated) => {
      size = size_after(stated.size, cut, @lever.shared.sign() < 0)
      "±{wording.plain(size)} {unit}".trim() + " instead of {wording.size(spread, unit)}"
    }
    :readings(_) if kept == 0 => "no scatter at all"
    :readings(readings) => {
      "about {(readings.size * 10_000).ceil_div(kept * kept).with_commas()} readings instead of {readings.size}"
    }
  }
}
