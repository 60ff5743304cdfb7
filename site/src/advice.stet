// Ranks the sources by what reducing each would achieve, and puts that into words.
import ./rules/budget { Budget }
import ./rules/combine { Combination, Line }
import ./rules/improve { Cut, Lever, Outlook, Trial, is_outlook_of }
import ./rules/rounding { Decibels }
import ./rules/source { Magnitude }
import ./wording

// `figure` is what would be reported after the suggested cut.
pub data Prospect { line: Line, lever: Lever, outlook: Outlook, figure: Decibels }

// The sources that reach the target come first, by how small a cut they need. Then come those that
// get closest.
pub fn prospects(combination: Combination, budget: Budget) -> List<Prospect> {
  claim result.size == combination.lines.size
  claim every line in combination.lines {
    any prospect in result { identical(prospect.line, line) }
  }

  claim every prospect in result {
    is_outlook_of(prospect.outlook, combination, prospect.id(), budget.target)
  }

  var all = combination.lines.map(line => {
    source_id = line.source.id
    outlook = improve.outlook(combination, source_id, budget.target)
    figure = improve.figure_after(combination, worth_showing(outlook, source_id))
    Prospect { line, lever: improve.lever_of(combination, source_id), outlook, figure }
  })

  all.sort_by(it => it.rank())
  all
}

// Two sources with the same figure go by their totals before rounding.
fn Prospect.rank(self) -> (Int, Int, u64) {
  (@needed_cut() else 101, @figure.units, @lever.square(@suggested_cut()).to_float().ordered_bits())
}

pub fn Prospect.id(self) -> Int { @line.source.id }

pub fn Prospect.needed_cut(self) -> Cut? {
  claim (result is none) == (@outlook is :out_of_reach(_))
  claim if @outlook is :reaches(cut) { result == cut }

  match @outlook {
    :reaches(cut) => cut
    :reaches_between(best) => best.percent()
    :out_of_reach(_) => none
  }
}

// The cut that's worth showing. Where the target is met already, that's a half.
fn worth_showing(outlook: Outlook, source_id: Int) -> Trial {
  match outlook {
    :reaches(0) => Trial { source_id, cut: 50 }
    :reaches(cut) => Trial { source_id, cut }
    :reaches_between(best) | :out_of_reach(best) => best
  }
}

// As near to that as the slider goes.
pub fn Prospect.suggested_cut(self) -> Cut { worth_showing(@outlook, @id()).percent() }

fn Prospect.suggested_figure(self) -> Text { wording.decibels(@figure) }

// A few words for the ranking.
pub fn Prospect.summary(self) -> Text {
  match @outlook {
    :reaches(0) => "{@suggested_figure()} if halved"
    :reaches(cut) => "Cut by {cut}%"
    :reaches_between(best) => "Cut by about {best.percent()}%"
    :out_of_reach(_) => "{@suggested_figure()} at best"
  }
}

pub fn Prospect.verdict(self) -> Text {
  name = @line.source.name
  cannot = "Improving {name} alone can't reach the target."
  match @outlook {
    :reaches(0) =>
      "The target is met here already. Halving {name} would give {@suggested_figure()}."
    :reaches(cut) => "Cutting {name} by {cut}% reaches the target."
    :reaches_between(best) => {
      "No whole-percent cut in {name} reaches the target, since it partly cancels another source, but one of about {best.percent()}% does. Aim for {@aim(best)}."
    }
    :out_of_reach(best) => match best.percent() {
      0 => "{cannot} No cut lowers the total at all."
      100 => "{cannot} Even without it, the result is {@suggested_figure()}."
      else => {
        "{cannot} The best is {@suggested_figure()}, at a cut of about {best.percent()}%, since it partly cancels another source."
      }
    }
  }
}

type CutSize = Decimal(8)

// A size is rounded down to the six decimals that can be entered, so that achieving it is enough.
// But if its source partly cancels another, less may be worse, so then it's given in full.
fn size_after(size: Magnitude, trial: Trial, cancels: Bool) -> CutSize {
  spec exact = size.units * 100 * trial.kept() / trial.out_of
  claim if cancels {
    result.units == exact
  } else {
    exact - 100 < result.units <= exact and result.units % 100 == 0
  }

  units = Int(i128(size.units) * 100 * trial.kept() / trial.out_of)
  CutSize.units(if cancels { units } else { units / 100 * 100 })
}

// What a cut means in the laboratory.
fn Prospect.aim(self, trial: Trial) -> Text {
  (spread, unit, kept) = (@line.band.spread, @line.source.unit, trial.kept())
  match spread {
    :stated(stated) => {
      size = size_after(stated.size, trial, @lever.shared.sign() < 0)
      "±{wording.plain(size)} {unit}".trim() + " instead of {wording.size(spread, unit)}"
    }
    :readings(_) if kept == 0 => "no scatter at all"
    :readings(readings) => {
      count = (readings.size * trial.out_of * trial.out_of).ceil_div(kept * kept)
      "about {count.with_commas()} readings instead of {readings.size}"
    }
  }
}

pub fn Prospect.what_it_takes(self, cut: Cut) -> Text {
  if cut == 0 { return "Drag the slider, or choose a source below" }
  @aim(Trial { source_id: @id(), cut })
}
