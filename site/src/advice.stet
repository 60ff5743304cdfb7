// Ranks the sources by what reducing each would achieve, and puts that into words.
import ./rules/budget { Budget }
import ./rules/combine { Combination, Line }
import ./rules/improve { Cut, Lever, Outlook, Trial }
import ./rules/rounding { Decibels }
import ./rules/source { Quantity }
import ./wording

// `figure` is what would be reported after the suggested cut.
pub data Prospect { line: Line, lever: Lever, outlook: Outlook, figure: Decibels }

// The sources that reach the target come first, by how small a cut they need. Then come those that
// get closest.
pub fn prospects(combination: Combination, budget: Budget) -> List<Prospect> {
  var all = combination.lines.map(line => {
    source_id = line.source.id
    outlook = improve.outlook(combination, source_id, budget.target)
    figure = improve.figure_after(combination, Trial { source_id, cut: worth_showing(outlook) })
    Prospect { line, lever: improve.lever_of(combination, source_id), outlook, figure }
  })

  all.sort_by(
    it => (it.needed_cut() else 101, it.lever.square(it.suggested_cut()).to_float().ordered_bits())
  )
  all
}

pub fn Prospect.id(self) -> Int { @line.source.id }

pub fn Prospect.needed_cut(self) -> Cut? {
  if @outlook is :reaches(cut) { cut } else { none }
}

// The cut that's worth showing. Where the target is met already, that's a half.
fn worth_showing(outlook: Outlook) -> Cut {
  match outlook {
    :reaches(0) => 50
    :reaches(cut) | :out_of_reach(cut) => cut
  }
}

pub fn Prospect.suggested_cut(self) -> Cut { worth_showing(@outlook) }

fn Prospect.suggested_figure(self) -> Text { wording.decibels(@figure) }

// A few words for the ranking.
pub fn Prospect.summary(self) -> Text {
  match @outlook {
    :reaches(0) => "{@suggested_figure()} if halved"
    :reaches(cut) => "Cut by {cut}%"
    :out_of_reach(_) => "{@suggested_figure()} at best"
  }
}

pub fn Prospect.verdict(self) -> Text {
  name = @line.source.name
  cannot = "Improving {name} alone can't reach the target."
  match @outlook {
    :reaches(0) =>
      "The target is met here already. Halving {name} would give {@suggested_figure()}."
    :reaches(cut) => "Cutting {name} by {cut}% reaches the target."
    :out_of_reach(0) => "{cannot} No cut lowers the total at all."
    :out_of_reach(100) => "{cannot} Even without it, the result is {@suggested_figure()}."
    :out_of_reach(best) => {
      "{cannot} The best is {@suggested_figure()}, at a cut of {best}%, since it partly cancels another source."
    }
  }
}

// What a cut means in the laboratory. A size is rounded down, so that achieving it is enough.
pub fn what_it_takes(line: Line, cut: Cut) -> Text {
  (spread, unit, kept) = (line.band.spread, line.source.unit, 100 - cut)
  if cut == 0 { return "Drag the slider, or choose a source below" }
  match spread {
    :stated(stated) => {
      "±{wording.plain(Quantity.units(stated.size.units * kept / 100))} {unit}".trim()
        + " instead of {wording.size(spread, unit)}"
    }
    :readings(_) if kept == 0 => "no scatter at all"
    :readings(readings) => {
      "about {(readings.size * 10_000).ceil_div(kept * kept).with_commas()} readings instead of {readings.size}"
    }
  }
}
