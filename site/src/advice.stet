// Ranks the sources by what reducing each would achieve, and puts that into words.
import ./rules/aim { Aim, aim_for }
import ./rules/budget { Budget }
import ./rules/combine { Combination, Line }
import ./rules/cut { Cut, Trial, figure_after }
import ./rules/improve { Outlook, is_outlook_of }
import ./rules/lever { Lever, lever_of }
import ./rules/rounding { Decibels }
import ./rules/source { Spread }
import ./wording

// `figure` is what would be reported after the suggested cut.
pub data Prospect { line: Line, lever: Lever, outlook: Outlook, figure: Decibels }

// The sources that reach the target come first, by how small a cut they need. Then come those that
// get closest.
pub fn prospects(combination: Combination, budget: Budget) -> List<Prospect> {
  claim result.size == combination.lines.size
  claim every line in combination.lines {
    any prospect in result { identical(prospect.line, line) }
  }

  claim every prospect in result {
    is_outlook_of(prospect.outlook, combination, prospect.id(), budget.target)
  }

  var all = combination.lines.map(line => {
    source_id = line.source.id
    outlook = improve.outlook(combination, source_id, budget.target)
    figure = figure_after(combination, worth_showing(outlook, source_id))
    Prospect { line, lever: lever_of(combination, source_id), outlook, figure }
  })

  all.sort_by(it => it.rank(combination))
  all
}

// Two sources with the same figure go by their results before rounding.
fn Prospect.rank(self, combination: Combination) -> (Int, Int, u64) {
  unrounded = @lever.square(combination, @suggested_cut()).to_float()
  (@needed_cut() else 101, @figure.units, unrounded.ordered_bits())
}

pub fn Prospect.id(self) -> Int { @line.source.id }

pub fn Prospect.needed_cut(self) -> Cut? {
  claim (result is none) == (@outlook is :out_of_reach(_))
  claim if @outlook is :reaches(cut) { result == cut }

  match @outlook {
    :reaches(cut) => cut
    :reaches_between(best) => best.percent()
    :out_of_reach(_) => none
  }
}

// The cut that's worth showing. Where the target is met already, that's a half.
fn worth_showing(outlook: Outlook, source_id: Int) -> Trial {
  match outlook {
    :reaches(0) => Trial(source_id, 50)
    :reaches(cut) => Trial(source_id, cut)
    :reaches_between(best) | :out_of_reach(best) => best
  }
}

// As near to that as the slider goes.
pub fn Prospect.suggested_cut(self) -> Cut { worth_showing(@outlook, @id()).percent() }

fn Prospect.suggested_figure(self) -> Text { wording.decibels(@figure) }

// A few words for the ranking.
pub fn Prospect.summary(self) -> Text {
  match @outlook {
    :reaches(0) => "{@suggested_figure()} if halved"
    :reaches(cut) => "Cut by {cut}%"
    :reaches_between(best) => "Cut by about {best.percent()}%"
    :out_of_reach(_) => "{@suggested_figure()} at best"
  }
}

// What the suggested cut would achieve.
pub fn Prospect.verdict(self, combination: Combination) -> Text {
  name = @line.source.name
  cannot = "Improving {name} alone can't reach the target."
  words = match @outlook {
    :reaches(0) =>
      "The target is met here already. Halving {name} would give {@suggested_figure()}."
    :reaches(cut) => "Cutting {name} by {cut}% reaches the target."
    :reaches_between(best) => {
      "No whole-percent cut in {name} reaches the target, since it partly cancels another source, but one of about {best.percent()}% does. Aim for {@aim(combination, best)}."
    }
    :out_of_reach(best) if combination.method == :worked_out => {
      "No whole-percent cut in {name} reaches the target. {@best_with_95(best.percent())}"
    }
    :out_of_reach(best) => match best.percent() {
      0 => "{cannot} No cut lowers the total at all."
      100 => "{cannot} Even without it, the result is {@suggested_figure()}."
      else => {
        "{cannot} The best is {@suggested_figure()}, at a cut of about {best.percent()}%, since it partly cancels another source."
      }
    }
  }

  // With 95%, a cut in readings counts on the degrees that more of them bring. Less scatter in as
  // many as before may not give its figure, so the verdict says how many.
  suggested = @suggested_cut()
  if combination.method == :worked_out
      and @line.band.spread is :readings(_)
      and 0 < suggested < 100 {
    return "{words} That takes {@what_it_takes(combination, suggested)}."
  }

  words
}

// If the next percent would lower the total and still does no better, k must be what rises.
fn Prospect.best_with_95(self, cut: Cut) -> Text {
  if cut == 0 { return "None lowers the result at all." }
  if cut == 100 {
    return "Even without it, the result is {@suggested_figure()}."
  }

  reason = if @lever.falls_after(cut) {
    "a larger cut raises k"
  } else {
    "it partly cancels another source"
  }

  "The best is {@suggested_figure()}, at a cut of {cut}%, since {reason}."
}

// What a cut means in the laboratory, with the figure that that would give if it's above the cut's.
// Where two ranges meet, it says which is meant, and both may have to come down.
fn Prospect.aim(self, combination: Combination, trial: Trial) -> Text {
  spread = @line.band.spread
  goal = aim_for(spread, trial)
  var (words, subject) = in_words(goal, spread, @line.source.unit)
  if @line.other_band(combination.frequency) is some(other) {
    words.add(" for {wording.range(@line.band)}")
    if goal.beside(spread, other.spread) is some(second) {
      words.add(
        ", and {in_words(second, other.spread, @line.source.unit).0} for {wording.range(other)}"
      )
      subject = "those"
    }
  }

  figure = goal.figure(combination, @id())
  if figure <= figure_after(combination, trial) { return words }
  "{words}, though {subject} would give ±{wording.decibels(figure)}"
}

// An aim, and how to refer to it afterward.
fn in_words(goal: Aim, spread: Spread, unit: Str) -> (Text, Text) {
  match goal {
    :size(size, _) => (
      "±{wording.plain(size)} {unit}".trim() + " instead of {wording.size(spread, unit)}",
      "that size",
    )
    :readings(count, present) =>
      ("about {count.with_commas()} readings instead of {present}", "that many")
    :no_scatter => ("no scatter at all", "that")
  }
}

pub fn Prospect.what_it_takes(self, combination: Combination, cut: Cut) -> Text {
  if cut == 0 { return "Drag the slider, or choose a source below" }
  @aim(combination, Trial(@id(), cut))
}
