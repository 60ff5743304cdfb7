// The bars of the chart, one for each frequency. Floats only decide where things are drawn.
import big { Integer }
import ./rules/budget { Budget }
import ./rules/combine { Combination }
import ./rules/rounding { Decibels }
import ./rules/source { Hertz }
import ./wording

// A part is a source's square, or else what the correlations add, which has no `source_id`.
pub data Part { source_id: Int?, share: F64 }

// A frequency at which no source applies has no figure, which isn't the same as having no doubt.
pub data Bar { frequency: Hertz, figure: Decibels?, parts: List<Part> }

pub fn bar_of(combination: Combination, budget: Budget) -> Bar {
  Bar {
    frequency: combination.frequency,
    figure: if combination.lines.is_empty() { none } else { combination.reported(budget.coverage) },
    parts: parts_of(combination),
  }
}

pub fn Bar.is_over(self, target: Decibels) -> Bool { @figure is some(figure) and figure > target }

// Correlations that lower the total get no part. They only make the bar shorter.
fn parts_of(combination: Combination) -> List<Part> {
  var terms: List<(Int?, F64)> =
    combination.lines.map(line => (some(line.source.id), size(line.term)))
  terms.push((none, combination.links.sum(link => size(link.term))))
  terms.retain(((_, part)) => part > 0.0)
  whole = terms.sum(((_, part)) => part)
  terms.map(((source_id, part)) => Part { source_id, share: part / whole })
}

fn size(term: Integer) -> F64 { term.to_float() else panic("a term fits in a float") }

// Says where the budget stands against its target.
pub fn headline(bars: [Bar], target: Decibels) -> Text {
  goal = "the target of {wording.plain(target)} dB"
  over = bars.filter(bar => bar.is_over(target))
  blank = bars.filter(bar => bar.figure is none)
  if blank.size == bars.size { return "Nothing to combine yet" }
  if not over.is_empty() { return "Over {goal} at {places(over)}" }
  if not blank.is_empty() {
    return "Within {goal}, but no source applies at {places(blank)}"
  }

  "Within {goal} at every frequency"
}

fn places(bars: [Bar]) -> Text {
  if bars.size > 3 { return "{bars.size} frequencies" }
  wording.listed(bars.map(bar => wording.hertz(bar.frequency)))
}
