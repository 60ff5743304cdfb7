// The bars of the chart, one for each frequency. Floats only decide where things are drawn.
import big { Integer }
import ./rules/combine { Combination, Line }
import ./rules/cut { Trial, figure_after }
import ./rules/rounding { Decibels }
import ./rules/source { Hertz }
import ./wording

// A part is a source's square, or else what the correlations add, which has no `source_id`.
pub data Part { source_id: Int?, share: F64 }

// `figure` is what would be reported after the trial's cut, and `uncut` is what is reported now. A
// frequency at which no source applies has neither, which isn't the same as having no doubt.
pub data Bar { frequency: Hertz, figure: Decibels?, uncut: Decibels?, parts: List<Part> }

pub fn bar_of(combination: Combination, trial: Trial) -> Bar {
  frequency = combination.frequency
  if combination.lines.is_empty() {
    return Bar { frequency, figure: none, uncut: none, parts: [] }
  }

  Bar {
    frequency,
    figure: figure_after(combination, trial),
    uncut: combination.reported(),
    parts: parts_of(combination, trial),
  }
}

pub fn Bar.is_over(self, target: Decibels) -> Bool { @figure is some(figure) and figure > target }

// Correlations that lower the total get no part. They only make the bar shorter.
fn parts_of(combination: Combination, trial: Trial) -> List<Part> {
  var terms: List<(Int?, F64)> = combination.lines.map(line => {
    (some(line.source.id), size(line.term) * kept(line, trial) * kept(line, trial))
  })

  shared = combination.links.sum(
    link => size(link.term) * kept(link.first, trial) * kept(link.second, trial)
  )
  terms.push((none, shared))
  terms.retain(((_, term)) => term > 0.0)
  whole = terms.sum(((_, term)) => term)
  terms.map(((source_id, term)) => Part { source_id, share: term / whole })
}

fn kept(line: Line, trial: Trial) -> F64 {
  if line.source.id == trial.source_id { F64(trial.kept()) / F64(trial.out_of) } else { 1.0 }
}

fn size(term: Integer) -> F64 { term.to_float() else panic("a term fits in a float") }

// Says where the budget stands against its target.
pub fn headline(bars: [Bar], target: Decibels) -> Text {
  goal = "the target of {wording.plain(target)} dB"
  over = bars.filter(bar => bar.is_over(target))
  blank = bars.filter(bar => bar.figure is none)
  if blank.size == bars.size { return "Nothing to combine yet" }
  if not over.is_empty() { return "Over {goal} at {places(over)}" }
  if not blank.is_empty() {
    return "Within {goal}, but no source applies at {places(blank)}"
  }

  "Within {goal} at every frequency"
}

fn places(bars: [Bar]) -> Text {
  if bars.size > 3 { return "{bars.size} frequencies" }
  wording.listed(bars.map(bar => wording.hertz(bar.frequency)))
}
