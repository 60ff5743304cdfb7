// Bars at 1 Hz, 2 Hz and so on.
fn bars_with(figures: [Decibels?]) -> List<Bar> {
  List.filled_by(figures.size, i => Bar {
    frequency: Hertz(i + 1),
    figure: figures[i],
    uncut: figures[i],
    parts: [],
  })
}

test "the headline counts more than three frequencies, and says nothing of a target with no figures" {
  expect headline(bars_with([0.2, 0.1, 0.2, none, 0.2, 0.11]), 0.1)
    == "Over the target of 0.1 dB at 4 frequencies"
  expect headline(bars_with([none, none]), 0.1) == "Nothing to combine yet"
}
