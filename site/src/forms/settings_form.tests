import ../rules/samples { draft_of }

test "opening the settings and saving them changes nothing" (
  coverage: Coverage,
  target: Target,
  frequencies: Set<Frequency>,
) {
  draft = Draft { ..draft_of([]), coverage, target, frequencies: frequencies.keys().sorted() }
  var saved = draft_of([])
  of(draft).read().apply_to(edit saved)
  expect saved == draft
}

test "a coverage factor or a target that can't be used is refused, and isn't replaced" {
  valid = of(draft_of([]))
  expect SettingsForm {
    ..valid,
    coverage: each("", "two", "0.99", "10.01", "2.576"),
  }.read() fails Mistake { field: some("coverage"), .. }

  expect SettingsForm {
    ..valid,
    target: each("", "0", "-1", "100.1", "0.0000001"),
  }.read() fails Mistake { field: some("target"), .. }
}

test "a no-break space may come before a frequency's unit, but doesn't split its digits" {
  expect read_frequencies("31,5\u{a0}Hz 1\u{a0}kHz") == [31.5, 1_000]
  expect read_frequencies("250 12\u{a0}500") fails Mistake { .. }
}

test "choosing 95% keeps the fixed k, whatever is in its hidden field" (coverage: Coverage) {
  var draft = Draft { ..draft_of([]), coverage }
  SettingsForm { ..of(draft), method: :worked_out, coverage: each("3", "two") }.read()
    .apply_to(edit draft)
  expect draft == Draft { ..draft_of([]), coverage, method: :worked_out }
  SettingsForm { ..of(draft), method: :fixed }.read().apply_to(edit draft)
  expect draft == Draft { ..draft_of([]), coverage }
}
