import ./example
import ./rules/budget { Coverage, Target }
import ./rules/correlation { Coefficient }
import ./rules/samples { at_95, budget_of, certified, doubt, estimated, pair, draft_of }
import ./rules/source { Band, Sensitivity, Source }

fn file_with(first: Text, second: Text) -> Text {
  json.encode(draft_of([
    Source { ..doubt(1, 1), name: first },
    Source { ..doubt(2, 1), name: second },
  ]))
}

test "a file can't list a source twice by spacing its name differently" {
  again = each("Static  pressure", "Static\tpressure", "Static\u{a0}pressure")
  expect read_budget(file_with("Static pressure", again)) fails Unusable { .. }
  expect read_budget(file_with("Temperature", again)).sources[1].name == "Static pressure"
}

test "a budget reads back as it was written" {
  expect read_budget(write_budget(example.half_inch())) == example.half_inch()
}

test "a file keeps every figure that was entered" (
  coverage: Coverage,
  target: Target,
  sensitivity: Sensitivity,
  band: Band,
  r: Coefficient,
) {
  source = Source { id: 1 << 40, name: "Støj", unit: "µV", sensitivity, bands: [band] }
  draft = Draft { ..draft_of([doubt(1, 1), source], [pair(source.id, 1, r)]), coverage, target }
  expect read_budget(write_budget(checked(draft))) == draft
}

test "a spreadsheet is marked as UTF-8, and has each value under its own heading" {
  temperature = Source { ..doubt(1, 2, :rectangular, sensitivity: -0.012), unit: "K" }
  budget = budget_of([temperature])
  text = write_tables(budget, [combine.combine(budget, 1_000)], :point)
  expect text.starts_with("\u{feff}")
  expect text.replace(`"`, "").lines()[..2] == [
    "Frequency (Hz),Line,Size,Distribution,Divisor,Sensitivity,Uncertainty (dB),Share",
    "1000,Source 1,±2 K,Rectangular,√3,−0.012 dB/K,0.0139,100.0%",
  ]
}

test "a source can't be listed twice by a character that doesn't show" {
  again = each(
    "Static\u{2009}pressure",
    "Static\u{202f}pressure",
    "Static pres\u{ad}sure",
    "Static pressure \u{200b}",
  )
  expect typed.name(again) == "Static pressure"
  expect read_budget(file_with("Static pressure", again)) fails Unusable { .. }
}

fn cells(budget: Budget, mark: Mark, separator: csv.Separator) -> List<List<Text>> {
  combinations = budget.frequencies.map(it => combine.combine(budget, it))
  csv.rows(write_tables(budget, combinations, mark), separator)
}

test "the Danish spreadsheet has the same cells, with commas for all points but a name's or a unit's" (
  coverage: Coverage,
  sensitivity: Sensitivity,
  band: Band,
  r: Coefficient,
) {
  (name, unit) = (`Type 4.1; "1,5"`, "0.1 m.s")
  source = Source { id: 2, name, unit, sensitivity, bands: [Band { ..band, from: 31.5, to: 100 }] }
  draft = draft_of([doubt(1, 0.03), source], [pair(2, 1, r)])
  budget = checked(Draft { ..draft, coverage, frequencies: [0.5, 31.5, 1_000.25] })
  (usual, danish) = (cells(budget, :point, ','), cells(budget, :comma, ';'))
  expect danish.size == 12 and danish[4][1] == name and danish[4][2].ends_with(unit)
  expect danish == usual.map(row => row.map(cell => {
    hidden = cell.replace(name, "NAME").replace(unit, "UNIT")
    hidden.replace(".", ",").replace("NAME", name).replace("UNIT", unit)
  }))
}

test "a file keeps the choice of 95%, and is refused if its degrees break a rule" {
  budget = at_95([estimated(1, 0.03, 18), doubt(2, 0.04)], [pair(2, 1, 0)])
  expect read_budget(write_budget(budget)) == budget
  text = json.encode(budget)
  for degrees in ["0", "2.5", "1001"] {
    expect read_budget(text.replace(`"degrees":18`, `"degrees":` + degrees)) fails Unusable { .. }
  }

  expect read_budget(json.encode(Draft {
    ..budget,
    correlations: [pair(2, 1, 0.2)],
  })) fails Unusable {
    reason: "With 95%, Source 1 can't both have limited degrees of freedom and be correlated with Source 2, since the formula for k wouldn't hold.",
  }
}

test "with 95%, both spreadsheets end each row with its degrees, and name each frequency's k" {
  treble = Source {
    ..estimated(2, 0.01, 2),
    bands: [Band { ..estimated(2, 0.01, 2).bands[0], from: 5_000 }],
  }

  draft = at_95([doubt(1, 0.05), treble], [pair(1, 2, 0)])
  budget = checked(Draft { ..draft, frequencies: [1_000, 10_000] })
  usual = cells(budget, :point, ',')
  expect usual.all(row => row.size == 9)
  expect usual.map(row => "{row[1]}|{row[8]}") == [
    "Line|Degrees of freedom",
    "Source 1|∞",
    "Source 2|",
    "Combined standard uncertainty|∞",
    "Expanded uncertainty, k = 2|",
    "Source 1|∞",
    "Source 2|2",
    "Source 1 with Source 2|",
    "Combined standard uncertainty|>1000",
    "Expanded uncertainty, k = 2.01|",
  ]
  expect cells(budget, :comma, ';') == usual.map(row => row.map(cell => cell.replace(".", ",")))
}

test "every kind of row has its cells in their columns, and a name can't run as a formula" {
  sources: List<Source> = [
    Source { ..samples.meeting(1, certified(0.06), :readings([0, 0.05])), name: "=A1" },
    Source { ..doubt(2, 0.02, :normal_k2), name: "B" },
    Source { ..doubt(3, 0), name: "C", bands: [samples.band(20, 200, 0.02, :normal_k2)] },
  ]
  budget = at_95(sources, [pair(1, 2, 0)])
  expected: List<Text> = [
    "1000|'=A1|±0.06 dB|Normal, k = 2|2|1|0.0300|90.0%|∞",
    "1000|B|±0.02 dB|Normal, k = 2|2|1|0.0100|10.0%|∞",
    "1000|'=A1 with B|r = 0|Correlation||||0.0%|",
    "1000|C||Not counted|||||",
    "1000|Combined standard uncertainty|||||0.0317||∞",
    "1000|Expanded uncertainty, k = 2|||||0.064||",
    "1000|Expanded uncertainty with another range|||||0.38||",
  ]
  expect cells(budget, :point, ',')[1..].map(row => row.join("|")) == expected
  expect cells(budget, :comma, ';')[1..].map(row => row.join("|"))
    == expected.map(row => row.replace(".", ","))
}
