import ./example
import ./rules/samples { doubt, sheet_of }
import ./rules/source { Source }

fn file_with(first: Text, second: Text) -> Text {
  json.encode(sheet_of([
    Source { ..doubt(1, 1), name: first },
    Source { ..doubt(2, 1), name: second },
  ]))
}

test "a file can't list a source twice by spacing its name differently" {
  again = each("Static  pressure", "Static\tpressure", "Static\u{a0}pressure")
  expect read_budget(file_with("Static pressure", again)) fails Unusable { .. }
  expect read_budget(file_with("Temperature", again)).sources[1].name == "Static pressure"
}

test "a budget reads back as it was written" {
  expect read_budget(write_budget(example.half_inch())) == example.half_inch()
}
