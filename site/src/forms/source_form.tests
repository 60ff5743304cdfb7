fn noise(band: BandForm) -> SourceForm {
  SourceForm { ..blank(1, [20]), name: "Noise", bands: [band] }
}

const valid = BandForm { row: 3, from: "20", to: "1k", size: "±0,05" }

fn wrong_field(form: SourceForm) -> Text {
  _ = form.read() catch mistake { return mistake.field else "" }
  "none"
}

test "opening a source and saving it changes nothing" (
  bands: List<Band>,
  sensitivity: Sensitivity,
) {
  source = Source { id: 7, name: "Noise", unit: "Pa", sensitivity, bands }
  expect of(source).read() == source
}

test "each mistake names its field" {
  expect wrong_field(noise(valid)) == "none"
  expect wrong_field(SourceForm { ..noise(valid), name: " " }) == "name"
  expect wrong_field(SourceForm { ..noise(valid), sensitivity: "1001" }) == "sensitivity"
  expect wrong_field(noise(BandForm { ..valid, from: "" })) == "from-3"
  expect wrong_field(noise(BandForm { ..valid, to: "19" })) == "to-3"
  expect wrong_field(noise(BandForm { ..valid, size: "-0.05" })) == "size-3"
  expect wrong_field(noise(BandForm { ..valid, distribution: none, readings: "1.5" }))
    == "readings-3"
  expect wrong_field(noise(BandForm { ..valid, distribution: none, readings: "1 2 x" }))
    == "readings-3"
}

test "a size with a value before its ± is refused, and isn't run together" {
  expect wrong_field(noise(BandForm { ..valid, size: "23±2" })) == "size-3"
}

test "a reading whose thousands are set off by a no-break space isn't taken for two" {
  pasted = "101\u{a0}325,1\n101\u{a0}325,4"
  expect wrong_field(noise(BandForm { ..valid, distribution: none, readings: pasted }))
    == "readings-3"
}

test "whatever character is inside a number, it's refused unless it belongs there" {
  var accepted = List<Text>()
  for code in 0..0x2400 {
    mark = Char.of(code) else continue
    if "0123456789.,eE".contains("{mark}") { continue }
    number = "1{mark}2"
    is_separator = " \t\n\r\u{c};".contains("{mark}")
    var forms: List<SourceForm> = [
      SourceForm { ..noise(valid), sensitivity: number },
      noise(BandForm { ..valid, size: number }),
      noise(BandForm { ..valid, from: number }),
    ]
    if not is_separator {
      forms.push(noise(BandForm { ..valid, distribution: none, readings: "5 {number}" }))
    }

    if forms.any(form => wrong_field(form) == "none") { accepted.push("U+{code.hex(4)}") }
  }

  expect accepted == []
}

test "a point or a comma between digits is a decimal mark, and a plain space separates readings" {
  number = each("101.325", "101,325")
  expect BandForm { ..valid, size: number }.read_spread() is :stated(it) and it.size == 101.325
  expect BandForm { ..valid, readings: "{number} 101 325" }.read_readings() == [101.325, 101, 325]
}

test "degrees of freedom are a whole number from 1 to 1000, or blank" {
  (degrees, read): (Text, Degrees?) = each(("", none), (" ", none), ("1", 1), (" 1000 ", 1_000))
  expect BandForm { ..valid, degrees }.read_spread() is :stated(it) and it.degrees == read
}

test "any other degrees are refused, unless the range has readings instead" {
  degrees = each("0", "2.5", "2,5", "1001", "-3", "1.000", "1 0", "1e2", "∞", "9".repeat(30))
  expect wrong_field(noise(BandForm { ..valid, degrees })) == "degrees-3"
  expect wrong_field(noise(BandForm { ..valid, degrees, distribution: none, readings: "1 2" }))
    == "none"
}
