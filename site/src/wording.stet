// How numbers and sizes are written on the page.
import big { Integer }
import ./rules/budget { Method }
import ./rules/fraction { Fraction }
import ./rules/rounding { Decibels }
import ./rules/source { Band, Hertz, Source, Spread }

// A number without its trailing zeros, as it would be typed.
pub fn plain<D: Decimal>(number: D) -> Text {
  var text = number.text()
  while text.has('.') and (text.ends_with("0") or text.ends_with(".")) {
    text.truncate(text.size - 1)
  }

  text
}

pub fn signed<D: Decimal>(number: D) -> Text { plain(number).replace("-", "−") }

// The page has decimal points, but a spreadsheet may need commas.
pub table Mark | sign: Str {
  point        | "."
  comma        | ","
}

// Give this the number alone, since a name or a unit may have points of its own.
pub fn Mark.apply(self, number: Str) -> Text { number.replace(".", @sign) }

pub type Kilohertz = Decimal(5)

pub fn hertz(frequency: Hertz) -> Text {
  if frequency < 1_000 {
    "{plain(frequency)} Hz"
  } else {
    "{plain(Kilohertz.units(frequency.units))} kHz"
  }
}

// A frequency as an axis has it, such as 250 or 12.5k.
pub fn short_hertz(frequency: Hertz) -> Text { hertz(frequency).replace(" ", "").replace("Hz", "") }

pub fn range(band: Band) -> Text {
  if band.from == band.to { return hertz(band.from) }
  "{plain(band.from)}–{plain(band.to)} Hz"
}

pub fn decibels(figure: Decibels) -> Text { "{rounding.figure_text(figure)} dB" }

pub fn percent(share: F64) -> Text { "{(share * 100.0).to_fixed(1).replace("-", "−")}%" }

pub fn size(spread: Spread, unit: Str, mark: Mark = :point) -> Text {
  match spread {
    :stated(stated) => "±{mark.apply(plain(stated.size))} {unit}".trim()
    :readings(readings) =>
      "s = {mark.apply(rounding.figure_text(scatter(spread, readings.size)))} {unit}".trim()
  }
}

// The standard deviation of a single reading, whose square is n times that of their mean.
fn scatter(spread: Spread, count: Size) -> Decibels {
  rounding.reported(spread.variance().times(Fraction(count, 1)))
}

pub fn distribution(spread: Spread) -> Text {
  match spread {
    :stated(stated) => stated.distribution.label
    :readings(readings) => "Mean of {readings.size}"
  }
}

pub fn divisor(spread: Spread) -> Text {
  match spread {
    :stated(stated) => stated.distribution.divisor
    :readings(readings) => "√{readings.size}"
  }
}

pub table method(choice: Method) -> Str {
  :fixed      => "A fixed k"
  :worked_out => "95%, worked out at each frequency"
}

// Degrees of freedom, of which none means unlimited.
pub fn degrees(count: Integer?) -> Text {
  limited = count else return "∞"
  if limited.compare(Integer.from_int(1_000)) > 0 { ">1000" } else { "{limited}" }
}

pub fn sensitivity(source: Source, mark: Mark) -> Text {
  number = mark.apply(signed(source.sensitivity))
  if source.unit == "dB" { return number }
  "{number} dB{if source.unit.is_empty() { "" } else { "/" }}{source.unit}"
}

// Joins names as a sentence would: "A, B and C".
pub fn listed(names: [Text]) -> Text {
  if names.size < 2 { return names.join("") }
  "{names[..names.size - 1].join(", ")} and {names[names.size - 1]}"
}

expect hertz(31.5) == "31.5 Hz" and hertz(12_500) == "12.5 kHz" and hertz(10_000) == "10 kHz"
expect short_hertz(100) == "100" and short_hertz(1_000) == "1k"
expect listed(["A"]) == "A" and listed(["A", "B", "C"]) == "A, B and C"
expect [1_000, 1_001].map(it => degrees(Integer.from_int(it))) == ["1000", ">1000"]
