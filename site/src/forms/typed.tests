import ../rules/source { Quantity }

test "a number may have a decimal comma, and is never rounded" {
  expect number<Quantity>(" 0,05 ") == 0.05
  expect number<Quantity>("−.5") == -0.5 and number<Quantity>(",5") == 0.5
  expect number<Quantity>("0.0000001") is none
}

test "what isn't a number is refused" {
  expect number<Quantity>(each("", ".", "-", "1.2.3", "1,000.5", "1 2", "NaN")) is none
}

test "a frequency may be in kilohertz" {
  expect frequency(each("12500", "12500 Hz", "12.5k", "12,5 kHz")) == 12_500
}

test "a frequency that's zero, too high or could be read two ways is refused" {
  expect frequency(each("0", "-5", "1001k", "1,000", "1.000", "k")) is none
}

test "a frequency reads back as the page writes it" (written: Frequency) {
  expect frequency(wording.hertz(written)) == written
  expect frequency(wording.short_hertz(written)) == written
}

expect items("1,5; 2,5\n3.5,\t4 , 5") == ["1,5", "2,5", "3.5", "4", "5"]
expect items("1,\u{a0} \u{a0}2 \u{a0} 3") == ["1", "2", "3"]
expect name("  Static   pressure ") == "Static pressure"
