import ./fraction { square_of }

fn report(millionths: Int) -> Text { figure_text(reported(square_of(millionths, 1))) }

test "a figure that already has two digits is left alone" {
  expect report(100_000) == "0.10"
  expect report(47_000) == "0.047"
  expect report(1_200_000) == "1.2"
  expect report(12_000_000) == "12"
  expect report(120_000_000) == "120"
  expect report(7) == "0.000007"
  expect report(0) == "0"
}

test "the least excess rounds a figure up" {
  expect report(100_001) == "0.11"
  expect report(99_001) == "0.10"
  expect report(9_900_001) == "10"
  expect figure_text(reported(Fraction(10_000_000_000 * 1_000_000 + 1, 1_000_000))) == "0.11"
}

test "a target is met by the reported figure, and not by the unrounded one" {
  expect is_within(square_of(120_000, 1), 0.125)
  expect not is_within(square_of(121_000, 1), 0.125)
  expect is_within(square_of(150_000, 1), 0.15)
}

test "a figure's text reads back as that figure" (millionths: u32) {
  figure = reported(square_of(millionths, 1))
  expect Decibels.read(figure_text(figure)) == figure
}

expect deviation(Fraction(10_000 * 10_000 + 1, 1)) == 0.0101

test "every figure that can be reported is written with just its two digits" {
  for digits in 10..=99 {
    (tens, ones) = (digits / 10, digits % 10)
    for zeros in 0..=16 {
      expected = match zeros {
        0..=4 => "0.{"0".repeat(4 - zeros)}{digits}"
        5 => "{tens}.{ones}"
        else => "{digits}{"0".repeat(zeros - 6)}"
      }

      expect figure_text(Decibels.units(digits * Int(10).pow(zeros))) == expected
    }
  }

  for digit in 1..=9 {
    expect figure_text(Decibels.units(digit)) == "0.00000{digit}"
  }
}
