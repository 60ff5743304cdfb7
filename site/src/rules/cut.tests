import ./correlation { Coefficient, Hundredths }
import ./lever { lever_of }
import ./samples { Tried, combined, combined_at_95, doubt, pair }
import ./source { Distribution, Quantity }
import ./student

test "a cut gives what entering the smaller size would" (
  sizes: [u8; 3],
  distribution: Distribution,
  r: Coefficient,
  cut: Cut,
) {
  others = [
    doubt(2, Quantity.units(Int(sizes[1]) * 100), :triangular),
    doubt(3, Quantity.units(Int(sizes[2]) * 100)),
  ]
  before = doubt(1, Quantity.units(Int(sizes[0]) * 100), distribution)
  smaller = doubt(1, Quantity.units(Int(sizes[0]) * (100 - cut)), distribution)
  expect figure_after(combined([before] + others, [pair(2, 1, r)]), Trial(1, cut))
    == combined([smaller] + others, [pair(2, 1, r)]).reported()
}

test "with 95%, any cut, and its point on the curve, agree with the textbook's formula" (
  tried: [Tried; 3],
  cut: Cut,
) {
  uncut = combined_at_95(List.filled_by(3, id => tried[id].source(id)))
  kept = 100 - cut
  var variance = 0.0, weights = 0.0
  for id, line in uncut.lines {
    var square = line.square.to_float(), degrees: Int = tried[id].degrees
    if id == 0 {
      square *= F64(kept * kept) / 1e4
      if tried[0].kind == :readings and kept > 0 {
        degrees = ((degrees + 1) * 10_000).ceil_div(kept * kept) - 1
      }
    }

    variance += square
    if tried[id].kind != :unlimited { weights += square * square / F64(degrees) }
  }

  // The nudge keeps a float from landing just under a whole number.
  k: Hundredths = if weights == 0.0 {
    2
  } else {
    student.t((variance * variance / weights * (1.0 + 1e-13)).floor().to_int_clamped(1, 1_000))
  }

  expected = variance * F64(k) * F64(k)
  expect square_after(uncut, Trial(0, cut)).to_float().is_near(expected, expected * 1e-12)
  expect lever_of(uncut, 0).square(uncut, cut).to_float().is_near(expected, expected * 1e-12)
}
