// The budgets that someone can start from. The example's figures are plausible, but made up.
import ./rules/budget { Budget, Draft }
import ./rules/correlation { Correlation }
import ./rules/source { Band, Distribution, Frequency, Magnitude, Readings, Source, Stated }

pub fn empty() -> Budget {
  Draft {
    title: "Untitled calibration",
    frequencies: [31.5, 63, 125, 250, 500, 1_000, 2_000, 4_000, 8_000, 12_500, 16_000, 20_000],
    coverage: 2,
    target: 0.14,
    sources: [],
    correlations: [],
  }
}

pub fn half_inch() -> Budget {
  Draft {
    ..empty(),
    title: "Example: a half-inch microphone in a coupler",
    sources: sources(),
    correlations: [
      Correlation { first: 3, second: 4, coefficient: -0.3 },
      Correlation { first: 7, second: 8, coefficient: 0.5 },
    ],
  }
}

fn stated(from: Frequency, to: Frequency, size: Magnitude, distribution: Distribution) -> Band {
  Band { from, to, spread: :stated(Stated { size, distribution }) }
}

fn repeated(from: Frequency, to: Frequency, readings: Readings) -> Band {
  Band { from, to, spread: :readings(readings) }
}

fn in_decibels(id: Int, name: Text, bands: List<Band>) -> Source {
  Source { id, name, unit: "dB", sensitivity: 1, bands }
}

fn sources() -> List<Source> {
  [
    in_decibels(1, "Reference microphone", [
      stated(20, 99, 0.06, :normal_k2),
      stated(100, 4_999, 0.04, :normal_k2),
      stated(5_000, 14_999, 0.07, :normal_k2),
      stated(15_000, 20_000, 0.11, :normal_k2),
    ]),
    in_decibels(2, "Drift of the reference", [stated(20, 20_000, 0.02, :rectangular)]),
    Source {
      id: 3,
      name: "Temperature",
      unit: "K",
      sensitivity: -0.012,
      bands: [stated(20, 20_000, 2, :rectangular)],
    },
    Source {
      id: 4,
      name: "Static pressure",
      unit: "kPa",
      sensitivity: -0.007,
      bands: [stated(20, 20_000, 2, :rectangular)],
    },
    in_decibels(5, "Voltage ratio", [stated(20, 20_000, 0.015, :rectangular)]),
    in_decibels(6, "Leakage at the vent", [
      stated(20, 49, 0.12, :rectangular),
      stated(50, 99, 0.06, :rectangular),
      stated(100, 200, 0.03, :rectangular),
    ]),
    Source {
      id: 7,
      name: "Microphone spacing",
      unit: "mm",
      sensitivity: 0.4,
      bands: [stated(4_000, 20_000, 0.15, :triangular)],
    },
    in_decibels(8, "Standing waves", [
      stated(8_000, 11_999, 0.025, :u_shaped),
      stated(12_000, 17_999, 0.04, :u_shaped),
      stated(18_000, 20_000, 0.06, :u_shaped),
    ]),
    in_decibels(9, "Repeated readings", [
      repeated(20, 7_999, [-26.02, -26.04, -26.01, -26.03, -26.05, -26.03]),
      repeated(8_000, 20_000, [-26.31, -26.24, -26.29, -26.35, -26.26, -26.29]),
    ]),
  ]
}
