// Small budgets for the tests to share.
import ./budget { Budget, Coverage, Draft }
import ./combine { Combination }
import ./correlation { Coefficient, Correlation }
import ./source {
  Band, Degrees, Distribution, Frequency, Magnitude, Quantity, Reading, Readings, Sensitivity,
  Source, Spread, Stated,
}

pub fn band(
  from: Frequency,
  to: Frequency,
  size: Magnitude,
  distribution: Distribution = :normal,
) -> Band {
  Band { from, to, spread: :stated(Stated { size, distribution }) }
}

// A source that applies from 20 Hz to 20 kHz.
pub fn doubt(
  id: Int,
  size: Magnitude,
  distribution: Distribution = :normal,
  sensitivity: Sensitivity = 1,
) -> Source {
  Source {
    id,
    name: "Source {id}",
    unit: "dB",
    sensitivity,
    bands: [band(20, 20_000, size, distribution)],
  }
}

pub fn scatter(id: Int, readings: Readings) -> Source {
  Source { ..doubt(id, 0), bands: [Band { from: 20, to: 20_000, spread: :readings(readings) }] }
}

// A standard deviation with so many degrees of freedom, of which none means unlimited.
pub fn estimated(id: Int, size: Magnitude, degrees: Degrees?) -> Source {
  spread = normal(size, degrees: degrees)
  Source { ..doubt(id, 0), bands: [Band { from: 20, to: 20_000, spread }] }
}

// Their standard deviations are 0.01 dB, and 0.0231 dB for each of the other two.
pub fn reference() -> Source { Source { ..doubt(1, 0.02, :normal_k2), name: "Reference" } }

pub fn three_readings() -> Source {
  Source { ..scatter(2, [-26.02, -26.1, -26.06]), name: "Scatter" }
}

pub fn drift() -> Source { Source { ..doubt(3, 0.04, :rectangular), name: "Drift" } }

// Each range starts where the last one ends.
pub fn certificate() -> Source {
  bands: List<Band> = [
    band(20, 100, 0.06, :normal_k2),
    band(100, 5_000, 0.04, :normal_k2),
    band(5_000, 15_000, 0.07, :normal_k2),
    band(15_000, 20_000, 0.11, :normal_k2),
  ]
  Source { ..doubt(1, 0), name: "Certificate", bands }
}

// A stated size that is itself the standard deviation.
pub fn normal(size: Magnitude, degrees: Degrees? = none) -> Spread {
  :stated(Stated { size, distribution: :normal, degrees })
}

// A size as a certificate gives it, with k = 2.
pub fn certified(size: Magnitude, degrees: Degrees? = none) -> Spread {
  :stated(Stated { size, distribution: :normal_k2, degrees })
}

// A source whose two ranges meet at 1 kHz.
pub fn meeting(id: Int, below: Spread, above: Spread) -> Source {
  bands: List<Band> = [
    Band { from: 20, to: 1_000, spread: below },
    Band { from: 1_000, to: 20_000, spread: above },
  ]
  Source { ..doubt(id, 0), bands }
}

pub fn pair(first: Int, second: Int, coefficient: Coefficient) -> Correlation {
  Correlation { first, second, coefficient }
}

pub fn draft_of(sources: List<Source>, correlations: List<Correlation> = []) -> Draft {
  Draft { title: "Test", frequencies: [1_000], coverage: 2, target: 0.1, sources, correlations }
}

pub fn budget_of(
  sources: List<Source>,
  correlations: List<Correlation> = [],
  coverage: Coverage = 2,
) -> Budget {
  Budget.of(Draft { ..draft_of(sources, correlations), coverage })
    else panic("the sample breaks a rule")
}

// A budget whose k is worked out for 95%.
pub fn at_95(sources: List<Source>, correlations: List<Correlation> = []) -> Budget {
  Budget.of(Draft { ..draft_of(sources, correlations), method: :worked_out })
    else panic("the sample breaks a rule")
}

// Two sources may be correlated if k is fixed. With 95% they may have limited degrees instead.
pub type Pairing = fixed_k(r: Coefficient) | independent_at_95

pub fn Pairing.degrees(self, limited: Degrees?) -> Degrees? {
  if self is :independent_at_95 { limited } else { none }
}

pub fn Pairing.budget(self, first: Source, second: Source) -> Budget {
  match self {
    :fixed_k(r) => budget_of([first, second], [pair(first.id, second.id, r)])
    :independent_at_95 => at_95([first, second])
  }
}

pub fn combined(sources: List<Source>, pairs: List<Correlation> = []) -> Combination {
  combine.combine(budget_of(sources, pairs), 1_000)
}

pub fn combined_at_95(sources: List<Source>, pairs: List<Correlation> = []) -> Combination {
  combine.combine(at_95(sources, pairs), 1_000)
}

pub type FewDegrees = Degrees where it <= 30

// With readings, there are `degrees` and one more. Otherwise a size may have unlimited degrees.
pub data Tried { size: u8, degrees: FewDegrees, kind: Kind }
pub type Kind = readings | limited | unlimited

pub fn Tried.source(self, id: Int, percent: Int = 100) -> Source {
  size = Quantity.units(Int(@size) * percent)
  match @kind {
    :readings => scatter(id, List<Reading>.filled_by(@degrees + 1, i => size * (i * i % 7)))
    :limited => estimated(id, size, @degrees)
    :unlimited => doubt(id, size)
  }
}
