// Combines the sources that apply at one frequency.
import big { Integer }
import ./budget { Budget, Method, are_distinct }
import ./correlation { Coefficient, Correlation, Hundredths }
import ./coverage_proof
import ./expansion
import ./fraction { Fraction, covers }
import ./freedom
import ./gum
import ./rounding { Decibels, TenThousandths, exceeds, is_rounded_up }
import ./source { Band, Hertz, Source, effect_of }
import ./term { grains, is_own_term, is_shared_term }
import ./total_proof

// A source at one frequency. `square` is its variance in the result, and `term` is that in grains.
// `weight` is its part in the effective degrees of freedom.
pub type Line {
  pub readonly source: Source,
  pub readonly band: Band,
  pub readonly square: Fraction,
  pub readonly term: Integer,
  pub readonly weight: Integer,
}
  claim @square == effect_of(@band.spread, @source.sensitivity)
  claim @square.ratio().equals(gum.effect(@band.spread, @source.sensitivity))
  claim is_own_term(@term.value(), @square)
  claim @term.value() == gum.own_term(@square.ratio())
  claim @weight.value() == gum.weight(@square.ratio(), gum.degrees(@band.spread))

// The source's range that meets this line's at the frequency, and doesn't count.
pub fn Line.other_band(self, frequency: Hertz) -> Band? {
  claim (result is none)
    == every band in @source.bands { band.from == @band.from or not band.includes(frequency) }
  claim if result is some(other) {
    @source.bands.has(other) and other.includes(frequency) and other != @band
  }

  @source.bands.first_where(it => it.includes(frequency) and it.from != @band.from)
}

// What a correlation adds at one frequency, which may be less than nothing.
pub type Link {
  pub readonly first: Line,
  pub readonly second: Line,
  pub readonly coefficient: Coefficient,
  pub readonly term: Integer,
}
  claim is_shared_term(
    @term.value(),
    in_effect(@coefficient, @first, @second),
    @first.square,
    @second.square,
  )
  claim @term.value() == gum.shared_term(
    in_effect(@coefficient, @first, @second).units,
    @first.square.ratio(),
    @second.square.ratio(),
  )
  claim @first.source.id != @second.source.id

// It carries its own coverage factor, so that no table or file can report with another one.
pub type Combination {
  pub readonly frequency: Hertz,
  pub readonly method: Method,
  pub readonly coverage: Hundredths,
  pub readonly lines: List<Line>,
  pub readonly links: List<Link>,
  pub readonly total: Integer,
  pub readonly weights: Integer,
}
  claim @total.value()
    == @lines.sum(line => line.term.value()) + @links.sum(link => link.term.value())
  claim @weights.value() == @lines.sum(line => line.weight.value())
  claim @coverage >= 1
  claim @method == :fixed or @coverage.units == gum.coverage_for(@total.value(), @weights.value())

// Two sources that rise together pull the result opposite ways if their sensitivities' signs
// differ.
pub fn in_effect(coefficient: Coefficient, a: Line, b: Line) -> Coefficient {
  spec product = a.source.sensitivity.units * b.source.sensitivity.units
  claim result.units * product.abs() == coefficient.units * product

  if (a.source.sensitivity < 0) == (b.source.sensitivity < 0) { coefficient } else { -coefficient }
}

pub spec fn applies(source: Source, frequency: Hertz) -> Bool {
  any band in source.bands { band.from <= frequency <= band.to }
}

spec fn times_counted(lines: [Line], id: Int) -> Int { lines.count(line => line.source.id == id) }

// Each source counts once within its range and not at all outside it, and nothing else counts.
pub spec fn counts_once(lines: [Line], sources: [Source], frequency: Hertz) -> Bool {
  (every source in sources {
    times_counted(lines, source.id) == if applies(source, frequency) { 1 } else { 0 }
  })
    and (every line in lines {
      sources.has(line.source)
        and line.source.bands.has(line.band)
        and line.band.from <= frequency <= line.band.to
    })
}

// The lines are in the budget's order, and each has its source's range, with the effect that the
// GUM gives it.
pub spec fn follows_sources(lines: [Line], sources: [Source], frequency: Hertz) -> Bool {
  identical(lines.map(line => line.source), sources.filter(source => applies(source, frequency)))
    and (every line in lines {
      line.square.ratio().equals(gum.effect_at(line.source, frequency))
        and identical(gum.band_at(line.source, frequency), some(line.band))
    })
}

// A correlation counts where both of its sources do.
pub spec fn links_once(links: [Link], pairs: [Correlation], lines: [Line]) -> Bool {
  links.map(link => link.pair()) == pairs.filter(
    pair => lines.any(it => it.source.id == pair.first)
      and lines.any(it => it.source.id == pair.second)
  ) and (every link in links { lines.has(link.first) and lines.has(link.second) })
}

pub fn Link.pair(self) -> Correlation {
  claim result.first == @first.source.id and result.second == @second.source.id
  claim result.coefficient == @coefficient

  Correlation { first: @first.source.id, second: @second.source.id, coefficient: @coefficient }
}

pub fn combine(budget: Budget, frequency: Hertz) -> Combination {
  claim result.frequency == frequency and result.method == budget.method
  claim result.coverage.units == gum.coverage(budget, frequency)

  // Degrees of freedom never touch a fixed k.
  claim if budget.method == :fixed { result.coverage == budget.coverage }
  claim counts_once(result.lines, budget.sources, frequency)
  claim follows_sources(result.lines, budget.sources, frequency)
  claim links_once(result.links, budget.correlations, result.lines)
  claim result.total.value() == gum.total(budget, frequency)
  claim result.weights.value() == gum.weights(budget, frequency)

  lines = lines_at(budget.sources, frequency)
  links = links_among(lines, budget.correlations)
  var total = Integer.from_int(0), weights = Integer.from_int(0)
  for line in lines { total = total.add(line.term) }
  for link in links { total = total.add(link.term) }
  for line in lines { weights = weights.add(line.weight) }
  method = budget.method
  coverage = expansion.coverage(method, budget.coverage, () => (total, weights))
  combination = Combination { frequency, method, coverage, lines, links, total, weights }
  proof total_proof.uncut_total(combination, budget)
  proof coverage_proof.uncut_weights(combination, budget)
  combination
}

fn lines_at(sources: [Source], frequency: Hertz) -> List<Line> {
  proved require are_distinct(sources)
  claim counts_once(result, sources, frequency)
  claim follows_sources(result, sources, frequency)

  var lines = List<Line>()
  for done, source in sources {
    invariant counts_once(lines, sources[..done], frequency)
    invariant follows_sources(lines, sources[..done], frequency)
    invariant every later in sources[done..] { times_counted(lines, later.id) == 0 }

    band = source.band_at(frequency) else continue
    square = effect_of(band.spread, source.sensitivity)
    weight = freedom.weight(square, band.spread.degrees())
    lines.push(Line { source, band, square, term: term.own_term(square), weight })
  }

  lines
}

fn links_among(lines: [Line], pairs: [Correlation]) -> List<Link> {
  proved require every pair in pairs { pair.first != pair.second }
  claim links_once(result, pairs, lines)

  var links = List<Link>()
  for done, pair in pairs {
    invariant links_once(links, pairs[..done], lines)

    first = lines.first_where(line => line.source.id == pair.first) else continue
    second = lines.first_where(line => line.source.id == pair.second) else continue
    shared =
      term.shared_term(in_effect(pair.coefficient, first, second), first.square, second.square)
    links.push(Link { first, second, coefficient: pair.coefficient, term: shared })
  }

  links
}

// The square of the combined standard uncertainty, in millionths of a decibel.
pub fn Combination.variance(self) -> Fraction {
  claim result.top.value() == @total.value() and result.bottom.value() == grains()

  // A budget's correlations are possible, so its total is never negative.
  Fraction.over(@total, term.grains_per_unit())
}

// The combined standard uncertainty, for a table.
pub fn Combination.standard(self) -> TenThousandths {
  claim result >= 0 and covers(result.units * 100, @variance())
  claim result == 0 or not covers((result.units - 1) * 100, @variance())

  rounding.deviation(@variance())
}

// The effective degrees of freedom, or none if they're unlimited.
pub fn Combination.degrees(self) -> Integer? {
  claim result?.value() == gum.effective_degrees(@total.value(), @weights.value())

  freedom.effective(@total, @weights)
}

// The square of k times the combined standard uncertainty.
pub fn Combination.square(self) -> Fraction {
  claim result.top.value() == @total.value() * @coverage.units * @coverage.units
  claim result.bottom.value() == grains() * 100 * 100

  expansion.square(@total, @coverage)
}

// The expanded uncertainty, which is the figure for the certificate.
pub fn Combination.reported(self) -> Decibels {
  claim is_rounded_up(result, @square())
  claim every target: Decibels { (result > target) == exceeds(@square().ratio(), target) }

  // A certificate never promises more than the budget supports.
  claim result.units * result.units * grains() * 100 * 100
    >= @total.value() * @coverage.units * @coverage.units

  rounding.reported(@square())
}
