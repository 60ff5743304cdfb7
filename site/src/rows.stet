// The rows of one frequency's table, as the page and the spreadsheet both have them.
import big { Integer }
import fields
import ./rules/budget { Budget }
import ./rules/combine { Combination, Line, Link, applies, counts_once }
import ./rules/rounding { TenThousandths, deviation }
import ./wording { Mark }

// A row is a source, or else a correlation, which has no `source_id`. `share` is the row's part of
// the combined variance, and there's none if the figure is ±0.000001 dB or less.
pub data Row {
  id: Text,
  source_id: Int? = none,
  name: Text,
  size: Text,
  distribution: Text,
  divisor: Text = "",
  sensitivity: Text = "",
  deviation: TenThousandths? = none,
  degrees: Text = "",
  share: F64?,
}

pub Row is fields.Fields

pub fn rows_of(combination: Combination, mark: Mark = :point) -> List<Row> {
  claim result.size == combination.lines.size + combination.links.size

  // So small a total may be nothing but what rounding added to terms that cancel.
  claim if combination.reported() returns figure and figure <= 0.000001 {
    every row in result { row.share is none }
  }

  total: read Integer? = if combination.reported() > 0.000001 { combination.total } else { none }
  combination.lines.map(line => line_row(line, total, mark))
    + combination.links.map(link => link_row(link, total, mark))
}

fn share_of(term: Integer, total: read Integer?) -> F64? { term.divide_to_float(try total) }

fn line_row(line: Line, total: read Integer?, mark: Mark) -> Row {
  (source, spread) = (line.source, line.band.spread)
  Row {
    id: "{source.id}",
    source_id: source.id,
    name: source.name,
    size: wording.size(spread, source.unit, mark: mark),
    distribution: wording.distribution(spread),
    divisor: wording.divisor(spread),
    sensitivity: wording.sensitivity(source, mark),
    deviation: deviation(line.square),
    degrees: wording.degrees(spread.degrees().map(it => Integer.from_int(it))),
    share: share_of(line.term, total),
  }
}

fn link_row(link: Link, total: read Integer?, mark: Mark) -> Row {
  Row {
    id: "{link.first.source.id} with {link.second.source.id}",
    name: "{link.first.source.name} with {link.second.source.name}",
    size: "r = {mark.apply(wording.signed(link.coefficient))}",
    distribution: "Correlation",
    share: share_of(link.term, total),
  }
}

// The names of the sources whose ranges don't include this frequency.
pub fn left_out(budget: Budget, combination: Combination) -> List<Text> {
  claim if counts_once(combination.lines, budget.sources, combination.frequency) {
    result == budget.sources.filter(it => not applies(it, combination.frequency)).map(it => it.name)
  }

  prove if counts_once(combination.lines, budget.sources, combination.frequency) {
    every source in budget.sources {
      combination.lines.any(line => line.source.id == source.id)
        == applies(source, combination.frequency)
    }
  }

  budget.sources
    .filter(source => not combination.lines.any(line => line.source.id == source.id))
    .map(source => source.name)
}
