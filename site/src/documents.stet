// The files that the page reads and writes.
import csv
import json
import ./forms/typed
import ./refusals
import ./rows
import ./rules/budget { Budget, Draft, Method, checked }
import ./rules/combine { Combination }
import ./rules/meeting
import ./rules/rounding { figure_text }
import ./wording { Mark }

pub data Unusable { reason: Text }

pub fn write_budget(budget: Budget) -> Text { json.pretty(json.encode(budget)) }

pub fn read_budget(text: Str) -> Budget {
  var draft = json.decode<Draft>(text) catch e {
    fail Unusable { reason: "It isn't a budget from this page ({e})." }
  }

  // The page draws a run of spaces as one, so spacing mustn't let a source in twice.
  for edit source in draft.sources { source.name = typed.name(source.name) }
  checked(draft) catch flaw {
    fail Unusable { reason: refusals.explain(flaw, draft.sources) }
  }
}

pub fn file_name(title: Str, extension: Str) -> Text {
  var stem = ""
  for c in title.chars {
    stem.push_char(if `\/:*?"<>|,.`.contains("{c}") { ' ' } else { c })
  }

  words = stem.words().list()
  "{if words.is_empty() { "budget" } else { words.join(" ") }}.{extension}"
}

// One row of a spreadsheet.
data Cells {
  frequency: Text,
  line: Text,
  size: Text = "",
  distribution: Text = "",
  divisor: Text = "",
  sensitivity: Text = "",
  uncertainty: Text = "",
  share: Text = "",
  degrees: Text = "",
}

const headings = Cells {
  frequency: "Frequency (Hz)",
  line: "Line",
  size: "Size",
  distribution: "Distribution",
  divisor: "Divisor",
  sensitivity: "Sensitivity",
  uncertainty: "Uncertainty (dB)",
  share: "Share",
  degrees: "Degrees of freedom",
}

// The last column is left out if k is fixed.
fn Cells.in_order(self, method: Method) -> List<Text> {
  var all: List<Text> = [
    @frequency,
    @line,
    @size,
    @distribution,
    @divisor,
    @sensitivity,
    @uncertainty,
    @share,
  ]
  if method == :worked_out { all.push(@degrees) }
  all
}

// Every frequency's table, one after another. Decimal commas go with semicolons between the cells.
pub fn write_tables(budget: Budget, combinations: [Combination], mark: Mark) -> Text {
  var writer = csv.Writer.for_people(if mark == :comma { ';' } else { ',' })
  writer.write_row(headings.in_order(budget.method))
  for combination in combinations {
    for cells in table_of(budget, combination, mark) {
      writer.write_row(cells.in_order(budget.method))
    }
  }

  // Excel needs this mark to read the file as UTF-8.
  "\u{feff}{writer.take_text()}"
}

fn table_of(budget: Budget, combination: Combination, mark: Mark) -> List<Cells> {
  frequency = mark.apply(wording.plain(combination.frequency))
  var all = rows.rows_of(combination, mark: mark).map(row => Cells {
    frequency,
    line: row.name,
    size: row.size,
    distribution: row.distribution,
    divisor: row.divisor,
    sensitivity: row.sensitivity,
    uncertainty: row.deviation.map(it => mark.apply("{it}")) else "",
    share: row.share.map(it => mark.apply(as_typed(wording.percent(it)))) else "",
    degrees: row.degrees,
  })

  for name in rows.left_out(budget, combination) {
    all.push(Cells { frequency, line: name, distribution: "Not counted" })
  }

  if combination.lines.is_empty() { return all }
  all.push(Cells {
    frequency,
    line: "Combined standard uncertainty",
    uncertainty: mark.apply("{combination.standard()}"),
    degrees: wording.degrees(combination.degrees()),
  })

  all.push(Cells {
    frequency,
    line: "Expanded uncertainty, k = {mark.apply(wording.plain(combination.coverage))}",
    uncertainty: mark.apply(figure_text(combination.reported())),
  })

  if meeting.highest(combination) is some(figure) {
    all.push(Cells {
      frequency,
      line: "Expanded uncertainty with another range",
      uncertainty: mark.apply(figure_text(figure)),
    })
  }

  all
}

// A spreadsheet doesn't take the typographer's minus sign as part of a number.
fn as_typed(number: Str) -> Text { number.replace("−", "-") }

expect file_name(`1/2" mic, type A`, "csv") == "1 2 mic type A.csv"
  and file_name("?", "csv") == "budget.csv"
