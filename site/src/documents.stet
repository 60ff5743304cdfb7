// The files that the page reads and writes.
import csv
import json
import ./forms/typed
import ./refusals
import ./rows
import ./rules/budget { Budget, Draft, checked }
import ./rules/combine { Combination }
import ./rules/meeting
import ./rules/rounding { figure_text }
import ./wording { Mark }

pub data Unusable { reason: Text }

pub fn write_budget(budget: Budget) -> Text { json.pretty(json.encode(budget)) }

pub fn read_budget(text: Str) -> Budget {
  var draft = json.decode<Draft>(text) catch e {
    fail Unusable { reason: "It isn't a budget from this page ({e})." }
  }

  // The page draws a run of spaces as one, so spacing mustn't let a source in twice.
  for edit source in draft.sources { source.name = typed.name(source.name) }
  checked(draft) catch flaw {
    fail Unusable { reason: refusals.explain(flaw, draft.sources) }
  }
}

pub fn file_name(title: Str, extension: Str) -> Text {
  var stem = ""
  for c in title.chars {
    stem.push_char(if `\/:*?"<>|,.`.contains("{c}") { ' ' } else { c })
  }

  words = stem.words().list()
  "{if words.is_empty() { "budget" } else { words.join(" ") }}.{extension}"
}

const headings: List<Text> = [
  "Frequency (Hz)", "Line", "Size", "Distribution", "Divisor", "Sensitivity", "Uncertainty (dB)",
  "Share", "Degrees of freedom",
]

// Every frequency's table, one after another. Decimal commas go with semicolons between the cells.
pub fn write_tables(budget: Budget, combinations: [Combination], mark: Mark) -> Text {
  var writer = csv.Writer.for_people(if mark == :comma { ';' } else { ',' })

  // The last column is left out if k is fixed.
  width = if budget.method == :fixed { 8 } else { 9 }
  writer.write_row(headings[..width])
  for combination in combinations {
    hertz = mark.apply(wording.plain(combination.frequency))
    for row in rows.rows_of(combination, mark: mark) {
      standard = row.deviation.map(it => mark.apply("{it}")) else ""
      share = row.share.map(it => mark.apply(as_typed(wording.percent(it)))) else ""
      writer.write_row(
        [
          hertz,
          row.name,
          row.size,
          row.distribution,
          row.divisor,
          row.sensitivity,
          standard,
          share,
          row.degrees,
        ][..width]
      )
    }

    for name in rows.left_out(budget, combination) {
      writer.write_row([hertz, name, "", "Not counted", "", "", "", "", ""][..width])
    }

    if combination.lines.is_empty() { continue }
    combined = mark.apply("{combination.standard()}")
    degrees = wording.degrees(combination.degrees())
    expanded = mark.apply(figure_text(combination.reported()))
    writer.write_row(
      [hertz, "Combined standard uncertainty", "", "", "", "", combined, "", degrees][..width]
    )
    writer.write_row(
      [
        hertz,
        "Expanded uncertainty, k = {mark.apply(wording.plain(combination.coverage))}",
        "",
        "",
        "",
        "",
        expanded,
        "",
        "",
      ][..width]
    )

    if meeting.highest(combination) is some(figure) {
      label = "Expanded uncertainty with another range"
      writer.write_row(
        [hertz, label, "", "", "", "", mark.apply(figure_text(figure)), "", ""][..width]
      )
    }
  }

  // Excel needs this mark to read the file as UTF-8.
  "\u{feff}{writer.take_text()}"
}

// A spreadsheet doesn't take the typographer's minus sign as part of a number.
fn as_typed(number: Str) -> Text { number.replace("−", "-") }

expect file_name(`1/2" mic, type A`, "csv") == "1 2 mic type A.csv"
  and file_name("?", "csv") == "budget.csv"
