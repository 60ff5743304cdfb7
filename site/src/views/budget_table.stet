// The itemized table for one frequency, and its totals.
import extra/data_table { column }
import ../rows { Row }
import ../rules/budget
import ../rules/combine { Combination }
import ../rules/meeting { Meeting, meetings }
import ../state
import ../wording
import ./source_dialog { edit_source }
import ./swatch { Swatch, tone_of }

const columns = [
  column("name", "Source"),
  column("size", "Size", sortable: false),
  column("distribution", "Distribution", sortable: false),
  column("divisor", "Divisor", sortable: false, cell_class: "wide-only"),
  column("sensitivity", "Sensitivity", sortable: false),
  column("deviation", "Std. dev. (dB)", numeric: true),
  column("degrees", "Degrees", sortable: false, numeric: true),
  column("share", "Share", numeric: true, cell_class: "card-top"),
]

// A table that adds up has to be seen whole, so it has one page.
pub const all_rows = data_table.Query { page_size: 1_000_000 }

pub view BudgetTable(combination: Combination) {
  var query = all_rows
  live table = data_table.table(
    rows.rows_of(combination),
    row => row.id,
    columns.filter(it => combination.method == :worked_out or it.field != "degrees"),
    @query,
    on.query: @query = value,
  )
  live left_out = rows.left_out(state.budget, combination)

  <div class="budget-table" class.has-degrees={combination.method == :worked_out}>
    if combination.lines.is_empty() {
      <p class="empty">
        "No source applies at {wording.hertz(combination.frequency)}, so there's nothing to report."
      </p>
    } else {
      <data_table.Table table={@table} label="Budget at {wording.hertz(combination.frequency)}">
        view cell(row, field) {
          match field {
            "name" => <Name row={row}/>
            "deviation" => if row.deviation is some(figure) { "{figure}" }
            "share" => <Share row={row}/>
            else => "{@table.cell_text(row, field)}"
          }
        }
      </data_table.Table>
      <Totals combination={combination}/>
    }
    for each in meetings(combination) key each.line.source.id { <MeetingNote meeting={each}/> }
    if not @left_out.is_empty() {
      <p class="left-out muted">
        "Out of range here, and not counted: {wording.listed(@left_out)}."
      </p>
    }
  </div>
}

view MeetingNote(meeting: Meeting) {
  <p class="meeting" class.muted={meeting.higher is none}>
    "Two ranges of {meeting.line.source.name} meet here, and {wording.range(meeting.line.band)} is the one that's counted."
    if meeting.higher is some(figure) {
      <b>
        " Counting {wording.range(meeting.other)} instead would give a higher figure, ±{wording.decibels(figure)}."
      </b>
    }
  </p>
}

view Name(row: Row) {
  if row.source_id is some(id) {
    <button class="plain name" on.click={edit_source(id)}><Swatch id={id}/>{row.name}</button>
  } else {
    <span class="name muted"><span class="swatch hatched"></span>{row.name}</span>
  }
}

view Share(row: Row) {
  share = row.share else return

  <span class="share">
    <span class="track">
      <span
        class="fill tone-{tone_of(row.source_id else 0)}"
        class.hatched={row.source_id is none}
        style.width="{min(share.abs(), 1.0) * 100.0}%"
      ></span>
    </span>
    <span class="percent">{wording.percent(share)}</span>
  </span>
}

view Totals(combination: Combination) {
  <dl class="totals">
    <div>
      <dt>"Combined standard uncertainty"</dt>
      <dd>"{combination.standard()} dB"</dd>
    </div>
    if combination.method == :worked_out {
      <div>
        <dt>"Effective degrees of freedom"</dt>
        <dd>{wording.degrees(combination.degrees())}</dd>
      </div>
    }
    <div class="expanded">
      <dt>"Expanded uncertainty, k = {wording.plain(combination.coverage)}, rounded up"</dt>
      <dd>"±{wording.decibels(combination.reported())}"</dd>
    </div>
  </dl>
}

// With a fixed k, this points out a total that rests on few readings.
pub view FewDegrees(combination: Combination) {
  if combination.method == :fixed
      and combination.degrees()?.to_int() is some(degrees)
      and degrees < 10
      and budget.flaw_in_degrees(state.budget) is none {
    <p class="alert few-degrees">
      "This total has only {degrees.with_noun("effective degree", "effective degrees")} of freedom, so a fixed k may cover less than you expect. "
      "Consider “{wording.method(:worked_out)}”, under Target and frequencies."
    </p>
  }
}
