// The budget for printing: a summary, and then a table for each frequency.
import fields
import icons { Icon }
import extra/data_table { column }
import ../rows
import ../rules/budget { Budget }
import ../rules/combine { Combination }
import ../rules/meeting { Standing }
import ../rules/rounding { figure_text }
import ../state
import ../wording
import ./budget_table { BudgetTable, all_rows }

// A frequency at which no source applies has no standing.
data Summary {
  frequency: Text,
  combined: Text = "–",
  degrees: Text = "–",
  coverage: Text = "–",
  expanded: Text = "–",
  another_range: Text? = none,
  standing: Standing? = none,
  largest: Text = "",
  not_counted: Text,
}

Summary is fields.Fields

const columns = [
  column("frequency", "Frequency", sortable: false),
  column("largest", "Largest source", sortable: false),
  column("combined", "Combined (dB)", sortable: false, numeric: true),
  column("degrees", "Effective degrees", sortable: false, numeric: true),
  column("coverage", "k", sortable: false, numeric: true),
  column("expanded", "Expanded (dB)", sortable: false, numeric: true),
  column("standing", "Target", sortable: false, numeric: true),
  column("not_counted", "Not counted", sortable: false, cell_class: "wrap"),
]

fn summary_of(combination: Combination, budget: Budget) -> Summary {
  frequency = wording.hertz(combination.frequency)
  not_counted = wording.listed(rows.left_out(budget, combination))
  largest = combination.lines.max_by(line => line.square.to_float())
    else return Summary { frequency, not_counted }
  Summary {
    frequency,
    combined: "{combination.standard()}",
    degrees: wording.degrees(combination.degrees()),
    coverage: wording.plain(combination.coverage),
    expanded: "±{figure_text(combination.reported())}",
    another_range: meeting.highest(combination).map(it => "±{figure_text(it)} with another range"),
    standing: meeting.standing(combination, budget.target),
    largest: largest.source.name,
    not_counted,
  }
}

pub view Report() {
  live summaries = state.combinations.map(it => summary_of(it, state.budget))
  live is_fixed = state.budget.method == :fixed
  live shown = columns.filter(it => not (@is_fixed and it.field is "degrees" | "coverage"))
  live table = data_table.table(@summaries, it => it.frequency, @shown, all_rows)

  <section class="panel overview" class.has-degrees={not @is_fixed}>
    <header>
      <h2>"Summary"</h2>
      <button class="print" on.click={Window.print()}><Icon name={icons.printer}/>"Print"</button>
    </header>
    <p class="muted">
      "The sources are combined by their squares, with a term for each correlation, as in the GUM (JCGM 100). "
      if @is_fixed {
        "The expanded uncertainty has k = {wording.plain(state.budget.coverage)}, and is rounded upward to two significant digits. "
      } else {
        "At each frequency, k is Student's t for 95.45% at the effective degrees of freedom, which come from the Welch–Satterthwaite formula (Annex G). "
        "The degrees are rounded down, k upward to two decimals, and the expanded uncertainty upward to two significant digits. "
      }
      "The target is {wording.plain(state.budget.target)} dB."
    </p>
    <data_table.Table table={@table} label="Summary">
      view cell(summary, field) {
        <span
          class.over={summary.standing == :over and field is "expanded" | "standing"}
          class.to-check={summary.standing == :check and field == "standing"}
        >
          match field {
            "standing" => "{summary.standing?.label else "No sources"}"
            else => "{@table.cell_text(summary, field)}"
          }
          if field == "expanded" and summary.another_range is some(words) {
            <small class="another-range" class.to-check={summary.standing == :check}>
              " {words}"
            </small>
          }
        </span>
      }
    </data_table.Table>
  </section>
  for combination in state.combinations key combination.frequency {
    <section class="panel sheet">
      <h2>{wording.hertz(combination.frequency)}</h2>
      <BudgetTable combination={combination}/>
    </section>
  }
}
