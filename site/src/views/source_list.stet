// Every source in the budget, with the frequencies at which it counts.
import fields
import icons { Icon }
import extra/data_table { column }
import widgets/toasts
import ../rules/source { Source }
import ../state
import ../wording
import ./budget_table { all_rows }
import ./source_dialog { edit_source }
import ./swatch { Swatch, tone_of }

data Entry { id: Int, name: Text, ranges: Text }
Entry is fields.Fields

const columns = [
  column("name", "Source", sortable: false),
  column("ranges", "Ranges", sortable: false),
  column("strip", "Counts at", sortable: false, has_data: false),
  data_table.actions_column("Actions", width: 88),
]

fn entry_of(source: Source) -> Entry {
  ranges = source.bands.sorted_by(band => band.from).map(band => wording.range(band))
  Entry { id: source.id, name: source.name, ranges: ranges.join(", ") }
}

fn remove(entry: Entry) {
  id = entry.id
  had_correlations = state.budget.correlations.any(pair => pair.involves(id))
  state.change(none, it => it.remove_source(id)) catch _ {
    panic("what's left of a budget is still one")
  }

  toasts.show("Removed {entry.name}{if had_correlations { " and its correlations" } else { "" }}.")
}

pub view SourceList() {
  live table =
    data_table.table(state.budget.sources.map(entry_of), it => "{it.id}", columns, all_rows)

  <section class="panel sources" tabindex="-1">
    <header><h2>"Sources of doubt"</h2></header>
    <data_table.Table table={@table} label="Sources of doubt">
      view cell(entry, field) {
        match field {
          "name" => <span class="name"><Swatch id={entry.id}/>{entry.name}</span>
          "ranges" => <span class="ranges">{entry.ranges}</span>
          "strip" => <Strip id={entry.id}/>
          else => <Actions entry={entry}/>
        }
      }
    </data_table.Table>
  </section>
}

// A square for each of the budget's frequencies, which is filled where the source counts.
view Strip(id: Int) {
  counts = state.combinations.map(it => it.lines.any(line => line.source.id == id))

  if counts.has(true) {
    <span
      class="strip tone-{tone_of(id)}"
      role="img"
      aria-label="{counts.count(it => it)} of {counts.size} frequencies"
    >
      for i, is_counted in counts key i { <i class.counted={is_counted}></i> }
    </span>
  } else {
    <span class="badge warning">"None of the frequencies"</span>
  }
}

view Actions(entry: Entry) {
  <span class="actions">
    <button
      class="ghost icon small"
      aria-label="Edit {entry.name}"
      data-tip="Edit"
      on.click={edit_source(entry.id)}
    >
      <Icon name={icons.pencil}/>
    </button>
    <button
      class="ghost icon small"
      aria-label="Remove {entry.name}"
      data-tip="Remove"
      on.click={remove(entry)}
    >
      <Icon name={icons.trash_2}/>
    </button>
  </span>
}
