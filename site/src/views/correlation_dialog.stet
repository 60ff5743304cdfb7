// Edits all the correlations at once, and says as they're typed if they're impossible.
import icons { Icon }
import ../forms/correlation_form { PairForm }
import ../forms/typed { Mistake }
import ../rules/budget { Flaw, Draft, flaw_in }
import ../rules/correlation { Coefficient }
import ../state
import ../wording
import ./form_dialog { FormDialog, explain, point_out }

// A row that's only half typed isn't a flaw yet.
fn flaw_so_far(forms: [PairForm]) -> Flaw? {
  correlations = correlation_form.read(forms) catch _ { return none }
  flaw_in(Draft { ..state.budget, correlations })
}

pub view CorrelationDialog(on.close) {
  var forms = if state.budget.correlations.is_empty() {
    [PairForm { row: 0 }]
  } else {
    correlation_form.of(state.budget.correlations)
  }

  var last_edited: Int? = none
  var mistake: Mistake? = none
  live flaw = flaw_so_far(@forms)
  live remedy: Coefficient? = if @flaw is some(:impossible(_)) and @last_edited is some(row) {
    correlation_form.remedy(@forms, row)
  } else {
    none
  }

  task clear_mistake {
    restart on @forms

    @mistake = none
  }

  fn save(seen: Draft?) {
    correlations = correlation_form.read(@forms) catch wrong {
      @mistake = point_out(wrong)
      return
    }

    state.change(seen, it => it.correlations = copy correlations) catch refused {
      @mistake = explain(refused)
      return
    }

    on.close()
  }

  <FormDialog
    title="Sources that move together"
    class="wide-dialog"
    mistake={if @flaw is some(flaw) { explain(:flawed(flaw)) } else { @mistake }}
    on.save={save(value)}
    on.close={on.close()}
  >
    <p class="hint">
      "A correlation of 1 means that two sources always rise together, and −1 that one falls as the other rises. "
      "Any pair that isn't listed is independent."
    </p>
    for i, pair in @forms {
      <PairFields
        pair={edit @forms[i]}
        number={i + 1}
        remedy={if @last_edited == pair.row { @remedy } else { none }}
        on.input={@last_edited = pair.row}
        on.remove={@forms.retain(it => it.row != pair.row)}
      />
    }
    <div>
      <button type="button" class="small" on.click={correlation_form.add_row(edit @forms)}>
        <Icon name={icons.plus}/>"Add a pair"
      </button>
    </div>
  </FormDialog>
}

view PairFields(edit pair: PairForm, number: Int, remedy: Coefficient?, on.remove, ...div) {
  <div class="fields" role="group" aria-label="Pair {number}" ...>
    <select
      id="first-{@pair.row}"
      aria-label="First source of pair {number}"
      value={edit @pair.first}
    >
      <Choices/>
    </select>
    <select
      id="second-{@pair.row}"
      aria-label="Second source of pair {number}"
      value={edit @pair.second}
    >
      <Choices/>
    </select>
    <input
      id="coefficient-{@pair.row}"
      aria-label="Correlation of pair {number}"
      placeholder="−1 to 1"
      value={edit @pair.coefficient}
    />
    <button
      type="button"
      class="ghost icon"
      aria-label="Remove pair {number}"
      on.click={on.remove()}
    >
      <Icon name={icons.x}/>
    </button>
    if remedy is some(nearest) {
      <p class="hint remedy">
        "With the others as they are, the nearest possible value is {wording.signed(nearest)}. "
        <button type="button" class="link" on.click={@pair.coefficient = wording.plain(nearest)}>
          "Use it"
        </button>
      </p>
    }
  </div>
}

view Choices() {
  <option value="">"Choose a source"</option>
  for source in state.budget.sources { <option value="{source.id}">{source.name}</option> }
}
