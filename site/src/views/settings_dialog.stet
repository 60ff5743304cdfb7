// Edits what applies to the whole budget.
import ../forms/settings_form
import ../forms/typed { Mistake }
import ../rules/budget { Method, Draft }
import ../state
import ../wording
import ./form_dialog { FormDialog, explain, point_out }

pub view SettingsDialog(on.close) {
  var entry = settings_form.of(state.budget)
  var mistake: Mistake? = none

  task clear_mistake {
    restart on @entry

    @mistake = none
  }

  fn save(seen: Draft?) {
    settings = @entry.read() catch wrong {
      @mistake = point_out(wrong)
      return
    }

    state.change(seen, it => settings.apply_to(edit it)) catch refused {
      field = if refused is :flawed(:limited_and_linked(_, _)) {
        "method-worked_out"
      } else {
        "frequency-list"
      }

      @mistake = point_out(explain(refused, field: field))
      return
    }

    on.close()
  }

  <FormDialog
    title="Target and frequencies"
    mistake={@mistake}
    on.save={save(value)}
    on.close={on.close()}
  >
    <label>"Title" <input id="title" value={edit @entry.title}/></label>
    <label>
      "Target (± dB)" <input id="target" inputmode="decimal" autofocus value={edit @entry.target}/>
    </label>
    <fieldset>
      <legend>"Coverage"</legend>
      for method in Method.all {
        <label>
          <input
            type="radio"
            id="method-{method.name}"
            name="method"
            checked={@entry.method == method}
            on.change={@entry.method = method}
          />
          {wording.method(method)}
        </label>
      }
    </fieldset>
    if @entry.method == :fixed {
      <label>
        "Coverage factor k" <input id="coverage" inputmode="decimal" value={edit @entry.coverage}/>
      </label>
      <p class="hint">
        "A factor of 2 usually covers about 95%. It takes a larger one if the scatter in just a few readings is most of the total."
      </p>
    } else {
      <p class="hint">
        "Each frequency's k is Student's t at its effective degrees of freedom, as in the GUM's Annex G."
      </p>
    }
    <label>
      "Frequencies (Hz), with spaces between"
      <textarea id="frequency-list" value={edit @entry.frequencies}></textarea>
    </label>
    <div class="row">
      <button type="button" class="small" on.click={@entry.frequencies = settings_form.octaves}>
        "Octaves"
      </button>
      <button
        type="button"
        class="small"
        on.click={@entry.frequencies = settings_form.third_octaves}
      >
        "Third octaves"
      </button>
    </div>
  </FormDialog>
}
