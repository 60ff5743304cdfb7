// Adds a source, or edits one.
import icons { Icon }
import ../forms/source_form { BandForm, SourceForm }
import ../forms/typed { Mistake }
import ../rules/budget { Draft }
import ../rules/rounding { deviation }
import ../rules/source { Distribution, Source, effect_of }
import ../state
import ./form_dialog { FormDialog, explain, point_out }

var opened: SourceForm? = none

// An id is random, so that two tabs never give one id to different sources.
pub fn add_source() {
  @opened = source_form.blank(Random.below(1 << 40), state.budget.frequencies)
}

pub fn edit_source(id: Int) {
  @opened = source_form.of(state.budget.source(id) else return)
}

pub view SourceDialog() {
  if @opened is some(start) { <Editor start={start} key={start.id}/> }
}

view Editor(start: SourceForm) {
  var entry = start
  var mistake: Mistake? = none

  task clear_mistake {
    restart on @entry

    @mistake = none
  }

  fn save(seen: Draft?) {
    source = @entry.read() catch wrong {
      @mistake = point_out(wrong)
      return
    }

    state.change(seen, it => it.put_source(source)) catch refused {
      field: Text? = if refused is :flawed(:listed_twice(_)) { "name" } else { none }
      @mistake = point_out(explain(refused, field: field))
      return
    }

    @opened = none
  }

  <FormDialog
    title={if start.name.is_empty() { "Add a source of doubt" } else { "Edit {start.name}" }}
    class="wider-dialog"
    mistake={@mistake}
    on.save={save(value)}
    on.close={@opened = none}
  >
    <div class="about">
      <label>
        "Name" <input id="name" autofocus placeholder="Humidity" value={edit @entry.name}/>
      </label>
      <label>"Unit" <input value={edit @entry.unit}/></label>
      <label>
        "Sensitivity"
        <input id="sensitivity" value={edit @entry.sensitivity}/>
      </label>
    </div>
    <p class="hint">
      "The sensitivity is the effect on the result, in dB for each {unit_name(@entry)}. "
      "It's negative if the result falls as the source rises."
    </p>
    for i, band in @entry.bands {
      <BandFields
        band={edit @entry.bands[i]}
        number={i + 1}
        unit={unit_name(@entry)}
        preview={preview(@entry, band)}
        can_remove={@entry.bands.size > 1}
        on.remove={@entry.bands.retain(it => it.row != band.row)}
      />
    }
    <div class="more">
      <button type="button" class="small" on.click={@entry.add_band()}>
        <Icon name={icons.plus}/>"Add a range"
      </button>
      <p class="hint">
        "A range includes both of its ends. Where two meet, the larger standard deviation counts. "
        "Outside its ranges, the source doesn't count."
      </p>
    </div>
  </FormDialog>
}

fn unit_name(entry: SourceForm) -> Text {
  if entry.unit.is_blank() { "unit" } else { entry.unit.trim() }
}

// The standard deviation that a band would have, as far as it has been typed.
fn preview(entry: SourceForm, band: BandForm) -> Text {
  square = effect_of(band.read_spread(), entry.read_sensitivity()) catch _ { return "–" }
  "{deviation(square)} dB"
}

view BandFields(
  edit band: BandForm,
  number: Int,
  unit: Str,
  preview: Str,
  can_remove: Bool,
  on.remove,
) {
  <div class="band" role="group" aria-label="Range {number}">
    <label>"From (Hz)" <input id="from-{@band.row}" value={edit @band.from}/></label>
    <label>"To (Hz)" <input id="to-{@band.row}" value={edit @band.to}/></label>
    <label class="kind">
      "Distribution"
      <select value={edit @band.distribution}>
        for choice in Distribution.all { <option value={choice.name}>{choice.label}</option> }
        <option value="">"Repeated readings"</option>
      </select>
    </label>
    if @band.distribution is none {
      <label class="readings">
        "Readings ({unit}), with spaces or lines between"
        <textarea id="readings-{@band.row}" rows="1" value={edit @band.readings}></textarea>
      </label>
    } else {
      <label class="size">
        "Size (± {unit})" <input id="size-{@band.row}" inputmode="decimal" value={edit @band.size}/>
      </label>
      <label class="degrees">
        "Degrees of freedom"
        <input
          id="degrees-{@band.row}"
          inputmode="numeric"
          placeholder="Unlimited"
          value={edit @band.degrees}
        />
      </label>
    }
    <p class="preview"><small>"Std. dev. "</small><output>{preview}</output></p>
    <button
      type="button"
      class="ghost icon"
      aria-label="Remove range {number}"
      disabled={not can_remove}
      on.click={on.remove()}
    >
      <Icon name={icons.x}/>
    </button>
  </div>
}
