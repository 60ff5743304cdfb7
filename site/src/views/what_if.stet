// Which source is worth reducing at the chosen frequency, with a slider to try it.
import icons { Icon }
import ../advice { Prospect }
import ../rules/cut { figure_after }
import ../selection
import ../state
import ../trial
import ../wording
import ./curves { Curves }
import ./swatch { Swatch }

pub view WhatIf() {
  prospect = trial.prospect else return

  <section class="panel" aria-label="What's worth reducing">
    <h2>"What's worth reducing"</h2>
    if trial.prospects.all(it => it.needed_cut() is none) {
      <p class="alert warning none-reach">
        match selection.current.method {
          :fixed => "No single source can reach the target"
          :worked_out => "No whole-percent cut in a single source reaches the target"
        }
        " at {wording.hertz(selection.current.frequency)}."
      </p>
    }
    <p class="verdict" class.out-of-reach={prospect.needed_cut() is none} role="status">
      {prospect.verdict(selection.current)}
    </p>
    <Curves chosen={prospect}/>
    <Slider prospect={prospect}/>
    <ol class="ranking">
      for each in trial.prospects key each.id() {
        <li><Choice prospect={each} is_chosen={each.id() == prospect.id()}/></li>
      }
    </ol>
  </section>
}

view Choice(prospect: Prospect, is_chosen: Bool) {
  cut = prospect.needed_cut()

  <button
    class="plain choice"
    aria-pressed={is_chosen}
    on.click={trial.try_cut(prospect.id(), prospect.suggested_cut())}
  >
    <Swatch id={prospect.id()}/>
    <span class="who">{prospect.line.source.name}</span>
    <span class="summary" class.reaches={(cut else 0) > 0}>
      " {prospect.summary()}"
      if cut != 0 {
        <Icon name={if cut is none { icons.x } else { icons.check }}/>
      }
    </span>
  </button>
}

view Slider(prospect: Prospect) {
  figure = figure_after(selection.current, trial.shown)
  has_meeting =
    selection.current.lines.any(it => it.other_band(selection.current.frequency) is not none)

  <div class="slider" class.has-meeting={has_meeting}>
    <input
      type="range"
      min="0"
      max="100"
      aria-label="Cut, in percent"
      value={trial.cut}
      on.input={trial.try_cut(prospect.id(), value)}
    />
    <div class="readout">
      <p class="takes">
        <b>"Cut by {trial.cut}%"</b>
        <small>" {prospect.what_it_takes(selection.current, trial.cut)}"</small>
      </p>
      <output class.over={figure > state.budget.target}>"±{wording.decibels(figure)}"</output>
    </div>
  </div>
}
