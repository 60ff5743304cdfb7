// The reported uncertainty at each frequency. Its bars are the tabs that choose a frequency.
import icons { Icon }
import widgets/tabs
import ../bars { Bar }
import ../rules/meeting
import ../rules/rounding { Decibels, figure_text }
import ../selection
import ../state
import ../trial
import ../wording
import ./chart_scrolling { Hidden, scroll_a_page }
import ./swatch { Swatch, tone_of }

// With more bars than this, they're drawn narrower.
const roomy_bars = 16

pub view Spectrum() {
  live scrolling = chart_scrolling.watch()
  live target = state.budget.target
  live all = state.combinations.map(it => bars.bar_of(it, trial.shown))
  live top = max(@target, @all.map(bar => max(bar.figure else 0, bar.uncut else 0)).max() else 0)

  <section class="panel" aria-label="All frequencies">
    <Heading headline={bars.headline(@all, @target)}/>
    <div class="chart" class.crowded={@all.size > roomy_bars}>
      <tabs.Tabs
        id="frequencies"
        aria-label="Frequency"
        items={state.budget.frequencies}
        selected={selection.current.frequency}
        on.select={selection.choose_frequency(value)}
        on.scroll={@scrolling.recount()}
      >
        view label(frequency) {
          if @all.first_where(it => it.frequency == frequency) is some(bar) {
            <Column bar={bar} target={@target} top={@top}/>
          }
        }
      </tabs.Tabs>
      <div class="axis" aria-hidden="true">
        <span style.bottom="{height(@target, @top)}%">
          "Target" <b>{wording.plain(@target)}</b>
        </span>
      </div>
    </div>
    if @scrolling.hidden != Hidden {} { <More hidden={@scrolling.hidden}/> }
    <Legend/>
  </section>
}

view More(hidden: Hidden) {
  <div class="more">
    if hidden.lower > 0 {
      <button class="small lower" on.click={scroll_a_page(-1.0)}>
        <Icon name={icons.chevron_left}/>
        {hidden.lower.with_noun("lower frequency", "lower frequencies")}
      </button>
    }
    if hidden.higher > 0 {
      <button class="small higher" on.click={scroll_a_page(1.0)}>
        {hidden.higher.with_noun("higher frequency", "higher frequencies")}
        <Icon name={icons.chevron_right}/>
      </button>
    }
  </div>
}

view Heading(headline: Str) {
  live to_check = state.combinations
    .filter(it => meeting.standing(it, state.budget.target) == :check)
    .map(it => wording.hertz(it.frequency))

  <hgroup>
    <h2>
      if trial.cut > 0 { "What if? " } {headline}
    </h2>
    if not @to_check.is_empty() {
      <p class="to-check">
        "Check {wording.listed(@to_check)}. As the budget stands, another range gives a figure over the target."
      </p>
    }
    if trial.cut > 0 and trial.prospect is some(prospect) {
      <p class="trying">
        <mark>
          "That's with {prospect.line.source.name} cut by {trial.cut}% at every frequency."
        </mark>
        " "
        <button class="link" on.click={trial.end()}>"Show the budget as it is"</button>
      </p>
    } else {
      <p class="muted">
        match state.budget.method {
          :fixed => "Expanded uncertainty in dB, k = {wording.plain(state.budget.coverage)}. "
          :worked_out => "Expanded uncertainty in dB, for 95%, with k worked out at each frequency. "
        }
        "The colors show each source's share. Choose a bar to see its budget."
      </p>
    }
  </hgroup>
}

view Legend() {
  <ul class="legend">
    for source in state.budget.sources { <li><Swatch id={source.id}/>{source.name}</li> }
    if not state.budget.correlations.is_empty() {
      <li><span class="swatch hatched"></span>"Correlations"</li>
    }
  </ul>
}

// A figure's height, in percent of the chart's.
fn height(figure: Decibels, top: Decibels) -> F64 { (F64(figure) / F64(top) * 100.0).round_to(1) }

view Column(bar: Bar, target: Decibels, top: Decibels) {
  <span class="plot">
    <span class="target" style.bottom="{height(target, top)}%"></span>
    if bar.uncut != bar.figure {
      <span class="uncut" style.height="{height(bar.uncut else 0, top)}%"></span>
    }
    <span class="bar" style.height="{height(bar.figure else 0, top)}%">
      <span class="figure" class.over={bar.is_over(target)}>
        if bar.figure is some(figure) { {figure_text(figure)} } else { "–" }
      </span>
      for i, part in bar.parts key i {
        <span
          class="part tone-{tone_of(part.source_id else 0)}"
          class.hatched={part.source_id is none}
          style.height="{(part.share * 100.0).round_to(1)}%"
        ></span>
      }
    </span>
  </span>
  <span class="sr-only">
    if bar.is_over(target) { " dB, over the target, at " } else { " dB at " }
  </span>
  <span class="tick">{wording.short_hertz(bar.frequency)}</span>
}
