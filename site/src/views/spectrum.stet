// The reported uncertainty at each frequency. Its bars are the tabs that choose a frequency.
import icons { Icon }
import page { Rect }
import widgets/tabs
import ../bars { Bar }
import ../rules/meeting
import ../rules/rounding { Decibels, figure_text }
import ../selection
import ../state
import ../trial
import ../wording
import ./swatch { Swatch, tone_of }

// With more bars than this, they're drawn narrower.
const roomy_bars = 16

pub view Spectrum() {
  var hidden = Hidden {}

  task keep_chosen_in_view {
    restart on state.budget.frequencies, selection.current.frequency

    await next_draw()
    loop {
      scroll_to_chosen()
      @hidden = count_hidden()

      // A phone's window changes its height whenever the page is scrolled.
      width = Window.size().0
      while Window.size().0 == width { await Window.wait_for(["resize"]) }
    }
  }

  live target = state.budget.target
  live all = state.combinations.map(it => bars.bar_of(it, trial.shown))
  live top = max(@target, @all.map(bar => max(bar.figure else 0, bar.uncut else 0)).max() else 0)

  <section class="panel" aria-label="All frequencies">
    <Heading headline={bars.headline(@all, @target)}/>
    <div class="chart" class.crowded={@all.size > roomy_bars}>
      <tabs.Tabs
        id="frequencies"
        aria-label="Frequency"
        items={state.budget.frequencies}
        selected={selection.current.frequency}
        on.select={selection.choose_frequency(value)}
        on.scroll={@hidden = count_hidden()}
      >
        view label(frequency) {
          if @all.first_where(it => it.frequency == frequency) is some(bar) {
            <Column bar={bar} target={@target} top={@top}/>
          }
        }
      </tabs.Tabs>
      <div class="axis" aria-hidden="true">
        <span style.bottom="{height(@target, @top)}%">
          "Target" <b>{wording.plain(@target)}</b>
        </span>
      </div>
    </div>
    if @hidden != Hidden {} { <More hidden={@hidden}/> }
    <Legend/>
  </section>
}

// How many bars are cut off or out of view at each end of the chart.
data Hidden { lower: Int = 0, higher: Int = 0 }

// The part of the chart that's in view, and the first of its bars, which are all as wide.
fn measure() -> (Rect, Rect)? {
  // These always fit. Not measuring them lets most tests run without Chromium.
  if state.budget.frequencies.size <= roomy_bars and Window.matches_media("(min-width: 48em)") {
    return none
  }

  (try page.rect("#frequencies"), try page.rect("#frequencies [role=tab]"))
}

fn count_hidden() -> Hidden {
  (frame, first) = measure() else return Hidden {}
  lefts = List.filled_by(state.budget.frequencies.size, i => first.x + F64(i) * first.width)

  // A browser scrolls by whole pixels.
  Hidden {
    lower: lefts.count(it => it < frame.x - 0.5),
    higher: lefts.count(it => it + first.width > frame.x + frame.width + 0.5),
  }
}

// Scrolls the chart alone, since moving the page could hide a warning at its top.
fn scroll_by(pixels: F64) {
  (frame, first) = measure() else return
  left = (frame.x - first.x + pixels).round().to_int() else panic("a position is finite")
  Window.scroll("frequencies", left, 0)
}

fn scroll_to_chosen() {
  (frame, _) = measure() else return
  chosen = page.rect("#frequencies [aria-selected=true]") else return
  (before, after) = (chosen.x - frame.x, frame.x + frame.width - chosen.x - chosen.width)
  if before < 0.0 or after < 0.0 { scroll_by((before - after) / 2.0) }
}

fn scroll_a_page(direction: F64) {
  (frame, first) = measure() else return
  scroll_by(direction * (frame.width - first.width))
}

view More(hidden: Hidden) {
  <div class="more">
    if hidden.lower > 0 {
      <button class="small lower" on.click={scroll_a_page(-1.0)}>
        <Icon name={icons.chevron_left}/>
        {hidden.lower.with_noun("lower frequency", "lower frequencies")}
      </button>
    }
    if hidden.higher > 0 {
      <button class="small higher" on.click={scroll_a_page(1.0)}>
        {hidden.higher.with_noun("higher frequency", "higher frequencies")}
        <Icon name={icons.chevron_right}/>
      </button>
    }
  </div>
}

view Heading(headline: Str) {
  live to_check = state.combinations
    .filter(it => meeting.standing(it, state.budget.target) == :check)
    .map(it => wording.hertz(it.frequency))

  <hgroup>
    <h2>
      if trial.cut > 0 { "What if? " } {headline}
    </h2>
    if not @to_check.is_empty() {
      <p class="to-check">
        "Check {wording.listed(@to_check)}. As the budget stands, another range gives a figure over the target."
      </p>
    }
    if trial.cut > 0 and trial.prospect is some(prospect) {
      <p class="trying">
        <mark>
          "That's with {prospect.line.source.name} cut by {trial.cut}% at every frequency."
        </mark>
        " "
        <button class="link" on.click={trial.end()}>"Show the budget as it is"</button>
      </p>
    } else {
      <p class="muted">
        match state.budget.method {
          :fixed => "Expanded uncertainty in dB, k = {wording.plain(state.budget.coverage)}. "
          :worked_out => "Expanded uncertainty in dB, for 95%, with k worked out at each frequency. "
        }
        "The colors show each source's share. Choose a bar to see its budget."
      </p>
    }
  </hgroup>
}

view Legend() {
  <ul class="legend">
    for source in state.budget.sources { <li><Swatch id={source.id}/>{source.name}</li> }
    if not state.budget.correlations.is_empty() {
      <li><span class="swatch hatched"></span>"Correlations"</li>
    }
  </ul>
}

// A figure's height, in percent of the chart's.
fn height(figure: Decibels, top: Decibels) -> F64 { (F64(figure) / F64(top) * 100.0).round_to(1) }

view Column(bar: Bar, target: Decibels, top: Decibels) {
  <span class="plot">
    <span class="target" style.bottom="{height(target, top)}%"></span>
    if bar.uncut != bar.figure {
      <span class="uncut" style.height="{height(bar.uncut else 0, top)}%"></span>
    }
    <span class="bar" style.height="{height(bar.figure else 0, top)}%">
      <span class="figure" class.over={bar.is_over(target)}>
        if bar.figure is some(figure) { {figure_text(figure)} } else { "–" }
      </span>
      for i, part in bar.parts key i {
        <span
          class="part tone-{tone_of(part.source_id else 0)}"
          class.hatched={part.source_id is none}
          style.height="{(part.share * 100.0).round_to(1)}%"
        ></span>
      }
    </span>
  </span>
  <span class="sr-only">
    if bar.is_over(target) { " dB, over the target, at " } else { " dB at " }
  </span>
  <span class="tick">{wording.short_hertz(bar.frequency)}</span>
}
