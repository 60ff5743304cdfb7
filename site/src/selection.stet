// The frequency that the workbench shows.
import ./rules/combine { Combination }
import ./rules/source { Hertz }
import ./state { Event }

// Until someone chooses a frequency, the page shows the one whose expanded uncertainty is largest.
var chosen: Hertz? = none

pub live current: Combination =
  state.combinations.first_where(it => @chosen == it.frequency) else worst(state.combinations)

fn worst(all: [Combination]) -> Combination {
  all.max_by(it => it.square().to_float()) else panic("a budget has a frequency")
}

pub fn choose_frequency(frequency: Hertz) { @chosen = frequency }

pub fn follow(event: Event) {
  match event {
    // The table stays where the person was working, even if another frequency is now the worst.
    :edited(_, shown) => @chosen = shown
    :opened(_) => @chosen = none
    :undone_or_redone | :saved_elsewhere => {}
  }
}
