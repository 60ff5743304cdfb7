// The budget that's open, and what follows from it.
import storage
import ./example
import ./rules/budget { Budget }
import ./rules/combine { Combination }
import ./rules/source { Hertz }

live saved = storage.slot<Budget>("budget", example.half_inch())

pub live budget = @saved.value
pub live combinations = @budget.frequencies.map(frequency => combine.combine(@budget, frequency))

// Until someone chooses a frequency, the page shows the one whose uncertainty is largest.
var chosen_frequency: Hertz? = none

pub live current: Combination =
  @combinations.first_where(it => @chosen_frequency == it.frequency) else worst(@combinations)

fn worst(all: [Combination]) -> Combination {
  all.max_by(it => it.square(1).to_float()) else panic("a budget has a frequency")
}

pub fn choose_frequency(frequency: Hertz) { @chosen_frequency = frequency }
