// The budget that's open, and what follows from it.
import storage
import ./example
import ./rules/budget { Budget }
import ./rules/combine { Combination }

live saved = storage.slot<Budget>("budget", example.half_inch())

pub live budget = @saved.value
pub live combinations = @budget.frequencies.map(frequency => combine.combine(@budget, frequency))

// The page opens at the frequency whose uncertainty is largest.
pub live current: Combination = worst(@combinations)

fn worst(all: [Combination]) -> Combination {
  all.max_by(it => it.square(1).to_float()) else panic("a budget has a frequency")
}
