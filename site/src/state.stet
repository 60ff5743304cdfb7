// The budget that's open, its history, and what follows from it.
import storage
import extra/undo
import ./example
import ./rules/budget { Budget, Sheet, revise }
import ./rules/combine { Combination }
import ./rules/dropout { Dropout }
import ./rules/source { Hertz }

pub var history = undo.History<Budget>.new(max_steps: 200)

// The sources that the latest change left out of its new frequencies.
pub var dropouts = List<Dropout>()

pub fn dismiss_dropouts() { @dropouts.clear() }

live saved =
  storage.slot<Budget>("budget", example.half_inch(), on.outside_change: follow_other_tab())

fn follow_other_tab() {
  // Undoing past another tab's change would erase it.
  @history.clear()
  dismiss_dropouts()
}

pub live budget = @saved.value
pub live is_unreadable = @saved.is_unreadable
pub live combinations = @budget.frequencies.map(frequency => combine.combine(@budget, frequency))

// Until someone chooses a frequency, the page shows the one whose uncertainty is largest.
var chosen_frequency: Hertz? = none

pub live current: Combination =
  @combinations.first_where(it => @chosen_frequency == it.frequency) else worst(@combinations)

fn worst(all: [Combination]) -> Combination {
  all.max_by(it => it.variance().to_float()) else panic("a budget has a frequency")
}

pub fn choose_frequency(frequency: Hertz) { @chosen_frequency = frequency }

// Makes a change as one step. If `revise` refuses it, this fails too and does nothing.
pub fn change(seen: Sheet?, make_change: pure fn(edit Sheet)) {
  frequency = @current.frequency
  before = @saved.change(it => revise(edit it, seen, make_change))

  if before != @budget {
    @dropouts = dropout.dropouts(@budget, before.frequencies)
    @history.record(before)
  }

  // The table stays where the person was working, even if another frequency is now the worst.
  @chosen_frequency = frequency
}

pub fn step_back() {
  var restored: Budget = copy @budget
  if @history.undo(edit restored) { restore(restored) }
}

pub fn step_forward() {
  var restored: Budget = copy @budget
  if @history.redo(edit restored) { restore(restored) }
}

fn restore(restored: Budget) {
  @saved.set(restored)
  dismiss_dropouts()
}

// Puts another budget in place of this one, as a step that can be undone.
pub fn open(other: Budget) {
  change(none, it => it = copy other) catch _ { panic("a budget has passed the check already") }
  @chosen_frequency = none

  // Its sources were never meant for the last budget's frequencies.
  dismiss_dropouts()
}
