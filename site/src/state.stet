// The budget that's open, its history, and its totals.
import storage
import extra/undo
import ./dropout_warning
import ./example
import ./rescue
import ./rules/budget { Budget, Draft, revise }
import ./rules/combine
import ./rules/source { Hertz }
import ./selection

pub const storage_key = "budget"

pub var history = undo.History<Budget>.new(max_steps: 200)

live saved = storage.slot<Budget>(
  storage_key,
  example.half_inch(),
  shows_notice: false,
  on.outside_change: follow_other_tab(),
)

pub live budget = @saved.value
pub live combinations = @budget.frequencies.map(frequency => combine.combine(@budget, frequency))

// Whether the text under the key isn't a budget, and whether the latest save failed.
pub live is_unreadable = @saved.is_unreadable
pub live has_failed = @saved.has_failed

// The ways in which one budget takes another's place. An edit may have changed nothing, and `shown`
// is the frequency that was in view when it was made.
pub type Event =
  | edited(before: Budget, shown: Hertz)
  | undone_or_redone
  | opened(Budget)
  | saved_elsewhere

// Each part of the page has its own rule for what an event does to it.
fn announce(event: Event) {
  selection.follow(event)
  dropout_warning.follow(event)
  rescue.follow(event)
}

// Makes a change as one step. If `revise` refuses it, this fails too and does nothing.
pub fn change(seen: Draft?, make_change: pure fn(edit Draft)) {
  shown = selection.current.frequency
  before = save_step(seen, make_change)
  announce(:edited(before, shown))
}

// Puts another budget in place of this one, as a step that can be undone.
pub fn open(other: Budget) {
  _ = save_step(none, it => it = copy other) catch _ {
    panic("a budget has passed the check already")
  }

  announce(:opened(other))
}

// Returns the budget as it was.
fn save_step(seen: Draft?, make_change: pure fn(edit Draft)) -> Budget {
  before = @saved.change(it => revise(edit it, seen, make_change))
  rescue.keep_displaced()
  if before != @budget { @history.record(before) }
  before
}

pub fn step_back() {
  var restored: Budget = copy @budget
  if @history.undo(edit restored) { restore(restored) }
}

pub fn step_forward() {
  var restored: Budget = copy @budget
  if @history.redo(edit restored) { restore(restored) }
}

fn restore(restored: Budget) {
  // After a failed save, the slot ignores other tabs, and only `change` spares what they've saved.
  if @saved.has_failed { @saved.change(it => it = copy restored) } else { @saved.set(restored) }
  rescue.keep_displaced()
  announce(:undone_or_redone)
}

fn follow_other_tab() {
  // Undoing past another tab's change would erase it.
  @history.clear()
  announce(:saved_elsewhere)
}

// The slot doesn't notice what this tab does to its key directly.
pub fn read_again() { @saved.read_again() }
