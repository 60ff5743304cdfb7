// The budget that's open, its history, and what follows from it.
import json
import storage
import extra/undo
import ./example
import ./rescue
import ./rules/budget { Budget, Draft, revise }
import ./rules/combine { Combination }
import ./rules/dropout { Dropout }
import ./rules/source { Hertz }

pub var history = undo.History<Budget>.new(max_steps: 200)

// The sources that the latest change left out of its new frequencies.
pub var dropouts = List<Dropout>()

pub fn dismiss_dropouts() { @dropouts.clear() }

live saved = storage.slot<Budget>(
  "budget",
  example.half_inch(),
  shows_notice: false,
  on.outside_change: follow_other_tab(),
)

fn follow_other_tab() {
  // Undoing past another tab's change would erase it.
  @history.clear()
  dismiss_dropouts()
}

pub live budget = @saved.value
pub live combinations = @budget.frequencies.map(frequency => combine.combine(@budget, frequency))

// Until someone chooses a frequency, the page shows the one whose expanded uncertainty is largest.
var chosen_frequency: Hertz? = none

pub live current: Combination =
  @combinations.first_where(it => @chosen_frequency == it.frequency) else worst(@combinations)

fn worst(all: [Combination]) -> Combination {
  all.max_by(it => it.square().to_float()) else panic("a budget has a frequency")
}

pub fn choose_frequency(frequency: Hertz) { @chosen_frequency = frequency }

// Makes a change as one step. If `revise` refuses it, this fails too and does nothing.
pub fn change(seen: Draft?, make_change: pure fn(edit Draft)) {
  frequency = @current.frequency
  before = @saved.change(it => revise(edit it, seen, make_change))
  keep_unread()

  if before != @budget {
    @dropouts = dropout.dropouts(@budget, before.frequencies)
    @is_standing_in = false
    @history.record(before)
  }

  // The table stays where the person was working, even if another frequency is now the worst.
  @chosen_frequency = frequency
}

pub fn step_back() {
  var restored: Budget = copy @budget
  if @history.undo(edit restored) { restore(restored) }
}

pub fn step_forward() {
  var restored: Budget = copy @budget
  if @history.redo(edit restored) { restore(restored) }
}

fn restore(restored: Budget) {
  // After a failed save, the slot ignores other tabs, and only `change` spares what they've saved.
  if @saved.has_failed { @saved.change(it => it = copy restored) } else { @saved.set(restored) }
  keep_unread()
  dismiss_dropouts()
}

// Puts another budget in place of this one, as a step that can be undone.
pub fn open(other: Budget) {
  change(none, it => it = copy other) catch _ { panic("a budget has passed the check already") }
  @chosen_frequency = none
  @is_standing_in = false

  // Its sources were never meant for the last budget's frequencies.
  dismiss_dropouts()

  // The slot doesn't save its own default, so choosing the example leaves an unreadable text in
  // place.
  if @saved.is_unreadable and not @saved.has_failed and other == example.half_inch() {
    rescue.set_aside()
  }
}

// What a reload would show. It's only looked up while the latest save has failed.
var in_storage: Budget? = none

// Undo or another tab may make the two the same again, without a save that works.
pub live is_unsaved = @saved.has_failed and @in_storage != @budget

fn check_storage() {
  @in_storage = none
  if not @saved.has_failed { return }
  @in_storage =
    json.try_decode<Budget>(Storage.get(:local, "budget") else "") else example.half_inch()
}

task follow_failed_saves {
  restart on @saved.has_failed, @budget

  check_storage()
}

// Whether the example is shown only because the saved budget can't be read.
pub var is_standing_in = false

// The texts of saved budgets that couldn't be read, which the browser still holds.
pub var unread_texts = List<Text>()

fn find_unread() { @unread_texts = rescue.texts(@saved.is_unreadable) }

live other_tabs = storage.watch("budget", on.outside_change: {
  find_unread()
  check_storage()
})

task follow_unread {
  restart on @saved.is_unreadable

  @is_standing_in = @saved.is_unreadable and @budget == example.half_inch()
  find_unread()
}

// The slot only keeps copies of the first text and the latest, so this puts back one that a save
// has just displaced.
fn keep_unread() {
  held = rescue.texts(@saved.is_unreadable)
  for text in @unread_texts {
    if not held.has(text) { _ = rescue.keep_copy(text) }
  }
}

pub fn discard_unread(text: Str) {
  shown: Budget = copy @budget
  rescue.erase(text, @saved.is_unreadable)
  @saved.read_again()
  find_unread()

  // If the damage was done while the page was open, what it showed is the last good budget.
  if @budget != shown { open(shown) }
}
