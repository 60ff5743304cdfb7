// The care of saved budgets that couldn't be read. Each text stays under the budget's own key until
// it's saved over, and then has a copy under another.
import storage
import ./example
import ./rules/budget { Budget }
import ./state { Event }

// Stet's slot begins the keys of its own copies with this too.
const copy_prefix = "{state.storage_key}.unread"

// Whether the example is shown only because the saved budget can't be read.
pub var is_standing_in = false

// The unreadable texts that the browser held when this last looked.
pub var unread_texts = List<Text>()

task follow_unreadable {
  restart on state.is_unreadable

  @is_standing_in = state.is_unreadable and state.budget == example.half_inch()
  find_texts()
}

// The slot doesn't say when another tab keeps or discards a copy, so this listens for that. Nothing
// reads it, but a helper only runs while a live value holds it.
live other_tabs = storage.watch(state.storage_key, on.outside_change: find_texts())

pub fn follow(event: Event) {
  match event {
    :edited(before, _) => if before != state.budget { @is_standing_in = false }
    :opened(other) => {
      @is_standing_in = false

      // The slot doesn't save its own default, so choosing the example leaves an unreadable text in
      // place.
      if state.is_unreadable and not state.has_failed and other == example.half_inch() {
        set_aside()
      }
    }
    :undone_or_redone | :saved_elsewhere => {}
  }
}

// The slot only keeps copies of the first text and the latest, so this puts back one that a save
// has just displaced.
pub fn keep_displaced() {
  held = stored_texts()
  for text in @unread_texts {
    if not held.has(text) { _ = keep_copy(text) }
  }
}

pub fn discard(text: Str) {
  shown: Budget = copy state.budget
  erase(text)
  state.read_again()
  find_texts()

  // If the damage was done while the page was open, what it showed is the last good budget.
  if state.budget != shown { state.open(shown) }
}

fn find_texts() { @unread_texts = stored_texts() }

fn keys() -> List<Text> {
  copies = Storage.keys(:local).filter(key => key.starts_with(copy_prefix))
  if state.is_unreadable { copies + [state.storage_key] } else { copies }
}

fn stored_texts() -> List<Text> {
  var found = List<Text>()
  for key in keys() {
    text = Storage.get(:local, key) else continue
    if text != "" and not found.has(text) { found.push(text) }
  }

  found
}

// Returns false if there's no room.
fn keep_copy(text: Str) -> Bool {
  Storage.set(:local, "{copy_prefix}.{Random.below(1 << 40)}", text)
}

// Clears the budget's own key, unless its text would be lost.
fn set_aside() {
  text = Storage.get(:local, state.storage_key) else return
  if keep_copy(text) { _ = Storage.set(:local, state.storage_key, none) }
}

fn erase(text: Str) {
  // Nothing else is lost with it, such as a budget that another tab has saved in its place.
  claim before Storage.set(_, key, value) {
    value is none and last Storage.get(_, key) returned some(held) and held == text
  }

  for key in keys() {
    if Storage.get(:local, key) == text { _ = Storage.set(:local, key, none) }
  }
}
