// The warning that the budget on the screen isn't the one that a reload would show.
import json
import storage
import ./example
import ./rules/budget { Budget }
import ./state

// What a reload would show. It's only looked up while the latest save has failed.
var in_storage: Budget? = none

// Undo or another tab may make the two the same again, without a save that works.
pub live is_due = state.has_failed and @in_storage != state.budget

fn check_storage() {
  @in_storage = none
  if not state.has_failed { return }
  text = Storage.get(:local, state.storage_key) else ""
  @in_storage = json.try_decode<Budget>(text) else example.half_inch()
}

task follow_failed_saves {
  restart on state.has_failed, state.budget

  check_storage()
}

// After a failed save the slot ignores other tabs, so this listens for them. Nothing reads it, but
// a helper only runs while a live value holds it.
live other_tabs = storage.watch(state.storage_key, on.outside_change: check_storage())
