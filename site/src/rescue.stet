// The texts of saved budgets that couldn't be read. Each stays under the budget's own key until
// it's saved over, and then has a copy under another. `is_unreadable` says that one is under its
// own key.

const own_key = "budget"

// Stet's slot begins the keys of its own copies with this too.
const copy_prefix = "budget.unread"

fn keys(is_unreadable: Bool) -> List<Text> {
  copies = Storage.keys(:local).filter(key => key.starts_with(copy_prefix))
  if is_unreadable { copies + [own_key] } else { copies }
}

pub fn texts(is_unreadable: Bool) -> List<Text> {
  var found = List<Text>()
  for key in keys(is_unreadable) {
    text = Storage.get(:local, key) else continue
    if text != "" and not found.has(text) { found.push(text) }
  }

  found
}

// Returns false if there's no room.
pub fn keep_copy(text: Str) -> Bool {
  Storage.set(:local, "{copy_prefix}.{Random.below(1 << 40)}", text)
}

// Clears the budget's own key, unless its text would be lost.
pub fn set_aside() {
  text = Storage.get(:local, own_key) else return
  if keep_copy(text) { _ = Storage.set(:local, own_key, none) }
}

pub fn erase(text: Str, is_unreadable: Bool) {
  // Nothing else is lost with it, such as a budget that another tab has saved in its place.
  claim before Storage.set(_, key, value) {
    value is none and last Storage.get(_, key) returned some(held) and held == text
  }

  for key in keys(is_unreadable) {
    if Storage.get(:local, key) == text { _ = Storage.set(:local, key, none) }
  }
}
