import json
import test_tabs { BrowserTab, css, open_tab, wait }
import ./example
import ./helpers {
  choose_in_menu, in_dialog, last_download, open_saved, open_text, open_with, set_title,
  warns_unsaved,
}
import ./rules/samples { doubt, pair, draft_of }

with test_tabs

fn says_example(tab: BrowserTab) -> Bool {
  tab.texts(css("main > .alert"))
    .has("The budget saved in this browser couldn't be read, so this is the example.")
}

test "a saved budget that breaks a rule isn't used" {
  tab = open_with(draft_of([doubt(1, 1), doubt(2, 1), doubt(3, 1)], [pair(1, 2, 1), pair(1, 3, 1)]))
  expect tab.texts(css("h1")) == [example.half_inch().title]
  expect tab.has_text(css(".alert"), "couldn't be read")
}

test "a new budget replaces a saved one that couldn't be read, of which a copy is kept" {
  tab = open_with(draft_of([doubt(1, 1), doubt(1, 1)]))
  unread = tab.stored(:local, "budget")
  expect tab.count(css(".alert.warning")) == 1
  tab.click("New")
  tab.click("An empty budget")
  expect tab.count(css(".alert.warning")) == 0 and tab.stored(:local, "budget.unread") == unread
}

test "choosing the example ends the warning that this is the example" {
  tab = open_saved("broken")

  // Saving a form that changes nothing isn't a choice.
  for step in ["Target and frequencies", "Save"] { tab.click(step) }
  expect says_example(tab)
  tab.click("New")
  tab.click("The example")
  expect not says_example(tab)
  tab.reload()
  expect not says_example(tab)
}

test "an unreadable budget can be downloaded after a change and a reload, until it's discarded" {
  tab = open_saved("broken")
  for step in ["New", "The example", "Remove Temperature"] { tab.click(step) }
  tab.reload()
  tab.click("Download it")
  expect last_download(tab) == "broken"
  tab.click("Discard it")
  tab.click("Discard")
  tab.reload()
  expect tab.count(css(".unread")) == 0 and tab.count(css(".strip")) == 8
}

// What each offer's download holds, in sorted order.
fn offered(tab: BrowserTab) -> List<Text> {
  var texts = List<Text>()
  for place in 1..=tab.count(css(".unread")) {
    tab.click(css(".unread:nth-child({place}) button", text: "Download it"))
    texts.push(last_download(tab))

    // A browser allows ten downloads a second.
    wait(200ms)
  }

  texts.sorted()
}

fn discard_first(tab: BrowserTab) -> Text {
  tab.click(css(".unread:first-child button", text: "Download it"))
  tab.click(css(".unread:first-child button", text: "Discard it"))
  tab.click(in_dialog("Discard"))
  last_download(tab)
}

test "discarding asks first, and spares a budget that another tab saves meanwhile" {
  (first, second) = (open_saved("broken"), open_tab("/"))
  first.click("Discard it")
  first.click("Cancel")
  expect offered(first) == ["broken"]
  first.click("Discard it")
  second.click("Remove Temperature")
  first.click("Discard")
  expect offered(first) == [] and offered(second) == [] and not second.is_disabled("Undo")
  first.reload()
  expect offered(first) == [] and first.count(css(".strip")) == 8
}

test "if storage is full, a change still ends the warning, and outlasts a discard" {
  tab = open_saved("broken")
  tab.set_storage_full(true)
  (steps, sources): (List<Text>, Int) =
    each((["Remove Temperature"], 8), (["New", "The example"], 9))
  for step in steps { tab.click(step) }
  expect not says_example(tab) and offered(tab) == ["broken"]
  tab.set_storage_full(false)
  expect discard_first(tab) == "broken"
  expect offered(tab) == [] and tab.count(css(".strip")) == sources
}

test "if storage is full, the unsaved warning takes over, and the unreadable text stays in place" {
  tab = open_saved("broken")
  tab.set_storage_full(true)
  expect says_example(tab) and not warns_unsaved(tab) and offered(tab) == ["broken"]
  tab.click("Remove Temperature")
  expect not says_example(tab) and warns_unsaved(tab) and offered(tab) == ["broken"]
  tab.click("Undo")
  expect not says_example(tab) and not warns_unsaved(tab) and offered(tab) == ["broken"]
  tab.reload()
  expect says_example(tab) and tab.count(css(".strip")) == 9 and offered(tab) == ["broken"]
  expect tab.stored(:local, "budget") == "broken"
}

test "a budget that's damaged while it's open isn't called the example, and outlasts a discard" {
  tab = open_tab("/")
  tab.click("Remove Temperature")
  tab.store(:local, "budget", "broken")
  expect not says_example(tab) and discard_first(tab) == "broken"
  tab.reload()
  expect offered(tab) == [] and tab.count(css(".strip")) == 8
}

test "a budget that's damaged a dozen times has each text on offer" {
  set_time_limit(120s)
  tab = open_tab("/")
  texts = List<Text>.filled_by(12, i => "broken {i}")
  for text in texts {
    tab.store(:local, "budget", text)
    tab.reload()
    choose_in_menu(tab, "New", "An empty budget")
  }

  expect offered(tab) == texts.sorted()
}

table Damage  | text: Str {
  word        | "broken"
  cut_short   | "\u{feff}\{\"title\": \"Støj 🎤\r\n "
  blank       | " "
  wrong_shape | "[1, 2]"
}

type Step = damage(Damage) | change | choose_example | open_example | reload | discard
type Steps = List<Step> where it.size <= 4

test "whatever is done, every unreadable text is offered unchanged until it's discarded" (
  first: Damage,
  steps: Steps,
) {
  set_time_limit(120s)
  tab = open_saved(first.text)

  // `in_place` is the text that the example is standing in for.
  var held: List<Text> = [first.text], in_place: Text? = first.text
  for i, step in steps {
    match step {
      :damage(damage) => if in_place is none {
        tab.store(:local, "budget", damage.text)
        tab.reload()
        in_place = damage.text
        if not held.has(damage.text) { held.push(damage.text) }
      }
      :change => set_title(tab, "{i}")
      :choose_example => choose_in_menu(tab, "New", "The example")
      :open_example => open_text(tab, json.encode(example.half_inch()))
      :reload => tab.reload()
      :discard => if not held.is_empty() {
        gone = discard_first(tab)
        held.retain(it => it != gone)
        if in_place == gone { in_place = none }
      }
    }

    if tab.count(in_dialog("Replace")) > 0 { tab.click(in_dialog("Replace")) }
    if step is :change | :choose_example | :open_example { in_place = none }
    expect offered(tab) == held.sorted() and says_example(tab) == (in_place is not none)
  }
}
