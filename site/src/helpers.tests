// Steps that the page tests share.
import csv
import json
import test_tabs { BrowserTab, css, open_blank_tab }
import ./rules/budget { Draft }
import ./wording { Mark }

// Opens the page as someone would whose browser held this text as their budget.
pub fn open_saved(text: Str) -> BrowserTab {
  tab = open_blank_tab()
  tab.store(:local, "budget", text)
  tab.visit("/")
  tab
}

pub fn open_with(draft: Draft) -> BrowserTab { open_saved(json.encode(draft)) }

// A bare label is looked for in the whole page, which is slow. So the steps that generated tests
// repeat say where to look.
pub fn in_toolbar(label: Str) -> Text { css("main > header button", text: label) }

pub fn in_dialog(label: Str) -> Text { css("dialog button", text: label) }

pub fn choose_in_menu(tab: BrowserTab, menu: Str, item: Str) {
  tab.click(in_toolbar(menu))
  tab.click(css("[role=menuitem]", text: item))
}

pub fn choose(tab: BrowserTab, tick: Str) { tab.click(css(".tick", text: tick)) }

pub fn figures(tab: BrowserTab) -> List<Text> { tab.texts(css(".figure")) }

pub fn style(tab: BrowserTab, selector: Str) -> Text {
  tab.attribute(css(selector), "style") else ""
}

pub fn try_source(tab: BrowserTab, name: Str) { tab.click(css(".who", text: name)) }

pub fn budget_rows(tab: BrowserTab) -> List<Text> { tab.texts(css(".budget tbody tr")) }

// The sentences of the warning about added frequencies.
pub fn dropout_sentences(tab: BrowserTab) -> List<Text> { tab.texts(css(".dropouts li")) }

// The summary's last column.
pub fn not_counted(tab: BrowserTab) -> List<Text> {
  tab.click(css(".modes [role=tab]", text: "Report"))
  expect tab.texts(css(".overview thead th")).last() == "Not counted"
  tab.texts(css(".overview tbody td:last-child"))
}

pub fn warns_unsaved(tab: BrowserTab) -> Bool {
  tab.texts(css("main > .alert")).has(
    "This budget isn't saved in this browser. Download it, or a reload will lose your changes."
  )
}

pub fn complaint(tab: BrowserTab) -> Text { tab.texts(css("dialog [role=alert]")).join(" ") }

pub fn last_download(tab: BrowserTab) -> Text {
  tab.downloads().last()?.text() else panic("nothing was downloaded")
}

pub fn downloaded(tab: BrowserTab, item: Str) -> Text {
  choose_in_menu(tab, "Download", item)
  last_download(tab)
}

// Downloads the usual spreadsheet, or with `:comma` the Danish one, and returns its rows of cells.
pub fn spreadsheet(tab: BrowserTab, mark: Mark = :point) -> List<List<Text>> {
  match mark {
    :point => csv.rows(downloaded(tab, "The tables, for a spreadsheet"), ',')
    :comma => csv.rows(downloaded(tab, "The tables, for a Danish spreadsheet"), ';')
  }
}

pub fn open_text(tab: BrowserTab, text: Str) {
  tab.add_file("budget.json", "application/json", text.bytes)
  tab.type(css("input[type=file]"), "budget.json")
}

// Saves one field of Target and frequencies, with the text that `entry` makes of its present one.
fn change_setting(tab: BrowserTab, field: Str, entry: fn(Str) -> Text) {
  tab.click(in_toolbar("Target and frequencies"))
  tab.type(css(field), entry(tab.value(css(field))))
  tab.click(in_dialog("Save"))
}

pub fn set_title(tab: BrowserTab, title: Str) { change_setting(tab, "#title", _ => title) }

pub fn set_frequencies(tab: BrowserTab, list: Str) {
  change_setting(tab, "#frequency-list", _ => list)
}

pub fn add_frequencies(tab: BrowserTab, more: Str) {
  change_setting(tab, "#frequency-list", present => "{present} {more}")
}

pub const with_95 = "95%, worked out at each frequency"

pub fn choose_method(tab: BrowserTab, label: Str) {
  tab.click("Target and frequencies")
  tab.click(label)
  tab.click("Save")
}
