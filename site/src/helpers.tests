// Steps that the page tests share.
import csv
import json
import test_tabs { BrowserTab, css, open_blank_tab }
import ./rules/budget { Sheet }
import ./wording { Mark }

// Opens the page as someone would who had saved this budget.
pub fn open_with(sheet: Sheet) -> BrowserTab {
  tab = open_blank_tab()
  tab.visit("/")
  tab.store(:local, "budget", json.encode(sheet))
  tab.reload()
  tab
}

pub fn choose(tab: BrowserTab, tick: Str) { tab.click(css(".tick", text: tick)) }

pub fn figures(tab: BrowserTab) -> List<Text> { tab.texts(css(".figure")) }

pub fn style(tab: BrowserTab, selector: Str) -> Text {
  tab.attribute(css(selector), "style") else ""
}

pub fn try_source(tab: BrowserTab, name: Str) { tab.click(css(".who", text: name)) }

pub fn budget_rows(tab: BrowserTab) -> List<Text> { tab.texts(css(".budget tbody tr")) }

// The sentences of the warning about added frequencies.
pub fn dropout_sentences(tab: BrowserTab) -> List<Text> { tab.texts(css(".dropouts li")) }

// The summary's last column.
pub fn not_counted(tab: BrowserTab) -> List<Text> {
  tab.click("Report")
  expect tab.texts(css(".overview thead th")).last() == "Not counted"
  tab.texts(css(".overview tbody td:last-child"))
}

pub fn complaint(tab: BrowserTab) -> Text { tab.texts(css("dialog [role=alert]")).join(" ") }

pub fn last_download(tab: BrowserTab) -> Text {
  tab.downloads().last()?.text() else panic("nothing was downloaded")
}

pub fn downloaded(tab: BrowserTab, item: Str) -> Text {
  tab.click("Download")
  tab.click(item)
  last_download(tab)
}

// Downloads the usual spreadsheet, or with `:comma` the Danish one, and returns its rows of cells.
pub fn spreadsheet(tab: BrowserTab, mark: Mark = :point) -> List<List<Text>> {
  match mark {
    :point => csv.rows(downloaded(tab, "The tables, for a spreadsheet"), ',')
    :comma => csv.rows(downloaded(tab, "The tables, for a Danish spreadsheet"), ';')
  }
}

pub fn open_text(tab: BrowserTab, text: Str) {
  tab.add_file("budget.json", "application/json", text.bytes)
  tab.type(css("input[type=file]"), "budget.json")
}

// Saves `list` in place of the budget's frequencies, or after them with `keeps_present`.
pub fn set_frequencies(tab: BrowserTab, list: Str, keeps_present: Bool = false) {
  tab.click("Target and frequencies")
  field = css("#frequency-list")
  tab.type(field, if keeps_present { "{tab.value(field)} {list}" } else { list })
  tab.click("Save")
}

pub fn add_frequencies(tab: BrowserTab, more: Str) {
  set_frequencies(tab, more, keeps_present: true)
}

pub const with_95 = "95%, worked out at each frequency"

pub fn choose_method(tab: BrowserTab, label: Str) {
  tab.click("Target and frequencies")
  tab.click(label)
  tab.click("Save")
}
