// Steps that the page tests share.
import json
import test_tabs { BrowserTab, css, open_blank_tab }
import ./rules/budget { Sheet }

// Opens the page as someone would who had saved this budget.
pub fn open_with(sheet: Sheet) -> BrowserTab {
  tab = open_blank_tab()
  tab.visit("/")
  tab.store(:local, "budget", json.encode(sheet))
  tab.reload()
  tab
}

pub fn choose(tab: BrowserTab, tick: Str) { tab.click(css(".tick", text: tick)) }

pub fn figures(tab: BrowserTab) -> List<Text> { tab.texts(css(".figure")) }

pub fn style(tab: BrowserTab, selector: Str) -> Text {
  tab.attribute(css(selector), "style") else ""
}

pub fn try_source(tab: BrowserTab, name: Str) { tab.click(css(".who", text: name)) }

pub fn budget_rows(tab: BrowserTab) -> List<Text> { tab.texts(css(".budget tbody tr")) }

pub fn complaint(tab: BrowserTab) -> Text { tab.texts(css("dialog [role=alert]")).join(" ") }

pub fn last_download(tab: BrowserTab) -> Text {
  tab.downloads().last()?.text() else panic("nothing was downloaded")
}

pub fn downloaded(tab: BrowserTab, item: Str) -> Text {
  tab.click("Download")
  tab.click(item)
  last_download(tab)
}

pub fn open_text(tab: BrowserTab, text: Str) {
  tab.add_file("budget.json", "application/json", text.bytes)
  tab.type(css("input[type=file]"), "budget.json")
}

pub const with_95 = "95%, worked out at each frequency"

pub fn choose_method(tab: BrowserTab, label: Str) {
  tab.click("Target and frequencies")
  tab.click(label)
  tab.click("Save")
}
