// What becomes of a saved budget that can't be read. The other warning is tested in rows.tests.
import test_tabs { BrowserTab, css, open_tab }
import ../helpers { last_download }

with test_tabs

fn says_example(tab: BrowserTab) -> Bool {
  tab.is_visible("The budget saved in this browser couldn't be read, so this is the example.")
}

fn open_damaged(text: Str) -> BrowserTab {
  tab = open_tab("/")
  tab.store(:local, "budget", text)
  tab.reload()
  tab
}

test "choosing the example ends the warning that this is the example" {
  tab = open_damaged("broken")
  expect says_example(tab)
  tab.click("New")
  tab.click("The example")
  expect not says_example(tab)
  tab.reload()
  expect not says_example(tab)
}

test "an unreadable budget can be downloaded after a change and a reload, until it's discarded" {
  tab = open_damaged("broken")
  for step in ["New", "The example", "Remove Temperature"] { tab.click(step) }
  tab.reload()
  tab.click("Download it")
  expect last_download(tab) == "broken"
  tab.click("Discard it")
  tab.click("Discard")
  tab.reload()
  expect tab.count(css(".unread")) == 0 and tab.count(css(".strip")) == 8
}
