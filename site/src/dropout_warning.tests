import test_tabs { css, open_tab, wait }
import ./helpers {
  add_frequencies, dropout_sentences, figures, not_counted, open_with, set_frequencies, spreadsheet,
}
import ./rules/budget { Draft }
import ./rules/samples { band, doubt, draft_of }
import ./rules/source { Source }

with test_tabs

fn reference_and_noise() -> Draft {
  reference = Source {
    ..doubt(1, 0),
    name: "Reference",
    bands: [band(31.5, 20_000, 0.08, :normal_k2)],
  }

  noise = Source { ..doubt(2, 0), name: "Noise", bands: [band(20, 40_000, 0.02)] }
  Draft { ..draft_of([reference, noise]), frequencies: [1_000, 20_000] }
}

test "a source that drops out at a new frequency is named in a warning, the summary and the spreadsheet" {
  tab = open_with(reference_and_noise())
  add_frequencies(tab, "25k")
  expect figures(tab) == ["0.090", "0.090", "0.040"]
  expect dropout_sentences(tab) == ["Reference isn't counted at 25 kHz."]
  expect not_counted(tab) == ["", "", "Reference"]
  expect spreadsheet(tab).filter(row => row[0] == "25000").map(row => row.join("|")) == [
    "25000|Noise|±0.02 dB|Normal, k = 1|1|1|0.0200|100.0%",
    "25000|Reference||Not counted||||",
    "25000|Combined standard uncertainty|||||0.0200|",
    "25000|Expanded uncertainty, k = 2|||||0.040|",
  ]
  expect dropout_sentences(tab).size == 1
  tab.click("Undo")
  expect dropout_sentences(tab) == []
}

test "the warning leaves out a source that didn't count on both sides before, and the summary has it" {
  tab = open_tab("/")
  add_frequencies(tab, "3000")
  expect figures(tab).size == 13 and tab.count(css(".dropouts")) == 0
  tab.click("Undo")
  add_frequencies(tab, "4999.5")
  expect dropout_sentences(tab) == ["Reference microphone isn't counted at 4.9995 kHz."]
  expect not_counted(tab)[8] == "Reference microphone, Leakage at the vent and Standing waves"
  expect tab.texts(css(".overview tbody tr"))[8].contains(" ±0.065 Within ")
}

test "a source that only counted next to a new frequency is named too" {
  common =
    "Reference microphone, Drift of the reference, Temperature, Static pressure, Voltage ratio"
  (added, warning): (Str, Text) = each(
    (
      "25k",
      "{common}, Microphone spacing, Standing waves and Repeated readings aren't counted at 25 kHz.",
    ),
    ("10", "{common}, Leakage at the vent and Repeated readings aren't counted at 10 Hz."),
    ("49.5", "Leakage at the vent isn't counted at 49.5 Hz."),
  )
  tab = open_tab("/")
  add_frequencies(tab, added)
  expect dropout_sentences(tab) == [warning]
}

test "the example can have third octaves without a warning" {
  tab = open_tab("/")
  for step in ["Target and frequencies", "Third octaves", "Save"] { tab.click(step) }
  expect figures(tab).size == 31 and dropout_sentences(tab) == []
}

test "the warning gives each source its own frequencies" {
  tab = open_with(reference_and_noise())
  add_frequencies(tab, "10 25 25k")
  expect dropout_sentences(tab)
    == ["Reference isn't counted at 10 Hz, 25 Hz and 25 kHz.", "Noise isn't counted at 10 Hz."]
  tab.click("Undo")
  add_frequencies(tab, "50k")
  expect dropout_sentences(tab) == ["Reference and Noise aren't counted at 50 kHz."]
}

type Ending = dismissed | changed | changed_elsewhere | replaced | reloaded

test "the warning stays until it's dismissed, the budget changes or the page is reloaded" {
  ending: Ending = each(:dismissed, :changed, :changed_elsewhere, :replaced, :reloaded)
  tab = open_with(reference_and_noise())
  add_frequencies(tab, "25k")

  // Neither time, a trial, a save that changes nothing nor one that's refused takes it away.
  wait(1h)
  tab.type("Cut, in percent", "50")
  add_frequencies(tab, "")
  tab.click("Edit Noise")
  tab.type("Name", "Reference")
  tab.click("Save")
  tab.click("Cancel")
  expect dropout_sentences(tab).size == 1

  match ending {
    :dismissed => tab.click("Dismiss")
    :changed => tab.click("Remove Noise")
    :changed_elsewhere => open_tab("/").click("Remove Noise")
    :replaced => for step in ["New", "The example", "Replace"] { tab.click(step) }
    :reloaded => tab.reload()
  }

  expect tab.count(css(".dropouts")) == 0
}

test "another budget's frequencies aren't taken for added ones" {
  tab = open_with(Draft { ..reference_and_noise(), frequencies: [20_000] })
  for step in ["New", "The example", "Replace"] { tab.click(step) }
  expect figures(tab).size == 12 and dropout_sentences(tab) == []
}

test "frequencies that a save removes still count as earlier ones, and Redo raises no warning" {
  tab = open_tab("/")
  before = figures(tab)
  set_frequencies(tab, "25k")
  expect tab.is_visible("Nothing to combine yet")
  expect dropout_sentences(tab) == [
    "Reference microphone, Drift of the reference, Temperature, Static pressure, Voltage ratio, Microphone spacing, Standing waves and Repeated readings aren't counted at 25 kHz.",
  ]
  tab.click("Undo")
  expect before.size == 12 and figures(tab) == before and dropout_sentences(tab) == []
  tab.click("Redo")
  expect tab.texts(css(".tick")) == ["25k"] and dropout_sentences(tab) == []
}
