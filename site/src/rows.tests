// What the page says of the sources that it leaves out, and when it gives no shares.
import test_tabs { BrowserTab, css, open_tab }
import ./helpers {
  add_frequencies, dropout_sentences, not_counted, open_with, set_frequencies, spreadsheet,
}
import ./rules/budget { Draft }
import ./rules/samples { band, budget_of, doubt, pair, scatter, draft_of }
import ./rules/source { Frequency, Quantity, Reading, Readings, Source }

with test_tabs

test "a frequency at which no source applies has them all as not counted, and no totals" {
  tab = open_tab("/")
  names = tab.texts(css(".sources .name"))
  add_frequencies(tab, "25k")
  expect names.size == 9 and not_counted(tab)[12] == wording.listed(names)
  expect spreadsheet(tab).filter(row => row[0] == "25000").map(row => row.join("|"))
    == names.map(name => "25000|{name}||Not counted||||")
}

// Which of the frequencies from 1 Hz to 4 Hz are meant.
type Spots = [Bool; 4]

const one_to_five: List<Frequency> = [1, 2, 3, 4, 5]

fn frequencies_in(spots: Spots) -> List<Frequency> {
  one_to_five[..4].filter(it => spots[it.units / 100 - 1])
}

test "whatever the ranges, what's named as not counted is just what the total leaves out" (
  gaps: [Spots; 3],
  old_spots: Spots,
  new_spots: Spots,
) {
  set_time_limit(120s)

  // Every source counts at 5 Hz, which keeps the lists from being empty. The budget's order is
  // neither that of the ids nor that of the names, and no two sets of sizes have the same total.
  (before, after) = (frequencies_in(old_spots) + [5], frequencies_in(new_spots) + [5])
  ids: List<Int> = [2, 0, 1]
  sources = ids.map(id => {
    covered = one_to_five.filter(at => not frequencies_in(gaps[id]).has(at))
    Source { ..doubt(id, 0), bands: covered.map(at => band(at, at, Quantity(1 << id))) }
  })

  tab = open_with(Draft { ..draft_of(sources), frequencies: before })
  set_frequencies(tab, after.map(it => wording.plain(it)).join(" "))
  (warned, summary, table) = (dropout_sentences(tab), not_counted(tab), spreadsheet(tab))
  for i, at in after {
    hertz = wording.plain(at)
    missing = ids.filter(id => frequencies_in(gaps[id]).has(at))
    names = missing.map(id => "Source {id}")
    here = table.filter(row => row[0] == hertz)
    expect summary[i] == wording.listed(names)
    expect here.filter(row => row[3] == "Not counted").map(row => row[1]) == names

    squares = ids.filter(id => not missing.has(id)).sum(id => 1 << (2 * id))
    total = ((F64(squares).sqrt() * 1e4).ceil() / 1e4).to_fixed(4)
    expect here.filter(row => row[1].starts_with("Combined")).map(row => row[6]).join(" ")
      == if squares == 0 { "" } else { total }

    nearest = [before.last_where(it => it < at), before.first_where(it => it > at)]
    for id in ids {
      counted_beside = not frequencies_in(gaps[id]).any(it => nearest.has(it))
      expect warned.any(line => line.contains("Source {id}") and line.contains("{hertz} Hz"))
        == (not before.has(at) and counted_beside and missing.has(id))
    }
  }
}

// The shares in the table, and then those in each spreadsheet.
fn shares(tab: BrowserTab) -> List<Text> {
  cells = (spreadsheet(tab)[1..] + spreadsheet(tab, mark: :comma)[1..]).map(row => row[7])
  tab.texts(css(".percent")) + cells.filter(it => it != "")
}

test "readings that cancel have no shares, and keep their figure" {
  readings = List<Reading>.filled_by(24, i => if i % 2 == 0 { 23.0 } else { 23.1 })
  sources: List<Source> = [
    Source { ..scatter(1, readings), name: "Reference", unit: "K", sensitivity: 0.01 },
    Source { ..scatter(2, readings), name: "Test", unit: "K", sensitivity: -0.01 },
  ]
  tab = open_with(draft_of(sources, [pair(1, 2, 1)]))
  expect tab.texts(css(".expanded dd")) == ["±0.000001 dB"] and shares(tab) == []
  tab.click("Report")
  expect tab.count(css(".sheet tbody tr")) == 3 and shares(tab) == []
}

test "a lone source has a share if its figure is above ±0.000001 dB" {
  expect shares(open_with(draft_of([doubt(1, 0.000002, :normal_k2)])))
    == ["100.0%", "100.0%", "100,0%"]
  expect shares(open_with(draft_of([doubt(1, 0.000001, :normal_k2)]))) == []
}

test "whatever cancels, every row has a share exactly when the figure is above ±0.000001 dB" (
  readings: Readings,
) {
  rest = Quantity.units(each(0..4))
  sources: List<Source> = [scatter(1, readings), scatter(2, readings), doubt(3, rest, :normal_k2)]
  combination = combine.combine(budget_of(sources, [pair(1, 2, -1)]), 1_000)
  expect rows_of(combination).count(row => row.share is not none)
    == if combination.reported() > 0.000001 { 4 } else { 0 }
}
