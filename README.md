# Microphone Uncertainty Budget

A web page that adds up the doubts in a microphone calibration, frequency by frequency, and shows
which one is worth reducing. It follows the GUM (JCGM 100), runs in the browser, and sends nothing
anywhere. It's written in Stet, whose pages are experimental, and has only been tried in Chromium.

    stet run --watch    # serves it at http://127.0.0.1:8080, and needs Node 22.15 or later
    stet test           # runs the tests, a few of them in Chromium
    stet prove          # proves the claims
    stet release        # writes the site to site/dist

## Using it

It opens on an example, whose figures are made up. **New** starts an empty budget.

1. **Add a source.** Give its sensitivity, and for each range of frequencies either a size and a
   distribution, or repeated readings. A comma is a decimal mark, and `12.5k` is a frequency.
2. **Edit correlations** for sources that move together. They're saved as a set.
3. Choose a bar in the chart to see that frequency's table. Beside it, **What's worth reducing**
   ranks the sources, and its slider tries a cut without changing the budget.
4. **Report** prints a summary and a table for each frequency. **Download** gives a spreadsheet, or
   a file to open later.

The browser keeps one budget. Any change can be undone until the page is reloaded, or another tab
changes the budget.

## The rules, and how each is kept

The rules are in [site/src/rules](site/src/rules), which has no state or views. Every uncertainty is
worked out in whole numbers of any size. Floats are only used for shares, rankings and drawings.

**Each source counts once, and only within its stated range.** It's proved that at any frequency a
source has one line if one of its ranges includes that frequency, and otherwise none, and that the
total is the sum of those lines and of the correlations between them. It's also proved that a budget
which passes the check has no name twice, even in another case, and no source with overlapping
ranges. Nothing can tell that two differently named sources are the same doubt.

**The reported uncertainty is always rounded upward.** It's proved that every square and every
correlation's term is rounded upward, by less than 10⁻⁴² dB², and that the reported figure is the
lowest with two significant digits that covers k times the root of their sum. The four-decimal
standard deviations in the tables are proved to be rounded upward too. Converting a stated size is
proved, given the table of divisors. Those divisors, the scatter of repeated readings, and the
writing of a figure as text are only tested.

**Impossible correlations are refused.** It's proved that a set is found impossible exactly when its
matrix isn't positive semidefinite, with no tolerance, and that no budget with such a set passes the
check. What's typed, opened from a file or found in storage all goes through that check. Looking up
a pair's coefficient for the matrix, the names in the refusal and the nearest possible value that's
offered are only tested.

**The page says when improving one source alone can't reach the target.** It's proved that it
decides so exactly when no whole-percent cut from 0 to 100 would bring the reported figure within
the target, and otherwise finds the least cut that does. That a cut gives the same figure as entering
the smaller size is only tested.

A proof covers calls that return, so it doesn't rule out a panic. In particular, one division in the
matrix check is checked on every call to leave no remainder, and the total is checked not to be
negative. The forms, the wording, the drawings, saving, files and undo are only tested, mostly by
page tests that read the figures back.

## What was decided where the brief is silent

- Results are in decibels. A budget has one target, and one coverage factor, which starts at 2. The
  page doesn't work out degrees of freedom, so raise k yourself if a few readings dominate.
- A range includes both of its ends, so 20–1000 Hz and 1000–5000 Hz overlap.
- Repeated readings give the standard deviation of their mean, s/√n.
- A pair that isn't listed is independent. A correlation is the same at every frequency, and is
  between the sources themselves, so the signs of their sensitivities matter.
- The target is compared with the rounded figure, so 0.121 dB misses a target of 0.125 dB.
- A source that partly cancels another may be best cut only part of the way, and the page says so.
- A frequency at which no source applies has no figure, and isn't called within the target.
- A budget has up to 60 sources and 60 frequencies. Sizes and sensitivities have up to six decimals,
  and correlations two. More decimals are refused, and never rounded.

## Stet's parts

The page uses the starter's look, extra/data_table, extra/undo, icons, uploads' file button, and the
dialog, menus, shortcuts, tabs, toasts and tooltips widgets. It leaves these:

- extra/data_table's `grid`, since a source has several ranges that have to be checked together, and
  so is edited in a dialog and not a cell at a time.
- widgets/combobox, since a plain select is enough to choose among a budget's sources.

There's no part for charts, so those are drawn here.
