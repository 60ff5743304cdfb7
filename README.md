# Microphone Uncertainty Budget

A web page that adds up the doubts in a microphone calibration, frequency by frequency, and shows
which one is worth reducing. It follows the GUM (JCGM 100), runs in the browser, and sends nothing
anywhere. It's written in Stet, whose pages are experimental, and has only been tried in Chromium.

    stet run --watch    # serves it at http://127.0.0.1:8080, and needs Node 22.15 or later
    stet test           # runs the tests, a few of them in Chromium. --scripts checks printing too
    stet prove          # proves the claims
    stet release        # writes the site to site/dist

## Using it

It opens on an example, whose figures are made up. **New** starts an empty budget.

1. **Add a source.** Give its sensitivity, and for each range of frequencies either a size and a
   distribution, or repeated readings. A comma is a decimal mark, and `12.5k` is a frequency.
2. **Edit correlations** for sources that move together. They're saved as a set.
3. Choose a bar in the chart to see that frequency's table. Beside it, **What's worth reducing**
   ranks the sources, and its slider tries a cut without changing the budget. If the bars don't all
   fit, a button at each end counts those that are out of view, and scrolls to them. The chosen bar is
   brought into view when the page opens, and when the frequencies or the window's width change.
4. **Report** prints a summary and a table for each frequency. **Download** gives a file to open
   later, or a spreadsheet. The Danish one has semicolons between its cells and decimal commas in
   its numbers, and leaves names and units as they were typed.

The summary and both spreadsheets name the sources that aren't counted at each frequency. If saving
adds a frequency, a warning names each source that misses it but counted at the nearest earlier
frequency on each side, or on the only side that has one. The earlier frequencies are those from
before the save, even if it removed them. The warning stays until it's dismissed, the budget changes
or the page is reloaded. New, Open, Undo and Redo don't raise it.

The browser keeps one budget. The last 200 changes can be undone, until the page is reloaded or
another tab changes the budget. What's in a form isn't kept until it's saved. A browser that's killed
may lose the latest changes, even ones that it had saved, so download a budget that matters.

If a save fails, as it does when storage is full or blocked, a warning stays at the top of the window
until the budget that's shown is the one that a reload would show. It can't be dismissed, and isn't
printed. Each later change tries again. If another tab saves meanwhile, its budget is the one that's
kept, and this tab goes on warning until it's reloaded.

If the saved budget can't be read, the page shows the example, and says so until a budget is changed,
opened or chosen. It offers each text that it couldn't read as a download, until that's discarded.

## Ranges

A range includes both of its ends, and one of a source's ranges may start where another ends, as in
20–100 Hz and 100–5000 Hz. They may be entered in any order. The page never alters their ends, and
never closes a gap. **Add a range** starts the new one at the text of the form's last To.

Ranges that run further into each other are refused, and so is a range of just one frequency that
touches another. The refusal names the source, and the lowest frequency at which such a stretch
begins.

At the frequency where two ranges meet:

- The source counts once, with the range that has the larger standard deviation. If those are equal,
  it's the one with fewer degrees of freedom, and then the one that starts there. That's so with
  either choice of k, and the frequency's table says which it was.
- The other range could still give a higher figure, if the source partly cancels another, or through
  k with 95%. The table then gives that figure too. It tries one source at a time, since 60 sources
  would have 2⁶⁰ combinations. So a higher figure that takes two sources' other ranges together isn't
  found.
- The summary and both spreadsheets give the highest such figure, "with another range". If that's over
  the target and the reported figure isn't, the summary says Check instead of Within, and a line under
  the chart's heading names the frequency, wherever the slider is.
- The bars, the chart's heading and the advice go by the counted range alone. To count the other,
  start the second range a little later or end the first a little sooner.
- A cut is of the source, and not of one range. So if the other range would count once the first had
  been improved, the advice says what to aim for in both. The other's aim is just enough to keep it
  from changing the figure.

## The coverage factor

**Target and frequencies** offers a fixed k, or "95%, worked out at each frequency" (GUM, Annex G).
The choice is saved, downloaded and undone with the budget, which keeps its fixed k to go back to.
New budgets, the example and those from before there was a choice have a fixed k. With 95%:

- A range of n readings has n − 1 degrees of freedom. A stated size has those that you give it, from
  1 to 1000, or else unlimited ones.
- A frequency's effective degrees are u⁴ / Σ(uᵢ⁴/νᵢ), rounded down, and are unlimited if that sum is
  zero. They're written as ∞ if they're unlimited, and as >1000 if there are more than that.
- k is Student's t for 95.45% at those degrees, rounded upward to two decimals. It's 2 for unlimited
  degrees.
- A source that has limited degrees in any range may have no correlation other than 0. A change or a
  file that would break this is refused, and the pair is named.
- The tables, the summary and both spreadsheets give the degrees, and each frequency's k.
- In the advice, every cut has its own k, as does the figure for the size or the readings to aim for.
  A size keeps its degrees, and readings have those of the number that the advice gives. So a cut may
  raise k, and the figure with it.
- A verdict that cuts readings by 1% to 99% also says how many that takes, in the slider's words. Where
  two ranges meet, that's when the readings are the range that counts.

With a fixed k, degrees change no figure. Where there are under 10 effective ones, the workbench
gives them and suggests 95%, unless that choice would be refused.

## The rules, and how each is kept

The rules are in [site/src/rules](site/src/rules), which has no state or views. Every uncertainty is
worked out in whole numbers of any size. Floats are only used for shares, rankings and drawings. The
code is proved against the formulas in [gum.stet](site/src/rules/gum.stet), so those are the ones to
compare with the standard. Tests check them on worked examples, including one of the GUM's own.

**The proofs cover the working out, and not what comes before or after it.** For every rule below,
reading what you type or open is only tested. So is putting the right figure, name or words in the
chart, the tables, the advice, the warnings, the report and the spreadsheets.

### The figures

**Each source counts once, and only within its stated range.** It's proved that at any frequency a
source has one line if one of its ranges includes that frequency, and otherwise none. It's also
proved that the total is the GUM's sum over those lines and the correlations between them. Nothing
can tell that two differently named sources are the same doubt.

**Where two ranges meet, the larger standard deviation counts.** That's proved, in whatever order
they were entered. It needn't give the higher figure, though: see [Ranges](#ranges).

**The summary never says Within where the table gives a figure over the target.** It's proved that a
frequency is within the target exactly when its reported figure and every higher one in its table's
notes are, and that the figure "with another range" is the highest of those notes. Working out the
notes' figures is only tested.

**What isn't counted is named.** It's proved that the sources listed as left out at a frequency are
exactly those that aren't in its total. It's also proved that the warning lists exactly the sources
that miss an added frequency and counted at the nearest earlier ones, each with the frequencies for
which that's so. When the warning comes and goes is only tested.

**The reported uncertainty is always rounded upward.** It's proved that sizes and readings are
converted exactly, that each term of the sum is rounded upward, and that the figure is the lowest
with two significant digits that covers k times the root of that sum. The four-decimal standard
deviations are proved to be rounded upward too. A term gains less than 10⁻⁴² dB², but on rare
occasions that turns a total of exactly 0.10 dB into 0.11.

**With 95%, the figure is never below the combined uncertainty times Student's t, and a fixed k is
left alone.** It's proved that a fixed k is used as it is. With 95%, it's proved that k is the one in
[Student's table](site/src/rules/student.stet) for the effective degrees, or 2 if they're unlimited.
The table itself is only tested, against the distribution, for every number of degrees up to 1000 and
a few beyond. So that exactly 8 degrees aren't taken for 7, each uᵢ⁴/νᵢ is rounded down by less than
10⁻⁸⁴ dB⁴, while u² is rounded up.

**A figure of ±0.000001 dB or less has no shares.** That's proved. That a higher one has them is only
tested.

**Both spreadsheets have the same figures.** That's only tested, by comparing them cell by cell on
generated budgets. Neither has been opened in Excel.

### What's refused

Every budget goes through one check, whether it's typed, opened from a file or found in storage.

**A budget passes the check exactly when it keeps these rules.** That's proved.

- No two sources have the same name, even if their capitals differ. Tidying a name's spaces and
  invisible characters beforehand is only tested.
- No two ranges of a source do more than meet. If some do, the lowest frequency at which they overlap
  is found.
- There are at most 60 sources, and from 1 to 60 frequencies, in rising order.
- Each correlation is between two of the budget's sources, and is listed once.
- With 95%, no source with limited degrees is correlated.
- The correlations are possible.

**Impossible correlations are refused.** It's proved that a set is found impossible exactly when its
matrix isn't positive semidefinite, with no tolerance. The nearest possible value that's offered is
only tested.

### The advice

These proofs are about the chosen frequency. Following the advice changes a whole range, and may
raise the figure at another frequency.

**A cut shows the figure that entering the smaller size would give.** That's proved, with any
correlations and either choice of k, and for readings too. It has two conditions:

- With 95%, a size has to keep its degrees, and a cut in readings has to come from taking more of
  them. The same number of readings with less scatter can give a higher figure, and miss the target.
  That the verdict says how many it takes is only tested.
- Where two ranges meet, the smaller size has to be the one that then counts.

**The page says when improving one source alone can't reach the target.** It's proved that the
ranking has every source that applies, each with the least whole-percent cut that reaches the target.
If no percent does, it has the best cut, and the target is called out of reach exactly when that
misses it too. The ranking's order is only tested. What's proved of the best cut depends on k:

- With a fixed k, no whole percent and no smaller size that can be entered beats it by more than
  10⁻³⁹ dB². For readings, that covers every millionth of their scatter.
- With 95%, no whole percent beats it, and the smaller cut wins a tie. Something else may still reach
  the target: a size between two percents or, where two ranges meet, improving just one of them.

**Following the advice never gives a higher figure than it says.** It's proved that a size to aim for
is the cut size rounded down to six decimals, and that a number of readings is the least that makes
the cut. It's also proved that entering that size, or that many readings with the same scatter, gives
the figure that the page works out for it. That covers up to 1000 readings. Where two ranges meet and
the advice has an aim for each, both have to be met. That the page shows this figure when it's above
the cut's, and that the form takes every size that the advice gives, are only tested.

**A trial cut never reaches the saved budget, the report or a download.** The compiler checks this,
by the limits in [package.stet](package.stet). Only the chart and the panel with the slider can see
the cut, and they may not use the functions that change, save or download a budget.

### Your saved work

The proofs about what the page saves and erases rest on Stet's model of a page, which is
experimental.

**A refused change leaves the budget as it was.** That's proved. So is that the page only saves a
budget for an accepted change, an Undo or a Redo, and otherwise erases nothing unless you've agreed.
It's also proved that only an accepted change adds a step to undo. That an accepted change is saved,
and that Undo restores the right budget, are only tested.

**A change that couldn't be saved is never shown without a warning.** That's only tested, by comparing
the screen with storage after generated changes, Undo, Redo, reloads and another tab's saves.

**An unreadable budget is kept until you discard it.** That's only tested, including with two tabs,
several such budgets and full storage. It's proved that the function that erases one erases nothing
else.

**A form doesn't undo another tab's change, unless you choose Save anyway.** That's checked on every
save, against the budget as it was when the form opened. That each form asks for the check is only
tested. Two saves within a few milliseconds can still lose one, since a browser has no lock for it.

### What could still stop a calculation

The proofs say that an answer is right, and not that there always is one. In particular, these aren't
proved: one division in the matrix check leaves no remainder, a total isn't negative or too large to
report, there's at least one effective degree with 95%, and what's left after removing a source
passes the check. Each is tested, and is checked on every call, which gives no answer if it fails.

## What was decided where the brief is silent

- Results are in decibels. A budget has one target, and its fixed k starts at 2.
- Repeated readings give the standard deviation of their mean, s/√n.
- A pair that isn't listed is independent. A correlation is the same at every frequency, and is
  between the sources themselves, so the signs of their sensitivities matter.
- The target is compared with the rounded figure, so 0.121 dB misses a target of 0.125 dB.
- A source that partly cancels another may be best cut only part of the way, and the page says so.
  The slider moves by whole percents, so if only a size between two of them reaches the target, the
  page gives that size in words, as long as k is fixed.
- A size to aim for is rounded down to six decimals, and a number of readings is rounded up. If the
  source partly cancels another, or k rises, that may give a higher figure than the cut does. The
  advice then gives that figure too. Like the rest of the panel, it's for the chosen frequency.
- With 95%, the page opens at the frequency whose expanded uncertainty is largest, and the field for
  a fixed k is hidden. Whatever had been typed there isn't saved.
- Where 95% would be refused, the workbench gives no effective degrees, since the formula doesn't
  hold.
- For unlimited degrees k is 2, though Student's t for exactly 95.45% is then 2.000002.
- A frequency at which no source applies has no figure, and isn't called within the target.

## Limits

- A budget has up to 60 sources and 60 frequencies. Sizes and sensitivities have up to six decimals,
  and correlations two. More decimals are refused, and never rounded.
- Where the figure is ±0.000001 dB or less, the tables and the spreadsheets give no shares. So small a
  total may be nothing but the rounding of sources that cancel.
- In a size or a reading, a point or a comma between digits is always a decimal mark, so `101.325`
  and `101,325` are both a little over 101.
- Degrees of freedom are typed as digits alone, so `1.000` is refused.
- A plain space always separates readings, so `101 325` is two of them.
- In both spreadsheets, a name or a unit that could run as a formula, such as `=A1`, gets a `'`.
- Advice may ask for more than 1000 readings, though the form takes at most 1000 for a range.
- With 95%, the advice only considers cuts of a whole percent. One between two of them may do better.
  The best has the lowest result before rounding, and the smaller cut wins a tie.

## Stet's parts

The page uses the starter's look, extra/data_table, extra/undo, icons, uploads' file button, and the
dialog, menus, shortcuts, tabs, toasts and tooltips widgets. It leaves these:

- extra/data_table's `grid`, since a source has several ranges that have to be checked together, and
  so is edited in a dialog and not a cell at a time.
- widgets/combobox, since a plain select is enough to choose among a budget's sources.

There's no part for charts, so those are drawn here.
