# Microphone Uncertainty Budget

This web page adds up the doubts in a microphone calibration, frequency by frequency, and shows which
one is worth reducing. It follows the GUM (JCGM 100), runs in the browser, and sends nothing anywhere.
It's written in Stet, whose pages are experimental, and has only been tried in Chromium.

To start it, run this in the project's folder, and open http://127.0.0.1:8080. It needs Stet, and
Node 22.15 or later.

    stet run --watch

## A first budget

The page opens on an example, whose figures are made up. These steps make a budget of your own, with
two sources of doubt. Leave any field that they don't name as it is.

1. Choose **New**, and then **An empty budget**.
2. Choose **Target and frequencies**. Type `0.07` as the target, replace the frequencies with `1k`,
   and save.
3. Choose **Add a source**. Name it `Reference`, choose the distribution "Normal, k = 2", type `0.08`
   as its size, and save.
4. Add another source, and name it `Temperature`. Give it the unit `K`, the sensitivity `0.015`, the
   distribution "Normal, k = 1" and the size `2`, and save.
5. Read the figure. The table converts the two sources to standard deviations of 0.0400 dB and
   0.0300 dB, which combine by their squares to 0.0500 dB. The figure to report is twice that,
   **±0.10 dB**, so the chart says "Over the target of 0.07 dB at 1 kHz".
6. Read the advice, under **What's worth reducing**. It says "Cutting Reference by 55% reaches the
   target", while improving Temperature gives "0.080 dB at best". Choose Reference in that list, and
   the slider says to aim for "±0.036 dB instead of ±0.08 dB". The slider only tries a cut, and never
   changes the budget.
7. Suppose that you've had the reference calibrated that well. Choose the pencil beside Reference,
   under **Sources of doubt**, change its size to `0.036`, and save. The figure is now ±0.070 dB.
8. Choose **Report**. It has a summary with this row, and then a table for each frequency. **Print**
   puts it on paper.

   | Frequency | Largest source | Combined (dB) | Expanded (dB) | Target | Not counted |
   |-|-|-|-|-|-|
   | 1 kHz | Temperature | 0.0350 | ±0.070 | Within | |

A real budget usually needs a little more:

- A source can have several ranges of frequencies, each with either a size and a distribution, or
  repeated readings. **Add a range** starts the new one at the text of the form's last To.
- **Edit correlations** is for sources that move together. The correlations are saved as a set.
- The chart has a bar for each frequency, and choosing one shows its table and its advice.
- **Download** gives a file to open later, or a spreadsheet.

## The rules

Each part below gives its rules, and then says which are proved and which are only tested. Every
uncertainty is worked out in whole numbers of any size, and floats are only used for shares, rankings
and drawings. The code is proved against the formulas in [gum.stet](site/src/rules/gum.stet), so those
are the ones to compare with the standard. Tests check them on worked examples, including one of the
GUM's own.

**The proofs cover the working out, and not what comes before or after it.** For every rule, reading
what you type or open is only tested. So is putting the right figure, name or words in the chart, the
tables, the advice, the warnings, the report and the spreadsheets.

### The figure

- Results are in decibels, and a budget has one target.
- Each source counts once, and only within its stated ranges. Nothing can tell that two differently
  named sources are the same doubt.
- Repeated readings give the standard deviation of their mean, s/√n.
- A pair of sources that isn't listed is independent. A correlation is the same at every frequency,
  and is between the sources themselves, so the signs of their sensitivities matter.
- The figure is k times the combined uncertainty, and is always rounded upward to two significant
  digits. Each term of the sum is rounded upward too, by less than 10⁻⁴² dB². On rare occasions that
  turns a total of exactly 0.10 dB into 0.11.
- The target is compared with the rounded figure, so 0.121 dB misses a target of 0.125 dB.
- A frequency at which no source applies has no figure, and isn't called within the target.
- Where the figure is ±0.000001 dB or less, the tables and the spreadsheets give no shares. So small a
  total may be nothing but the rounding of sources that cancel.

It's **proved** that at any frequency a source has one line if one of its ranges includes that
frequency, and otherwise none, and that the total is the GUM's sum over those lines and the
correlations between them. It's proved that sizes and readings are converted exactly, that each term
and each four-decimal standard deviation is rounded upward, and that the figure is the lowest with two
significant digits that covers k times the root of the sum. It's also proved that a figure of
±0.000001 dB or less has no shares. That a higher one has them is **only tested**.

### Ranges

A range includes both of its ends, and one of a source's ranges may start where another ends, as in
20–100 Hz and 100–5000 Hz. They may be entered in any order. The page never alters their ends, and
never closes a gap.

Ranges that run further into each other are refused, and so is a range of just one frequency that
touches another. The refusal names the source, and the lowest frequency at which such a stretch
begins.

These rules apply at the frequency where two ranges meet:

- The source counts once, with the range that has the larger standard deviation. If those are equal,
  it's the one with fewer degrees of freedom, and then the one that starts there. That's so with
  either choice of k, and the frequency's table says which it was.
- The bars, the chart's heading and the advice go by the counted range alone. To count the other,
  start the second range a little later or end the first a little sooner.
- The other range could still give a higher figure, if the source partly cancels another, or through
  k with 95%. A note under the table then gives that figure too. The page tries one source at a time,
  since 60 sources would have 2⁶⁰ combinations. So a higher figure that takes two sources' other
  ranges together isn't found.
- The summary and both spreadsheets give the highest such figure, "with another range". If that's over
  the target and the reported figure isn't, the summary says Check instead of Within, and a line under
  the chart's heading names the frequency, wherever the slider is.

It's **proved** that the larger standard deviation counts, in whatever order the ranges were entered,
and that the lowest frequency of an overlap is found. It's also proved that a frequency is within the
target exactly when its reported figure and every higher one in its table's notes are, and that the
figure "with another range" is the highest of those notes. Working out the notes' figures is **only
tested**.

### Sources that aren't counted

The tables, the summary and both spreadsheets name the sources that aren't counted at each frequency.

If saving adds a frequency, a warning names each source that misses it but counted at the nearest
earlier frequency on each side, or on the only side that has one. The earlier frequencies are those
from before the save, even if it removed them. The warning stays until it's dismissed, the budget
changes or the page is reloaded. New, Open, Undo and Redo don't raise it.

It's **proved** that the sources listed as left out at a frequency are exactly those that aren't in
its total. It's also proved that the warning lists exactly the sources that its rule gives, each with
the frequencies that it misses. When the warning comes and goes is **only tested**.

### A fixed k, or 95%

**Target and frequencies** offers a fixed coverage factor k, or "95%, worked out at each frequency"
(GUM, Annex G). The choice is saved, downloaded and undone with the budget. New budgets and the
example have a fixed k of 2, and a saved budget that doesn't state the choice has its own fixed k.

With a fixed k, degrees of freedom change no figure. Where there are under 10 effective ones, the
workbench gives them and suggests 95%. It does neither if that choice would be refused, since the
formula then doesn't hold.

These rules apply with 95%:

- A range of n readings has n − 1 degrees of freedom. A stated size has those that you give it, from
  1 to 1000, or else unlimited ones.
- A frequency's effective degrees are u⁴ / Σ(uᵢ⁴/νᵢ), rounded down, and are unlimited if that sum is
  zero. So that exactly 8 degrees aren't taken for 7, each uᵢ⁴/νᵢ is rounded down by less than
  10⁻⁸⁴ dB⁴, while u² is rounded up.
- k is Student's t for 95.45% at those degrees, rounded upward to two decimals. For unlimited degrees
  it's 2, though Student's t is then 2.000002.
- The tables, the summary and both spreadsheets give the degrees, and each frequency's k. Degrees are
  written as ∞ if they're unlimited, and as >1000 if there are more than that.
- A source that has limited degrees in any range may have no correlation other than 0. A change or a
  file that would break this is refused, and the pair is named.
- The field for a fixed k is hidden, and whatever had been typed there isn't saved. The budget keeps
  its earlier fixed k to go back to.

It's **proved** that a fixed k is used as it is. With 95%, it's proved that k is the one in
[Student's table](site/src/rules/student.stet) for the effective degrees, or 2 if they're unlimited,
so the figure is never below the combined uncertainty times that k. The table itself is **only
tested**, against the distribution, for every number of degrees up to 1000 and a few beyond.

### The advice

All of the advice is about the chosen frequency. Following it changes a whole range, and may raise
the figure at another frequency.

- The ranking has every source that applies, each with the least whole-percent cut that reaches the
  target. If no percent does, it has the best cut, and the page says that improving that source alone
  can't reach the target if that misses too. A source that partly cancels another may be best cut only
  part of the way, and the page says so.
- With a fixed k, the best cut may be between two whole percents. The slider moves by whole ones, so
  if only such a size reaches the target, the page gives that size in words.
- With 95%, only whole percents are considered. The best has the lowest result before rounding, and
  the smaller cut wins a tie. Something else may still reach the target: a size between two percents
  or, where two ranges meet, improving just one of them.
- With 95%, every cut has its own k, and so does what you're told to aim for. A size keeps its
  degrees, and readings have those of the number that the advice gives. So a cut may raise k, and the
  figure with it.
- With 95%, a cut in readings has to come from taking more of them, since the same number with less
  scatter can give a higher figure, and miss the target. So a verdict that cuts readings by 1% to 99%
  also says how many that takes, in the slider's words. Where two ranges meet, that's when the
  readings are the range that counts.
- A size to aim for is rounded down to six decimals, and a number of readings is rounded up. If the
  source partly cancels another, or k rises, that may give a higher figure than the cut does, and the
  advice then gives that figure too. It may ask for more readings than the 1000 that the form takes.
- A cut is of the source, and not of one range. So where two ranges meet, and the other would count
  once the first had been improved, the advice says what to aim for in both. The other's aim is just
  enough to keep it from changing the figure.
- A trial cut never reaches the saved budget, the report or a download.

These things are **proved**:

- A cut shows the figure that entering the smaller size would give, with any correlations and either
  choice of k, and for readings too. With 95%, what's entered has to have the degrees given above.
  Where two ranges meet, it has to be the range that then counts.
- The ranking has every source that applies, with its least cut or else its best, and the target is
  called out of reach exactly when the best misses it.
- With a fixed k, no whole percent and no smaller size that can be entered beats the best cut by more
  than 10⁻³⁹ dB². For readings, that covers every millionth of their scatter. With 95%, no whole
  percent beats it, and the smaller cut wins a tie.
- A size to aim for is the cut size rounded down, and a number of readings is the least that makes the
  cut. Entering that size, or that many readings with the same scatter, gives the figure that the page
  works out for it. That covers up to 1000 readings. If the advice has an aim for each of two ranges,
  both have to be met.

The compiler checks the rule on trial cuts, by the limits in [package.stet](package.stet). Only the
chart and the panel with the slider can see the cut, and they may not use the functions that change,
save or download a budget.

These are **only tested**: the ranking's order, that a verdict says how many readings it takes, that
the page shows an aim's figure when it's above the cut's, and that the form takes every size that the
advice gives.

### What's refused

Every budget goes through one check, whether it's typed, opened from a file or found in storage. It
passes if it keeps these rules:

- It has at most 60 sources, and from 1 to 60 frequencies, in rising order.
- No two sources have the same name, even if their capitals differ.
- No two ranges of a source do more than meet.
- Each correlation is between two of the budget's sources, and is listed once.
- With 95%, no source with limited degrees is correlated.
- The correlations are mathematically possible.

It's **proved** that a budget passes exactly when it keeps those rules, and that a set of correlations
is found impossible exactly when its matrix isn't positive semidefinite, with no tolerance. Tidying a
name's spaces and invisible characters beforehand is **only tested**, and so is the nearest possible
correlation that the form offers.

### Typing numbers

- Sizes and sensitivities have up to six decimals, and correlations and frequencies up to two. More
  decimals are refused, and never rounded.
- In a size or a reading, a point or a comma between digits is always a decimal mark, so `101.325` and
  `101,325` are both a little over 101.
- A plain space always separates readings, so `101 325` is two of them.
- A frequency may have a decimal comma too, and may be written as `12.5k`.
- Degrees of freedom are typed as digits alone, so `1.000` is refused.

All of these are **only tested**.

### The chart and the spreadsheets

- The page opens at the frequency whose expanded uncertainty is largest.
- If the bars don't all fit, a button at each end counts those that are out of view, and scrolls to
  them. The chosen bar is brought into view when the page opens, and when the frequencies or the
  window's width change.
- Both spreadsheets have the same figures. The Danish one has semicolons between its cells and decimal
  commas in its numbers, and leaves names and units as they were typed.
- In both, a name or a unit that could run as a formula, such as `=A1`, gets a `'`.

All of these are **only tested**. The two spreadsheets are compared cell by cell on generated budgets,
and neither has been opened in Excel.

### Your saved work

- The browser keeps one budget. What's in a form isn't kept until it's saved, and a refused change
  leaves the budget as it was. A browser that's killed may lose the latest changes, even ones that it
  had saved, so download a budget that matters.
- The last 200 changes can be undone, until the page is reloaded or another tab changes the budget.
- A form doesn't undo another tab's change, unless you choose Save anyway. Two saves within a few
  milliseconds can still lose one, since a browser has no lock for it.
- If a save fails, as it does when storage is full or blocked, a warning stays at the top of the
  window until the budget that's shown is the one that a reload would show. It can't be dismissed, and
  isn't printed. Each later change tries again. If another tab saves meanwhile, its budget is the one
  that's kept, and this tab goes on warning until it's reloaded.
- If the saved budget can't be read, the page shows the example, and says so until a budget is
  changed, opened or chosen. It keeps each text that it couldn't read, and offers it as a download,
  until you discard it.

It's **proved** that a refused change leaves the budget as it was, and that only an accepted change
adds a step to undo. It's proved that the page only saves a budget for an accepted change, an Undo or
a Redo, and otherwise erases nothing unless you've agreed. It's also proved that the function that
erases an unreadable text erases nothing else. The proofs about what's saved and erased rest on Stet's
model of a page, which is experimental.

The rule on another tab's change is **checked on every save**, against the budget as it was when the
form opened. That each form asks for the check is **only tested**, and so are these:

- An accepted change is saved, and Undo restores the right budget.
- A change that couldn't be saved is never shown without a warning. A test compares the screen with
  storage after generated changes, Undo, Redo, reloads and another tab's saves.
- An unreadable budget is kept until it's discarded, including with two tabs, several such budgets and
  full storage.

### What could still stop a calculation

The proofs say that an answer is right, and not that there always is one. In particular, these aren't
proved: one division in the matrix check leaves no remainder, a total isn't negative or too large to
report, there's at least one effective degree with 95%, and what's left after removing a source
passes the check. Each is tested, and is checked on every call, which gives no answer if it fails.

## Known problems

- Frequencies have two decimals at most, so `251.189` is refused. A slip in their list may be read as
  other frequencies: `12 500` gives 12 Hz and 500 Hz, `20,25` gives 20.25 Hz, and `500,1k` gives
  500.1 kHz. The chart shows what was read.
- A misspelled optional field in a file is ignored, such as `degree` for `degrees`.
- A very long title stops a download without a word. 250 letters do, and so do 130 of ø.
- Hundreds of correlations make the page slow.
- With 95%, the heading "Std. dev. (dB)" may be cut off.
- With forced colors, as in high-contrast mode, most of the chart's bars vanish.

## Working on the code

    stet test       # runs the tests, a few of them in Chromium. --scripts checks printing too
    stet prove      # proves the claims
    stet release    # writes the site to site/dist

The code is in [site/src](site/src), and a file's tests are beside it.

- [rules](site/src/rules) has the working out, with no state or views. `budget` has the check, and
  `combine` a frequency's total. For the advice, `cut` gives the figure after a cut, `lever` estimates
  that quickly, `improve` searches for the cut to suggest, and `aim` turns it into a size or a number
  of readings. A file whose name ends in `_proof` never runs.
- `state` holds the budget and its history. `selection`, `trial`, `dropout_warning`,
  `unsaved_warning` and `rescue` hold the rest of what the page remembers.
- [forms](site/src/forms) reads what's typed, and [views](site/src/views) draws the page.

The code says `Band` for a range and `worked_out` for 95%, because saved and downloaded budgets have
those words. A `Draft` is a budget that may not have passed the check.

The page uses the starter's look, extra/data_table, extra/undo, icons, uploads' file button, and the
dialog, menus, shortcuts, tabs, toasts and tooltips widgets. It leaves these of Stet's parts:

- It doesn't use extra/data_table's `grid`, since a source has several ranges that have to be checked
  together, and so is edited in a dialog and not a cell at a time.
- It doesn't use widgets/combobox, since a plain select is enough to choose among a budget's sources.

There's no part for charts, so those are drawn here.
