# Reviews

## 2027-01-09, of commit 2568831

I found no wrong figure, no lost data and no panic. There's one small bug in the layout, and there
are some gaps for the owner to decide on.

### What I tried

All of it was on the built page, in Chromium.

- 1,184 generated budgets, against a separate model of the GUM's formulas and Student's t. They had
  ranges that meet, readings, correlations and both choices of k. The chart's figures, the least cuts
  and the slider's figures all agreed. In the model, none of 2,372 pieces of advice gave a higher
  figure than the page said.
- The ticket's certificate and its refusals, correlations at the edge of what's possible, the largest
  and smallest sizes, odd numbers and names, and files that were cut short, doubled or edited.
- Two tabs with forms open, a frozen tab, Back, a double Save, Undo and Redo (also with a form open),
  replacing a budget and getting it back, and full storage with and without an unreadable budget.
- Printing to PDF, with long names, with 95% and in dark mode, and the largest budgets.

I didn't try another browser, or open either spreadsheet in Excel.

### Bug

**With 95%, a column's heading is cut off.** This is only cosmetic. Open the example in a window
that's 1280 pixels wide, and choose 95% under Target and frequencies. The heading "Std. dev. (dB)" in
the frequency's table should be readable, as it is with a fixed k. Instead "Std." is mostly hidden,
and "(dB)" hangs below the line, onto the first row. The PDFs that I looked at weren't affected.

### For the owner to decide

These aren't counted as bugs. The first five are gaps that README.md names, worst first. Unless one
says otherwise, the only frequency is 1 kHz, 95% is chosen, and a source is in dB for 20–20000 Hz,
with sensitivity 1 and "Normal, k = 2".

1. **Where two ranges meet, the summary may say Within though the other range is far over.** The
   target is 0.1. Scatter is ±0.06 for 20–1000 Hz, and has the readings −26.02 and −26.07 for
   1000–20000 Hz. The chart, the summary and the spreadsheet give 0.060, and the summary says Within.
   Only the frequency's table says that the readings would give 0.35. It happens with a fixed k of 2
   too. If A is ±0.1 up to 1 kHz and ±0.02 from there, B is ±0.1 and r = −0.9, the figure is 0.045,
   and the other range's is 0.083. Should the higher figure count, or be marked in the summary and
   the spreadsheets?
2. **If two sources meet at one frequency, nothing may warn of the higher figure.** The target is
   0.3. A and B are each ±0.2 up to 1 kHz and ±0.02 from there, and Scatter has the readings −26.00
   and −26.06. The page gives 0.30 and Within, and neither of the table's notes has a higher figure.
   With both sources at ±0.02, as they are just above 1 kHz, it's 0.47. Should the table also try
   all the ranges that end there together, and all that start there?
3. **With 95%, "Cutting Scatter by 14% reaches the target" only holds if it's done by taking more
   readings.** In the ticket's case 6 at 10 kHz, I cut the scatter by 14% and kept three readings:
   −26.0256, −26.0944 and −26.06. That gives 0.074, and not 0.057, so the target of 0.06 is missed.
   The page only says "about 5 readings instead of 3" once the source is chosen. Should the verdict
   say it too?
4. **Where two ranges meet, the page may call a target out of reach that a small cut in one range
   reaches.** The target is 0.09. Ref is ±0.06 with 2 degrees up to 1 kHz, and ±0.059 from there.
   Scatter has the readings −26.02 and −26.06, and Drift is ±0.01. The page says "No whole-percent
   cut in a single source reaches the target at 1 kHz". Entering ±0.0588 for Ref's first range, which
   is 2% less, gives 0.083 and Within. That's because the other range then counts, so the answer to
   the first question may settle this one.
5. **A total that lands exactly on the target may be called over it.** With a fixed k of 2 and a
   target of 0.1, A is ±0.03, rectangular. B, C, D, E and F are ±0.02, ±0.02, ±0.03, ±0.02 and ±0.01,
   with "Normal, k = 1". A's correlation is 0.5 with B and −0.5 with C. That's exactly 0.10, and the
   page gives 0.11. It errs on the safe side.
6. **A misspelled field in a file is ignored without a word.** A lone source of ±0.06 with
   `"degrees": 3` gives 0.10. With `"degree": 3` the file still opens, and gives 0.060. This only
   matters if files are written by hand or by another program.
7. **Hundreds of correlations make the report slow.** With 60 frequencies, a fixed k and every pair
   correlated, it took 15 s for 30 sources and 51 s for 60. With 60, Edit correlations took 19 s to
   open. The page doesn't respond meanwhile.

## 2027-01-09, a second review, of commit 5d8133b

I looked where the review above hadn't. I found no figure that's too low, and no panic. There are
three small bugs, and five more things for the owner to decide. The findings above still stand.

### What I tried

All of it was on the built page, in Chromium. Only what's listed further down went wrong.

- 300 generated budgets, against a separate model: the summary, the report's tables, both
  spreadsheets, and 422 notes on ranges that meet, of which 31 gave a higher figure.
- 120 budgets whose ranges don't meet, on this page and on the one from before the ticket (6f195dd).
  The workbench, every source's advice, the report and all three downloads were the same.
- 300 impossible sets of correlations. The sources that were named did conflict, and the value that
  was offered was always the nearest possible one.
- 1,680 random steps through the forms, Open, Undo, Redo and the slider. After each, the saved budget
  was compared with a model, and the screen with a freshly loaded page.
- Double clicks on each kind of Remove, Undo past 200 changes, sorting, pasted lists, a file with a
  byte-order mark, blocked storage, a killed browser, and windows from 320 to 1920 pixels wide.

I didn't try another browser, Excel or a screen reader.

### Bugs, worst first

1. **The chart can hide its last frequencies, with no sign that it scrolls.** In a window that's 960
   pixels wide, which is half of a common screen, open the example and choose Third octaves. The chart
   should show all 31 bars, or show that there are more. Instead it ends neatly at 8k, with no
   scrollbar. The four that are hidden include two that are over the target, and the worst, 20 kHz,
   which is the chosen one. So the heading says "at 6 frequencies" above just four red figures.
   Scrolling sideways or pressing End reaches them. At 1024 pixels 20k is hidden, and at 1100 all fit.
2. **Two sets of readings that cancel exactly get shares that are 37 digits long.** In an empty
   budget with a fixed k, add Reference and Test, in K, with sensitivities of 0.01 and −0.01. Give each
   the same 24 readings, `23.0 23.1` twelve times, and correlate them with r = 1. The total is exactly
   zero, so there should be no shares and a figure of ±0 dB, which is what 22 such readings give.
   Instead the table and the spreadsheet give each source 2945237825617043586273553676171739136.0%,
   and the figure is ±0.000001 dB. It takes a frequency at which nothing else adds to the total.
3. **A budget with a very long title can't be downloaded.** Give the example a title of 250 letters,
   which the form takes, and download the budget or its tables. A file should arrive, with a shorter
   name if need be. None does, and the page says nothing. On Linux, 235 letters worked and 245 didn't.

### For the owner to decide

These aren't counted as bugs. The worst are first.

1. **The warning at a new frequency leaves out sources that only count at high ones.** In the
   example, add 25k. The warning names six sources, but not Microphone spacing or Standing waves,
   which also end at 20 kHz and are nearly half of the variance there. Extend the six to 25k, and
   25 kHz is 0.13 and Within, beside 0.17 and Over at 20 kHz. The two are listed as not counted, as
   Leakage at the vent rightly is. That's the rule that README.md gives. Should the warning also name a
   source that counts at the nearest earlier frequency?
2. **A change can be lost without a warning of its own.** With storage full, add a source. The page
   says "Your changes couldn't be saved on this device". Dismiss that and add two more, one of them a
   minute later. There's no further notice, and a reload loses all three without asking. With storage
   blocked, the notice doesn't come back either. Should it return with each failed save? Also, a
   browser that was killed a second after a change lost it, though after ten seconds it didn't.
   README.md mentions neither.
3. **Frequencies can't have three decimals.** Exact third-octave ones, such as `31.623` and `251.189`,
   are refused with "Leave out any thousands separator". Neither that message nor README.md says that
   two decimals are the limit. Do your certificates use these?
4. **A slip in the list of frequencies can be read as other frequencies.** `12 500` becomes 12 Hz and
   500 Hz, `500,1k` becomes 500.1 kHz, and `20,25` becomes 20.25 Hz. The chart shows what was read.
   README.md gives such rules for sizes and readings, but not for frequencies.
5. **In high-contrast mode, most of the chart is blank.** With Chromium's forced colors, every bar but
   the chosen one vanishes, as do the legend's colors, and the chosen source's name in the ranking is
   white on near-white. The figures can still be read.
