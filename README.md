# Daily Test Wafer Chart

This page is the log of a film-coating machine that a lab shares. Each morning someone coats a test
wafer, and enters its thickness at five spots. The page charts the average and the spread against
limits from a settled period, and tells drift from ordinary scatter. A warning names the pattern,
lists the wafers behind it, and says whether the center or the edge moved. The page is in English
and Korean, and has no server.

## Using it

The page is written in Stet. Run the first command, and open the address that it prints.

    stet run --watch    # serves the page, and needs Node 22.15 or later
    stet test           # runs the tests
    stet prove          # proves the claims
    stet release        # writes the site to site/dist, for any static host

A first visit shows an example log that you can play with. To try one of your own, save these ten
wafers as wafers.csv. Their thicknesses are in nm.

    date,center,top,right,bottom,left
    2026-06-01,101,100,100,100,100
    2026-06-02,103.10,102,102,102,102
    2026-06-03,101,100,100,100,100
    2026-06-04,103.10,102,102,102,102
    2026-06-05,101,100,100,100,100
    2026-06-06,103.10,102,102,102,102
    2026-06-07,101,100,100,100,100
    2026-06-08,103.10,102,102,102,102
    2026-06-09,101,100,100,100,100
    2026-06-10,103.10,102,102,102,102

1. Choose **Start your own log**, **Open a file** and **Import CSV**. Pick the file, and choose
   **Add**.
2. Choose **Set limits**. The form offers "Average 95.84 – 106.58 nm" and "Spread 0.78 – 1.32 nm".
   Choose **Accept limits**. Ten wafers are enough, though twenty are better.
3. Choose **Log a wafer**. Type 92.05 for the center and 91 for each other spot, or paste all five,
   and choose **Save wafer**.
4. The page warns of #11, with "Average: Low outlier". It explains, "This wafer is below the lower
   limit of 95.84 nm." It also says, "Both the center and the edge got thinner."

From then on, log a wafer each morning. Open a warning to find its wafers on the charts, and click a
wafer to correct it or strike it out. The **⋯** menu has backups and spreadsheets, and can erase
this trial.

After a cleaning or other work, choose **Log maintenance**. That marks the timeline, and can start a
new *baseline*, which is a stretch of the log with limits of its own. The page then gives a
*verdict* on whether the machine came back. If it did, choose **Keep earlier limits**. Or **Set
limits** afresh.

## What's proved

These are claimed in site/src/rules/, app.stet and lab.stet, and hold in every call that doesn't
panic. Their terms are those of [the rules](#the-rules). Erasing the log, or restoring a backup over
it, doesn't count as a change here.

No proof covers the ways to [lose data](#ways-to-lose-data). A † marks a proof which assumes that
nothing is placed after a wafer, or a change of date, that hasn't been logged yet. That the page
keeps to this is only tested, and a backup isn't checked for it.

**Limits**

- No change to the log alters or removes an accepted baseline. It may be renumbered, but keeps its
  start, its limits and the wafers that they rest on.
- New limits are accepted exactly when the baseline has none, and the chosen wafers are a settled
  period of its own. They follow the formula, for the readings as they were then.
- Earlier limits are kept exactly when they're the baseline's reference, its verdict is "Back to
  usual", and both they and the five wafers are the ones that were shown. Nothing else changes.
- Only the code that asks "Erase" or "Replace" can replace the whole log, and only after a yes. A
  change is saved only after the page has looked for an unreadable log, and found none.
- Showing the example, simulating a wafer and going back never write to your log.

**Warnings**

- A warning names wafers in a row that count, and they do show its pattern against their baseline's
  limits, or else its reference. It carries those limits. It and its badges are provisional exactly
  when those are a reference.
- Every stretch that shows a pattern is named in full, and no wafer is named twice for one pattern
  on one chart.
- No baseline starts between two wafers of a warning or of a verdict, and each wafer is in exactly
  one baseline.
- A short form, such as "#3–5, #7", stands for exactly the warning's numbers, in their order. A
  wafer gets a badge or a flagged dot from just the warnings that name it. A warning is marked "Now"
  exactly when it names the last baseline's latest wafer.
- A wafer's average and edge are right to the nearest 0.01 nm, and its spread is exact. An outlier
  warning's figures are its last wafer's, less the usual ones.

**Verdicts and the banner**

- A baseline gets the reference that the rules describe, credited to the baseline that learned it.
  Its verdict follows their table, and is never "Back to usual" while one of the five wafers is
  outside the limits.
- The banner judges the machine only if no baseline, and no wafer that counts, is dated in the
  future.
- Otherwise it gives a verdict exactly when the last baseline has a reference, and says that nothing
  is flagged exactly when that has neither a reference nor limits. It says "Only ordinary scatter"
  exactly when that has accepted limits, and its latest wafer is inside them and ends no pattern.

**Changes**

- A correction, a strike and taking back maintenance each change just the thing that was named, and
  nothing if they're refused. Each succeeds whenever it's allowed.†
- No change removes a wafer, or loses its earlier readings or dates. A wafer moves only when its own
  date is corrected, and all other wafers and maintenance keep their dates and places.
- Every side that a wafer of that day could be on is offered. A new or moved wafer is checked, on
  every call, to be on the chosen one. It's refused if it or the side has changed since it was
  shown, or if it would leave a baseline whose limits rest on it. Otherwise it goes last on that
  side.†
- Work goes between just the two wafers that were picked.† A baseline that it starts comes after any
  others at that place, and leaves them as they were. A start is refused in exactly the two cases
  that the rules give, and the reason is true.
- If no wafer has been put before a start and no date corrected, the order is by date and number. An
  earlier release's log keeps its order, unless its places were edited to use the largest integer.
- Every change keeps the log's own rules, which are also checked each time that a log is read.

## What's only tested

- What the forms pass to the rules, and all that the page draws and says, is only tested. That
  includes refusing a bad date or a struck wafer's correction, the warning that the banner names,
  the reason for a verdict, how far new limits would move, which limits the maintenance form says
  will apply, and that no note is cut off. So is the example above.
- So are saving, two tabs at once, backups, spreadsheets, finding and replacing an unreadable log,
  and that a form in the example saves nothing. A backup from the first release is tried, and
  imports are tried on generated files.
- Whether the center, the edge or the shape moved is tested on simulated machines. A part that held
  is blamed in at most 13% of cases.
- A verdict's standard errors are compared with exact arithmetic.
- Generated histories try the order of the warnings, where wafers and work are drawn, where new ones
  go among work at one place, and that a backup reads back whole. order.tests compares them with a
  plain list.
- In Korean, the tests read each pattern, every verdict, the usual banners and the refusals. They
  also check that each "before" and "after" is on the same side as in English.

## The rules

### Judging wafers

The *spread* is the thickest spot less the thinnest, and the *edge* is the mean of the four outer
spots. Figures are rounded to 0.01 nm before they're judged, so what you see is what was judged.

A *settled period* is ten or more wafers in a row, which vary and show no pattern. Each chart's
limits are that period's mean ± 2.66 × its average step from one wafer to the next. These are an
individuals chart's limits, since X̄–R limits would take the film's shape for daily scatter.

| Pattern | What it takes |
|-|-|
| Outlier | A wafer is beyond a limit. Exactly on it is inside. |
| Long run | Eight or more in a row are on one side of the mean. One exactly on the mean ends it. |
| Steady climb or fall | Six or more in a row only rise, or only fall. A tie ends it. |

- A day with no wafer doesn't break a run. Nor does a wafer that's struck out, which stays in the
  log but doesn't count.
- The center or the edge has moved if its mean is over two standard errors from the settled
  period's, counting the error of both means. A climb or a fall compares its last wafer with its
  first. Outliers in a row are explained by the last alone, which the warning names.
- A warning on the spread also says if the edge moved against the center. That's the edge's shift
  less the center's, judged in the same way by the spread's limits. It replaces the sentence that
  neither moved, and follows any other. The banner says what moved for the one warning that it
  names.

### The order of wafers

- Wafers are in order of date, and then of when they were given that date.
- If a baseline starts on that date, the form asks which *side* of the work the wafer was coated on.
  It goes last among that day's wafers in that baseline, ahead of any other work at the same place
  as the next start. It keeps that place even if the work is taken back.
- A wafer whose date is corrected keeps its number, and goes where a new wafer of that date would.
  The work on each side of its old place is then at one place, in the same order. If that leaves two
  starts together, both stay, and a wafer can still be put between them.
- The forms and an import refuse a date in the future or before 2000. A correction checks the date,
  and asks for a side, only if the date has changed. So for a wrong side on the right day, strike
  the wafer out and log it again.
- A wafer that's struck out has to be put back before it's corrected.
- An operator or a note of several lines is shown on one, with a space for each line break. It's
  saved that way only if that field is edited.

### Baselines

- Limits *rest on* the wafers that they were learned from or, if they were kept, the five that
  confirmed them. Those can be struck out, or moved within their baseline, and the limits stay as
  they are. But even when struck out they can't leave it, so a date, a side or a new start that
  would take one out is refused.
- A start is also refused if another is on that day with no wafer between them, not even a struck
  one. The one exception is a recipe change, where no other recipe change starts. It goes after all
  the work at that place, and the baseline before it stays empty until a wafer is put between them.
- A new baseline splits the one that it falls in. Earlier wafers keep that one's limits, the rest
  have none, and later baselines are renumbered.
- A baseline can be taken back until its limits are accepted. Its wafers rejoin the one before.

### After maintenance

A baseline without limits is checked against its *reference*, which is the limits of the nearest
earlier baseline that has any. It has none if a recipe change started it, or started any baseline in
between. A recipe change that's only marked on the timeline makes no difference.

Its warnings are marked **Provisional**, and name the baseline that learned the limits, which may
not be the one that last kept them. It also gets a verdict on its latest five wafers that count. The
first row that applies decides.

| Verdict | When it's given |
|-|-|
| Not back | A warning names any of them, even while there are fewer than five. |
| Can't tell yet | There are fewer than five. |
| Not back | On either chart, their mean is over three standard errors from the reference's middle. |
| Can't tell yet | On either chart, it's over two. |
| Back to usual | None of those applies. |

- A standard error is a third of the way from that chart's middle to its limit, times √(1/5 + 1/n),
  for limits that were learned from n wafers. The mean, and two and three standard errors, are each
  rounded to 0.01 nm, with a tie going to the even digit.
- The verdict names each chart that's off by enough to decide it. It's under **Baselines**, and in
  the banner for the last baseline, along with any warning on the latest wafer.
- Kept limits are accepted limits. They aren't kept if another tab has changed the reference or the
  five wafers, even by a note, since the question was asked.
- New limits can be learned whatever the verdict. That form shows the reference, and how far each
  chart's middle would move. New or kept limits end the baseline's provisional warnings.

### Files and saving

- An imported row goes after all the work of its day, with a caution if a baseline started then.
- An import leaves out a row that has any of one wafer's dates with any of its readings, whether
  they're its latest or earlier ones. Of a file's rows with the same date and readings, it takes the
  first that isn't struck out, or else the first. Its question counts the others as repeats, whether
  or not the log has that wafer.
- A backup, or the browser's log, can't be read if it's cut short, has a name that the page doesn't
  know, or breaks the log's own rules. Such a backup is refused whole. Those rules are these:
  - Wafers are numbered 1, 2, 3…, and have as many earlier dates as the log says were corrected.
  - Baselines are in order, and no maintenance id is used twice.
  - Limits are of a possible size, and name ten or more of their own baseline's wafers. Kept limits
    are exactly those that an earlier baseline learned, and are confirmed by five of their own
    baseline's wafers.
- A log that has a date before 2000, or has a wafer twice, opens as it is.
- A backup is restored after a caution if a wafer that counts is dated in the future, since the
  computer's clock may be wrong. The banner points out such a date, or such a start. There's also a
  caution for the first baseline whose limits don't match its wafers.
- While the browser's log can't be read, every change to it is refused, in any tab, until it's
  erased or a backup is restored. The example still works. **Download a backup** gives the text as
  it stands, which can be restored once it's mended in a text editor. A tab that was open before the
  damage gives the log that it still shows, until it's reloaded.
- If a change can't be saved, the browser asks before the page is left.

## Known limits

Stet's pages are experimental, and this one has been tried only in Chromium. No native speaker has
read the Korean, and it hasn't been seen in a Korean font.

### Ways to be misled

- Nothing is flagged in a baseline that has neither limits nor a reference, as in a new log or after
  a recipe change. The page says so.
- A baseline that ends with fewer than five wafers is never "Back to usual", though its wafers still
  get provisional warnings.
- A wrong date can't be mended if it's an accepted baseline's start, or if that would take a wafer
  from the limits that rest on it. Where work can't start a baseline, it can still be marked, but
  runs are counted across it.
- Kept limits aren't checked again, so they stay kept across a recipe change that's logged late.
- The verdicts under **Baselines** don't look at today's date, so wafers that a backup dates in the
  future can confirm kept limits.
- An import takes a file at its word. A day's rows go in the file's order, so a newest-first file
  can hide the latest outlier. A ditto mark (`"`) can turn the next row into a note. A wild reading
  isn't questioned.
- Damage that leaves a possible log can't be seen, such as a changed reading or a part that's
  cleanly deleted. Nor can altered limits, if one of their wafers has been corrected.
- The table's search doesn't find warnings, or "#11" with its "#". By date, the table may not give a
  day's wafers in the charts' order.
- On the charts, the next day's work can cover a cleaning's mark, so check **Maintenance**.

### Ways to lose data

- The log lives in one browser, such as that of the computer beside the machine. Clearing that,
  erasing the log or restoring over it loses all that isn't in a backup, accepted limits included.
- Two copies of the page on one host share one log, so erasing one erases both. Give each machine a
  host of its own.
- If two tabs save within a few milliseconds, one change may be lost.
- A change that couldn't be saved is lost if another tab then saves. The first tab then goes on
  failing to save until it's reloaded.
- Escape or a reload drops a half-filled form.
- A wafer's earlier notes, operators and reasons for being struck out aren't kept.
- An export is in order of number. It doesn't say which side a wafer was on, where it was in its
  day, or what dates it had before, and only a backup keeps those. So importing an export can
  reorder a day, or add a wafer twice if the log doesn't have its corrected date.
- An import ignores a column with another name, such as "Notes", without a word. Importing again
  doesn't fill it in.
- An earlier release can damage a newer log. The first opens one with a corrected date and gives no
  notice. It may put that wafer in the wrong place, and its next save drops the earlier date. An
  earlier release that says it can't read a log may still replace it at the next change. So download
  a backup before going back to one, and reload any tab that's been open since then.

## Stet's parts

The page uses the starter's look, data_table, dialog, toasts, tabs, menus, tooltips, combobox,
uploads and icons. There's no part for charts. It leaves out these:

- The five wafers in the question about keeping limits are a short, fixed list, and need no
  data_table.
- A settled period's ends are picked by number and date, which range_slider wouldn't show.
- zoomable would magnify the charts' text, and wouldn't refit their axes.
- panes wouldn't let the charts and the warnings stack on a phone.
- A morning takes one button, and needs no shortcuts.
- undo could take back accepted limits.
