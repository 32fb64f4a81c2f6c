# Daily Test Wafer Chart

A log for a shared film-coating machine. Each morning's test wafer goes on control charts of its
average thickness and its spread. The page names any pattern that isn't ordinary scatter, lists the
wafers behind it, and shows whether the center or the edge moved. It's in English and Korean.

It's written in Stet, whose pages are experimental, and has been tried only in Chromium.

    stet run --watch    # serves it, and needs Node 22.15 or later
    stet test           # runs the tests
    stet prove          # proves the claims
    stet release        # writes the site to site/dist, for any static host

## What it doesn't do

- **Nothing is flagged in a new log, or after a recipe change starts a baseline,** until limits are
  accepted, which takes at least ten wafers in one baseline.
- **A baseline that ends with fewer than five wafers is never "Back to usual",** though its wafers
  still get provisional warnings.
- **An accepted baseline's start never moves,** even if its date is wrong. Nor can a baseline start
  ahead of wafers that the one it would split learned from, or was confirmed by. Work there can be
  marked on the timeline, but runs are counted across it.
- **A wafer that set or confirmed a baseline's limits can't leave that baseline,** even if its date is
  wrong. It can still be struck out.
- **A spreadsheet has no sides.** An imported row goes after its day's work. An export is in order of
  number, and doesn't say which side a wafer was on, where it was in its day, or what dates it had
  before. Only a backup keeps those. So importing an export can reorder a day, or add a wafer twice
  if the log doesn't have its corrected date.
- **An import takes a file at its word.** A day's rows go in the file's order, so a newest-first file
  can hide the latest outlier. A ditto mark (`"`) can turn the next row into a note. A wild reading
  isn't questioned. A column with another name, such as "Notes", is ignored without a word, and
  importing again doesn't fill it in.
- **Kept limits aren't checked again.** They stay kept across a recipe change that's logged late, and
  wafers that a backup dates in the future can confirm them.
- **The log lives in one browser.** Clearing it loses all that isn't in a backup. If two tabs save
  within a few milliseconds, one change may be lost. A change that couldn't be saved is lost if
  another tab then saves, and the first tab then goes on failing to save until it's reloaded. Escape
  or a reload drops a half-filled form.
- **Two copies of the page on one host share one log,** so erasing one erases both. Give each machine
  a host of its own.
- **An earlier release can damage a newer log.** The first opens one with a corrected date and gives no
  notice. It may put that wafer in the wrong place, and its next save drops the earlier date. A release
  that says it can't read a log still replaces it at the next change. So download a backup before
  going back to one, and reload any tab that's been open since then.
- **The table isn't the timeline.** Its search doesn't find warnings, or "#11" with its "#", and by
  date it may not give a day's wafers in the charts' order. On the charts, the next day's work can
  cover a cleaning's mark, so check **Maintenance**.
- **No native speaker has read the Korean,** and it hasn't been seen in a Korean font.

## Using it

A first visit shows an example that you can play with. **Start your own log** leaves it.

1. **Log a wafer** each morning, by typing or pasting its five thicknesses in nm.
2. After ten wafers (twenty are better), **Set limits**: pick a settled period, and accept its limits.
3. Open a **warning** to find its wafers on the charts. Click a wafer to correct its readings or its
   date, or to strike it out.
4. **Log maintenance** to mark it on the timeline and, if you choose, start a new baseline.
5. The page then says whether the machine came back. If it's back to usual, **Keep earlier limits**.
   Or **Set limits** afresh, after ten wafers.

There's no server, so the log lives in one browser, such as that of the computer beside the machine.
The **⋯** menu has backups, and CSV import and export.

## How wafers are judged

The brief leaves these choices open.

| | |
|-|-|
| Spread | The thickest of the five spots, less the thinnest |
| Limits | The settled period's mean ± 2.66 × its average step from one wafer to the next. These are an individuals chart's, since X̄–R limits would take the film's shape for daily scatter |
| Outlier | A wafer beyond a limit. Exactly on it is inside |
| Long run | Eight or more in a row on one side of the mean. One exactly on the mean ends it |
| Steady climb or fall | Six or more in a row that only rise, or only fall. A tie ends it |
| Settled period | Ten or more wafers in a row, which vary, and show none of those patterns |
| The center or the edge moved | Its mean differs from the settled period's by over two standard errors, counting the error of both means. For a climb or a fall, the last wafer is compared with the first. Outliers in a row are explained by the last alone, which the warning names |
| The edge moved against the center | Only for a warning on the spread: the edge's shift less the center's is over two standard errors, worked out in the same way from the spread's limits. It replaces "Neither…", and follows any other verdict. The banner gives the verdict of the one warning that it names |

- Figures are rounded to 0.01 nm before they're judged, so what you see is what was judged.
- Wafers are in order of date, and then of when they were given that date. Days with no wafer don't
  break a run.
- If a baseline starts on a new wafer's date, the form asks which side of that work it was coated on.
  It goes last among that day's wafers in that baseline, ahead of any other work at the same place
  as the next start. It keeps that place even if the work is taken back. An imported row always goes
  after the work, with a caution.
- A new baseline splits the one that it falls in. Earlier wafers keep that one's limits, the rest
  have none, and later baselines are renumbered. It's refused if a wafer that the split one learned
  from, or that confirmed its kept limits, comes after it, even one that's struck out.
- It's also refused if another starts on that day with no wafer between them, not even a struck one.
  The one exception is a recipe change, where no other recipe change starts. It goes after all the
  work at that place, and the baseline before it stays, with no wafers until one is put between them.
- Any baseline can be taken back until its limits are accepted. Its wafers rejoin the one before.
- A correction keeps the earlier readings and dates, and is saved whole or not at all. A wafer that's
  struck out stays in the log, neither counts toward a run nor breaks it, and has to be put back
  before it's corrected.
- An operator or a note of several lines is shown on one, with a space for each line break. It's saved
  that way only if that field is edited, so a correction never joins two words.
- A wafer whose date is corrected keeps its number, and goes where a new wafer of that date would.
  Nothing else moves, even work that was logged as after it. Only a changed date is checked, or asks
  for a side. So for a wrong side on the right day, strike the wafer out and log it again.
- A wafer that a baseline learned from, or that confirmed its kept limits, can move within that
  baseline, and the limits stay as they are. A date or side that would take it out is refused.
- When a wafer moves away, the work on each side of it is then at one place, in the same order. If
  that leaves two starts together, both stay, and a wafer can still be put between them.
- An import leaves out a row that has any of one wafer's dates with any of its readings, whether
  they're its latest or earlier ones. Of a file's rows with the same date and readings, it takes the
  first that isn't struck out, or else the first. Its question counts the others as repeats, whether
  or not the log has that wafer.
- The forms and CSV refuse a date before 2000. A log that already has one, or has a wafer twice,
  opens as it is.
- A backup is refused whole if it's cut short, has a name that the page doesn't know, or breaks the
  log's rules: wafers numbered 1, 2, 3…, as many earlier dates as it says were corrected, baselines in
  order, no maintenance id used twice, and limits of a possible size that name ten or more of their
  own baseline's wafers. Kept limits have to be exactly those that an earlier baseline learned, and
  be confirmed by five of their own baseline's.
- A backup with a wafer dated in the future is restored after a caution, since it may be the
  computer's clock that's wrong. The forms and CSV refuse such a date. While a wafer that counts, or
  a baseline's start, is in the future, the banner says so in place of judging the machine.
- While the browser's log can't be read, every change to it is refused, in any tab, until it's erased
  or a backup is restored. The example still works. **Download a backup** gives the text as it stands,
  which can be restored once it's mended in a text editor. A tab that was open before the damage gives
  the log that it still shows, until it's reloaded.
- If a change can't be saved, the browser asks before the page is left.

## After maintenance

A baseline without limits is checked against its **reference**: the limits of the nearest earlier
baseline that has any. It has none if a recipe change started it, or started any baseline in between.
Then nothing is flagged, and the page says so. A recipe change that's only marked on the timeline
makes no difference.

The usual patterns apply, within the baseline's own wafers. Its warnings are marked **Provisional**,
and name the baseline that learned the limits, which may not be the one that last kept them.

It also gets a verdict on its latest five wafers that count. The first row that applies decides.

| | |
|-|-|
| Not back | A warning names any of them, even while there are fewer than five |
| Can't tell yet | There are fewer than five |
| Not back | On either chart, their mean is over three standard errors from the reference's middle |
| Can't tell yet | On either chart, it's over two |
| Back to usual | Otherwise |

- A standard error is a third of the way from that chart's middle to its limit, times
  √(1/5 + 1/n), for limits that were learned from n wafers. The mean, and two and three standard
  errors, are each rounded to 0.01 nm, with a tie going to the even digit.
- If both charts are off by enough to decide the verdict, it names both.
- The verdict is under **Baselines**, and in the banner for the last baseline, along with any warning
  on the latest wafer.
- While it's "Back to usual", the reference can be **kept**. Kept limits are accepted limits, and the
  baseline's warnings stop being provisional. Nothing is kept if another tab has changed the
  reference or the five wafers, even by a note, since the question was asked.
- New limits can be learned whatever the verdict, and replace the provisional warnings. That form
  shows the reference, and how far each chart's middle would move.

## What's proved

These are proved of the rules in site/src/rules/, in every call that doesn't panic. They share three
gaps.

- What the forms pass to those rules, and what the page then draws and says, is only tested.
- So is saving. "Never" below doesn't cover the ways to lose a change under "What it doesn't do".
- Rules marked † assume that nothing in the log is placed after a wafer, or a change of date, that
  hasn't been logged yet. That the page keeps to this is only tested, and a backup that's been edited
  by hand isn't checked for it.

**Limits stay fixed once they're accepted** (logbook.stet, standard.stet, limits.stet, app.stet).

- No change to the log alters or removes an accepted baseline. It may be renumbered, but keeps its
  start, its limits and the wafers that they came from or were confirmed by.
- Erasing the log, or restoring a backup over it, does replace them. Only the code that asks "Erase"
  or "Replace" can do that, and only after a yes.
- Any other change is saved only after the page has looked for a saved log that can't be read, and
  found none. That it finds one when there is one is only tested.
- Showing the example, simulating a wafer and going back never write to your saved log. That a form
  in the example saves nothing is only tested.
- New limits are accepted exactly when the baseline has none yet, and the chosen wafers are a settled
  period of its own. They follow the formula above, to the nearest 0.01 nm, for the readings as they
  were then.
- Earlier limits are kept exactly when they're the baseline's reference, its verdict is "Back to
  usual", and both they and the five wafers are the ones that were shown. Nothing else changes. From
  then on they're exactly the ones that an earlier baseline learned, and the five stay in their
  baseline.

**A baseline without limits is checked against the right ones** (logbook.stet, recovery.stet).

- Its reference is the one that "After maintenance" describes, and is credited to the baseline that
  learned it.
- Its verdict is on its latest five wafers that count, and is the first row of that table that
  applies. The size of two and three standard errors is only tested. Whatever that is, it's never
  "Back to usual" while one of the five is outside the limits.

**Every warning identifies the exact entries that triggered it** (review.stet, findings.stet,
numbering.stet, plot.stet).

- They're wafers in a row from one baseline, none is struck out, and they do show the named pattern
  against that baseline's limits, or else its reference. The warning carries those same limits. It's
  provisional, and so are its badges, exactly when they're a reference.
- Every stretch that shows a pattern is named in full, and no wafer is named twice for one pattern
  on one chart. So no warning is repeated, or is for just a part of a longer run.
- The short form, such as "#3–5, #7", stands for exactly those numbers, in their order. A wafer gets
  a badge, or a flagged dot, from just the warnings that name it.

**An outlier warning's figures** for the center, the edge and each spot are those of its last wafer
alone, less the usual ones (movement.stet). The words that go with them are only tested.

**A run is never counted across the start of a new baseline** (review.stet, logbook.stet).

- No baseline starts between any two wafers of a warning or of a verdict, and each wafer is in
  exactly one baseline.
- Work goes between just the two wafers that were picked.† If it starts a baseline, that comes after
  any others at that place, and they all keep their starts and their limits.
- A start is refused in exactly two cases: another is at the same place, and this isn't the only recipe
  change among them, or it would cut a baseline off from wafers that set or confirmed its limits. The
  reason that's given is true.

**A wafer goes on the side that was chosen** (logbook.stet, entry.stet).

- Every baseline that a wafer of that day could be in is offered. A new wafer, or one whose date is
  corrected, never lands in any but the one that was chosen.
- A change of date is refused if the wafer or the side has changed since it was shown, or if the
  wafer would leave a baseline whose limits it set or confirmed.
- Otherwise the log takes the wafer, and puts it last among that day's in that baseline.† Refusing a
  date that's in the future or before 2000 is the form's job, and is only tested.
- Where no wafer has been put before a start and no date corrected, as in the first release's logs,
  the order is by date and number. Any log of an earlier release is in the order that it had, unless
  its places were edited by hand to use the largest integer.

**The banner** (outlook.stet).

- It judges the machine only if no baseline, and no wafer that counts, is dated in the future. The
  verdicts under **Baselines**, and keeping limits, don't look at today's date.
- Future dates aside, it says "Only ordinary scatter" exactly when the last baseline has accepted
  limits, and its latest wafer is inside them on both charts and ends no pattern. That it otherwise
  names a warning on that wafer is only tested.
- It gives a verdict exactly when the last baseline has a reference, and says that nothing is flagged
  exactly when it has neither that nor limits, again apart from future dates.
- A warning is marked "Now" exactly when it names the last baseline's latest wafer.

**Changes to the log do only what they say** (logbook.stet).

- A correction, a strike and taking back maintenance each change just the thing that was named, and
  change nothing if they're refused. Each succeeds whenever it's allowed.†
- A wafer moves only when its own date is corrected. Every other wafer, and all maintenance, keeps its
  date and its place.
- Short of an erase or a restore, no wafer is ever removed, or loses its earlier readings or dates.
  Its earlier notes, operators and reasons for being struck out aren't kept.

**A wafer's** average and edge are right to the nearest 0.01 nm, and its spread is exact (wafer.stet).

## What's checked as it runs

A backup, and the log that's saved in the browser, are checked against the log's rules each time
that they're read, and an unknown name is refused in either. It's proved that the page's own changes
keep those rules. Each wafer from the form is checked to fall in the chosen baseline, and is refused
if it wouldn't.

Before a backup is restored, each baseline's limits are worked out again, unless a wafer that they
came from has been corrected, and the first that don't match are pointed out. Other damage that
leaves a possible log, such as another wafer's reading or a part that's cleanly deleted, can't be seen.
Nor can altered limits, if one of their wafers has been corrected.

## What's only tested

- Whether the center or the edge moved, or one against the other. On simulated machines, a part or a
  shape that held is blamed in at most 13% of cases.
- A verdict's standard errors, which are compared with exact arithmetic, and the figures and flagged
  wafers that it gives as its reason.
- How far new limits would move each middle, and which limits the maintenance form says will apply.
- The order of the warnings, where wafers and maintenance are drawn, and where new ones go among work
  that's at one place. These, and that a backup reads back whole, with any kept limits and earlier
  dates, are tried on generated histories, which order.tests compares with a plain list.
- That a backup from the first release opens with the same order, limits and warnings.
- That the forms pass on what was entered, such as a wafer's side or "Before the first wafer", that
  a changed date is checked, and that a struck wafer can't be corrected.
- That each kind of change is refused, with the reason, while the saved log can't be read, and that
  an erase or a restore then replaces it.
- That a correction keeps a note's or an operator's lines apart, and that no note is cut off in the
  lists or on a wafer's sheet.
- All that the page draws and says, dates, saving, two tabs at once, damaged backups and CSV. Which
  rows an import takes is tried on generated files.
- In Korean: each pattern's name, entries and limit, every verdict, the usual banners, refused dates,
  moves and starts, an unreadable log, and that each "before" and "after" is on the same side as in
  English.

## Stet's parts

The page uses the starter's look, data_table, dialog, toasts, tabs, menus, tooltips, combobox,
uploads and icons. There's no part for charts. These were left out:

- data_table for the five wafers in the question about keeping limits, which are a short, fixed list.
- range_slider, because a settled period's ends are particular wafers, picked by number and date.
- zoomable, because it would magnify the charts' text and wouldn't refit their axes.
- panes, because the charts and the warnings have to stack on a phone.
- shortcuts, because a morning takes one button.
- undo, because it could take back accepted limits.
