# Daily Test Wafer Chart

A log for a shared film-coating machine. Each morning's test wafer goes on control charts of its
average thickness and its spread. The page names any pattern that isn't ordinary scatter, lists the
wafers behind it, and shows whether the center or the edge moved. It's in English and Korean.

It's written in Stet, whose pages are experimental, and has been tried only in Chromium.

    stet run --watch    # serves it, and needs Node 22.15 or later
    stet test           # runs the tests
    stet prove          # proves the claims
    stet release        # writes the site to site/dist, for any static host

## Using it

A first visit shows an example that you can play with. **Start your own log** leaves it.

1. **Log a wafer** each morning, by typing or pasting its five thicknesses in nm.
2. After ten wafers (twenty are better), **Set limits**: pick a settled period, and accept its limits.
3. Open a **warning** to find its wafers on the charts. Click a wafer to correct it or strike it out.
4. **Log maintenance** to mark it on the timeline and, if you choose, start a new baseline.

There's no server, so the log lives in one browser, such as that of the computer beside the machine.
The **⋯** menu has backups, and CSV import and export.

## How wafers are judged

The brief leaves these choices open.

| | |
|-|-|
| Spread | The thickest of the five spots, less the thinnest |
| Limits | The settled period's mean ± 2.66 × its average step from one wafer to the next. These are an individuals chart's, since X̄–R limits would take the film's shape for daily scatter |
| Outlier | A wafer beyond a limit. Exactly on it is inside |
| Long run | Eight or more in a row on one side of the mean. One exactly on the mean ends it |
| Steady climb or fall | Six or more in a row that only rise, or only fall. A tie ends it |
| Settled period | Ten or more wafers in a row, which vary, and show none of those patterns |
| The center or the edge moved | It's over two standard errors from the settled period's. For a climb or a fall, the last wafer is compared with the first |

- Figures are rounded to 0.01 nm before they're judged, so what you see is what was judged.
- Wafers are in order of date, and then of entry. Days with no wafer don't break a run.
- **A new baseline raises no warnings until its limits are accepted.** The page says so meanwhile.
- A baseline starts after the one before it, and after the wafers that that one learned from. The
  last can be taken back until its limits are accepted.
- A correction keeps the earlier readings. A wafer that's struck out stays in the log, and neither
  counts toward a run nor breaks it. For a wrong date, strike the wafer out and log it again.
- An import leaves out wafers whose date and readings are already in the log.

## What's proved

These hold for every log. The rules are in site/src/rules/, which has no vars or views.

- **Limits stay fixed once they're accepted.** No new wafer, correction, strike or maintenance
  changes or removes an accepted baseline (logbook.stet). Erasing the whole log, or restoring a
  backup over it, does replace them, and happens only after a yes in a dialog (app.stet).
- **Every warning identifies the exact entries that triggered it.** They're an unbroken stretch of
  their baseline's wafers, none is struck out, and they do show the named pattern against the
  accepted limits. Every stretch that shows a pattern is named in full by a warning (review.stet).
- **A run is never counted across the start of a new baseline.** No baseline starts between any two
  entries of a warning (review.stet).
- A period that has under ten wafers, or shows a pattern against its own limits, is refused.
- A wafer's average is right to the nearest 0.01 nm, and its spread is exact (wafer.stet).

## What's only tested

- The formula for the limits, and that a settled period is accepted.
- Whether a wafer comes before or after some maintenance. The proof about runs shares that comparison
  with the code.
- Whether the center or the edge moved.
- All that the page draws and says, the forms, saving, two tabs at once, backups and CSV.

The tests check only that the Korean page opens. No native speaker has read it, and it hasn't been
seen in a Korean font. If two tabs save within a few milliseconds, one change may be lost.

## Stet's parts

The page uses the starter's look, data_table, dialog, toasts, tabs, menus, tooltips, combobox,
uploads and icons. There's no part for charts. These were left out:

- range_slider, because a settled period's ends are particular wafers, picked by number and date.
- zoomable, because it would magnify the charts' text and wouldn't refit their axes.
- panes, because the charts and the warnings have to stack on a phone.
- shortcuts, because a morning takes one button.
- undo, because it could take back accepted limits.
