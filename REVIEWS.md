# Reviews

## 2027-01-08, of 36a6258

One small bug, and none in the limits, the warnings or the order of wafers.

Below, dates are in 2026, and "101 / 100" is a center of 101 with 100 at the other four spots. Each
case begins with #1–10 on June 1–10, alternating 101 / 100 and 103.10 / 102, with their limits
accepted. M is 102.05 / 101, which is usual, and T is 92.05 / 91, which is a low outlier.

### What was tried

All of it was on the built page, in Chromium.

- Eight random sessions of about 110 steps: late wafers, corrected dates, starts, strikes, kept limits
  and reloads. After each step, the order, warnings and verdicts matched a model written from README.md.
- Typing a date key by key, double clicks, pasting, two tabs, full storage, a killed browser, two time
  zones, and a corrected date in Korean.
- 27 odd, damaged or repeated CSV files, awkward notes through an export and back, and backups that
  were cut short or edited.
- Logs of 3,650 wafers, with and without 500 cleanings, and of 9,000. No step took over a few seconds.

### Bugs

1. **The table's search doesn't find text that the table shows.** Log T on June 11. Its row reads "#11"
   and "Average: Low outlier". Search for `#11`, or for `outlier`. Each should find that row, since it
   shows that text, and "#11" is how every warning names a wafer. Both give "No results". `11` finds it.

### For the owner to decide

Each of these was seen. They follow README.md, or it names the gap, but they could hurt a user.

1. **The banner can blame the wrong part for today's wafer.** Outliers in a row are one warning, which
   is explained by their mean. Log 114 / 101, 114.10 / 101 and 114 / 101, and then 102.05 / 93, in which
   only the edge is off. The banner says "2 warnings on the latest wafer (#14…)" and "The center got
   thicker, while the edge held". With 107 / 101 and then 97.10 / 101, the center is 5 nm off on both
   days, and it says "Neither the center nor the edge as a whole clearly moved". Should the banner
   explain an outlier by the latest wafer alone?
2. **An unreadable log is replaced without a question.** Misspell a name in the browser's saved log,
   reload, and log a wafer. The notice goes, and "Download a backup" now gives just that wafer. The old
   text is still in the browser's storage, but nothing on the page reaches it. The notice does offer to
   "start a new one", but doesn't say to download a backup first. README.md says that an earlier
   release can't read a log with a corrected date, so this could follow a rollback.
3. **Future wafers can confirm kept limits.** Restore a backup with a cleaning on June 11 and five Ms
   dated 2028, and log T on June 12. The banner points out the date, but **Baselines** says "Back to
   usual", and the limits can be kept for good. A cleaning on June 20 then can't start a baseline.
4. **An export doesn't bring corrected dates back.** Neither of these gives a caution.
   - Log M on June 11 and T on June 13, back up, correct T to June 12, and export. Restore the backup,
     and import the export. T is now there twice, as #12 and #13, and one warning names both.
   - Log T on June 11 and M on June 12, and correct T to June 12. The banner warns of T. Import an
     export of that into a log of just #1–10. T is now ahead of M, and it's "Only ordinary scatter".
5. **A recipe change right after a cleaning can't start a baseline.** Log both on June 11, with no wafer
   between. The second is refused as a start. If it's only marked, the new recipe's wafers are judged by
   the old recipe's limits, so 51 / 50 is "Not back". Nothing says to remove the cleaning first.
6. **After a failed save, a tab can go on failing.** Log a wafer while storage is full, free some, and
   log one in a second tab. The first tab never shows that wafer, and its next one isn't saved either.
   It does keep saying that it couldn't save, but neither tab has the whole log to back up.
7. **An import doesn't question a wild reading, as the form does.** A file that's cut inside its last
   number, so that it ends `101,100,100,100,10`, is imported with a 10 nm spot.
8. **An edited backup can go unnoticed.** If a settled wafer has an earlier reading, limits that are ten
   times too wide are restored with no caution, and T is "Only ordinary scatter". A start that's placed
   after a wafer that doesn't exist is restored too. A wafer after it that day is then refused, with
   "changed in another tab".

## 2027-01-08, of 4eedd5f

A second review, which looked where the first didn't. It found two small bugs, both in notes, and none
in the limits, the warnings or what the charts plot. The cases begin as above, with the same M and T.

### What was tried

All of it was on the built page, in Chromium. Touch and Korean typing were emulated.

- Six random logs of 170 wafers in three baselines, with films from 1.5 to 90,000 nm. In 229 views,
  reached by the slider, the three widths and opening warnings, the dots, limits and maintenance were
  where a model written from README.md put them. So were the wafer maps, and the words on the center
  and the edge, of 138 warnings.
- Composing Korean in the operator and note fields, the operator's suggestions, Enter and Escape in
  stacked dialogs, and 14 ways to write a thickness.
- Switching language, the Back button, storage that's blocked, full from the start or cleared while
  the page is open, and two copies of the page on one host.
- The table's sorting, filter and pages, long notes, and a phone's screen.
- 20 more CSV files, mostly such as people keep by hand.
- The first release (a01b092) and this one, each opening the other's log.

### Bugs

1. **Editing a note of two lines runs them together, which can change a number.** Import this file,
   whose note is what a spreadsheet writes for a cell with a line break.

       date,center,top,right,bottom,left,operator,note
       2026-06-11,102.05,101,101,101,101,Kim,"flow 20
       5 min late"

   #11's sheet reads "flow 20 5 min late". Choose **Correct**, type a period at the end of the note,
   and save. Only the period was typed, so "20" and "5" should stay apart. The form shows "flow 205
   min late", and saves "flow 205 min late." Earlier notes aren't kept, so the log no longer has the
   right one. A correction that doesn't touch the note leaves it whole.
2. **A maintenance note can't be read on a phone.** On a touch screen 390 px wide, log a cleaning on
   June 11 with the note "Wet clean, new lid O-ring. Do not run nitride before Monday." Open
   **Maintenance**. The whole note should be readable somewhere, as a wafer's is. The list shows "Wet
   clean…", and a tap or a long press shows no more, either there or on the timeline's mark. At 1280 px
   the list cuts a note of 200 characters too, but pointing at the mark shows all of it.

### For the owner to decide

Each of these was seen.

1. **The first release silently drops a date's correction, though README.md says that it can't read
   one.** Log T on June 11 and M on June 12, and correct T to June 12. The banner warns of T. Now open
   a01b092 on the same host, as after a rollback. README.md has "It says so, and keeps the text", but
   it gives no notice, and says "Only ordinary scatter". Log a wafer there, and come back to this
   release. T has lost its earlier date, and is ahead of M. It's the old code that does this, so it
   matters only if that release was ever put out, but README.md's sentence is wrong for it.
2. **Two copies of the page on one host share one log.** Serve it at /a/ and /b/, as a lab with two
   machines might. /b/ opens with /a/'s wafers, 51 / 50 logged at /b/ is an outlier at /a/, and erasing
   at /b/ erases both. README.md says "any static host", and doesn't mention this.
3. **An import can hide the latest outlier, with no caution.** Both of these end in "Only ordinary
   scatter", though the last wafer that was coated is T.
   - A file that's newest first has T and then M on June 12, and then M on June 11. Its days are turned
     round, but the rows within a day aren't, so the morning's M becomes the latest wafer.
   - A file typed by hand has M on June 11 and T on June 12, each with a ditto mark (`"`) for its note.
     That's valid CSV for one row, so T's line becomes M's note. The only sign is "Add 1 wafer".
4. **An import doesn't say which columns it ignored.** With a column named "Notes" in place of "note",
   the wafers come in without their notes. Mending the name and importing again gives "That file has
   no new wafers", so the notes have to be typed in, or the log erased or restored.
5. **Limits stay kept across a recipe change that's logged late.** Log a cleaning on June 13 and five
   Ms after it, and keep the limits. Then log a recipe change on June 11, as a start. Baseline 3 is
   still "Kept from Baseline 1", with no caution. Logged in order, it would have had no reference.
6. **The next day's work covers a cleaning's mark.** With 130 daily wafers at 1280 px, mark a cleaning,
   and other work on the next day. At 120 wafers the cleaning's icon is hidden, and at 60 its middle is
   under the other's. Its dashed line still shows.
7. **Sorted by date, the table doesn't give a day's wafers in the charts' order.** After the correction
   in item 1, the charts have #12 and then #11. The table, oldest first, has #11 and then #12.
