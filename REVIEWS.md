# Reviews

## 2027-01-08, of 36a6258

One small bug, and none in the limits, the warnings or the order of wafers.

Below, dates are in 2026, and "101 / 100" is a center of 101 with 100 at the other four spots. Each
case begins with #1–10 on June 1–10, alternating 101 / 100 and 103.10 / 102, with their limits
accepted. M is 102.05 / 101, which is usual, and T is 92.05 / 91, which is a low outlier.

### What was tried

All of it was on the built page, in Chromium.

- Eight random sessions of about 110 steps: late wafers, corrected dates, starts, strikes, kept limits
  and reloads. After each step, the order, warnings and verdicts matched a model written from README.md.
- Typing a date key by key, double clicks, pasting, two tabs, full storage, a killed browser, two time
  zones, and a corrected date in Korean.
- 27 odd, damaged or repeated CSV files, awkward notes through an export and back, and backups that
  were cut short or edited.
- Logs of 3,650 wafers, with and without 500 cleanings, and of 9,000. No step took over a few seconds.

### Bugs

1. **The table's search doesn't find text that the table shows.** Log T on June 11. Its row reads "#11"
   and "Average: Low outlier". Search for `#11`, or for `outlier`. Each should find that row, since it
   shows that text, and "#11" is how every warning names a wafer. Both give "No results". `11` finds it.

### For the owner to decide

Each of these was seen. They follow README.md, or it names the gap, but they could hurt a user.

1. **The banner can blame the wrong part for today's wafer.** Outliers in a row are one warning, which
   is explained by their mean. Log 114 / 101, 114.10 / 101 and 114 / 101, and then 102.05 / 93, in which
   only the edge is off. The banner says "2 warnings on the latest wafer (#14…)" and "The center got
   thicker, while the edge held". With 107 / 101 and then 97.10 / 101, the center is 5 nm off on both
   days, and it says "Neither the center nor the edge as a whole clearly moved". Should the banner
   explain an outlier by the latest wafer alone?
2. **An unreadable log is replaced without a question.** Misspell a name in the browser's saved log,
   reload, and log a wafer. The notice goes, and "Download a backup" now gives just that wafer. The old
   text is still in the browser's storage, but nothing on the page reaches it. The notice does offer to
   "start a new one", but doesn't say to download a backup first. README.md says that an earlier
   release can't read a log with a corrected date, so this could follow a rollback.
3. **Future wafers can confirm kept limits.** Restore a backup with a cleaning on June 11 and five Ms
   dated 2028, and log T on June 12. The banner points out the date, but **Baselines** says "Back to
   usual", and the limits can be kept for good. A cleaning on June 20 then can't start a baseline.
4. **An export doesn't bring corrected dates back.** Neither of these gives a caution.
   - Log M on June 11 and T on June 13, back up, correct T to June 12, and export. Restore the backup,
     and import the export. T is now there twice, as #12 and #13, and one warning names both.
   - Log T on June 11 and M on June 12, and correct T to June 12. The banner warns of T. Import an
     export of that into a log of just #1–10. T is now ahead of M, and it's "Only ordinary scatter".
5. **A recipe change right after a cleaning can't start a baseline.** Log both on June 11, with no wafer
   between. The second is refused as a start. If it's only marked, the new recipe's wafers are judged by
   the old recipe's limits, so 51 / 50 is "Not back". Nothing says to remove the cleaning first.
6. **After a failed save, a tab can go on failing.** Log a wafer while storage is full, free some, and
   log one in a second tab. The first tab never shows that wafer, and its next one isn't saved either.
   It does keep saying that it couldn't save, but neither tab has the whole log to back up.
7. **An import doesn't question a wild reading, as the form does.** A file that's cut inside its last
   number, so that it ends `101,100,100,100,10`, is imported with a 10 nm spot.
8. **An edited backup can go unnoticed.** If a settled wafer has an earlier reading, limits that are ten
   times too wide are restored with no caution, and T is "Only ordinary scatter". A start that's placed
   after a wafer that doesn't exist is restored too. A wafer after it that day is then refused, with
   "changed in another tab".
