# Reviews

## 2027-01-06, of f76befe
**No bug found.**

### What was tried
- 4,000 random tables and logs against a new model in exact fractions, written for this review:
  mixed dates and times, the edges of the hour and of the day, gaps, and with `--interpolate` or
  without. Shares, days left, run-out dates, the number of gaps, the worst layer and exit codes all
  agreed. So did each report with its `--layer` cut.
- Odd text: a byte-order mark, CRLF and lone CR, ditto and inch marks, notes on several lines, times
  with zones or AM/PM, `nan` and huge numbers, Unicode and control characters in names, empty names
  for `--layer`, and the two ends of the calendar. Each was read rightly or refused.
- The same log twice, two logs joined, the table and the log swapped, a link, a pipe, the report
  piped back in, a closed output, and five time zones.
- Size: 3.2 million rows took 2 s and 810 MB, or 8 s with `--interpolate` and a 1,000 by 400 table.
  50,000 layers, 20,000 `--layer` names and 5,000 logs each took under a second.

### For the owner to decide
These follow README.md and NOTES.md, but could hurt a user. Each was run with examples/table.csv.
Rows are `time,layer,temperature,moisture`, and `;` separates them. The first six give no warning.

1. **`--layer` says nothing of another layer's uncounted readings,** though the bin's line rests on
   that layer. Take `2026-10-01,top,40,14; 2026-10-01,core,40,14; 2027-10-11,core,80,18`, where the
   last year is mistyped. As of 2026-10-12, `--layer top` gives the bin 749.0 days and exits 0, with
   nothing on standard error. The full report warns of the row, and with the right year the bin is
   SPENT. Should the line on standard error name such layers too?
2. **A cool probe hides a hot one that was read an hour before.** As of 2026-10-12,
   `2026-10-11 08:00,top,80,18; 2026-10-11 09:00,top,40,14` has 755.4 days left. With 08:59 for the
   second, it has 7.3. Should so steep a fall be pointed out?
3. **A misspelled name can hide a spent layer.** As of 2026-10-16,
   `2026-10-01,top 1,60,17; 2026-10-11,top1,70,18` gives the bin 9.0 days and exits 0. Spelled alike,
   it's SPENT.
4. **A layer that's first read up to 14 days late gets that time free.** As of 2026-10-16, in a bin
   that's logged from 2026-10-01, `2026-10-14,core,70,18` has 12.0 days left. If it had been like
   that since the bin was filled, it would be spent.
5. **A log in °C is believed against a table in °F.** As of 2026-10-12, `2026-10-01,top,30,16` has
   439.0 days left. Written as 86, it's SPENT.
6. **A file that's cut short in its last number is believed.** As of 2026-10-12,
   `2026-10-01,top,60,16; 2026-10-11,top,60,16.8` has 24.3 days left, and 44.0 if it ends at `16`.
   Should a last line with no line end get a warning?
7. **A probe that fails to 0 is believed, and so is a moisture written as 0.18 for 18%.** As of
   2026-10-12, `2026-10-01,top,70,16; 2026-10-02,top,0,16; 2026-10-11,top,0,16` has 411.0 days left.
   The only warning is the mild one for cooler, or drier, than the table.
8. **Grain far above the table still gets days, and exit code 0.** As of 2026-10-12,
   `2026-10-11,top,140,25` has 7.0 days left. The warning is loud, but a script that goes by the
   exit code won't see it.
9. **Rows that are typed in late can bring back a spent layer,** though the spec says that it stays
   spent. As of 2026-10-31, `2026-10-01,top,60,17` is SPENT. With the same figures added for
   2026-10-15 and 2026-10-29, it has 5.0 days left.
10. **Cold grain can be called spent too soon.** As of 2026-10-24, `2026-10-01,top,30,18` is SPENT,
    though the table gives it 200 days, since a gap in the wettest column is charged at the table's
    shortest life. There's a warning.
