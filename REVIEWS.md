# Reviews

## 2027-01-06, of f76befe
**No bug found.**

### What was tried
- 4,000 random tables and logs against a new model in exact fractions, written for this review:
  mixed dates and times, the edges of the hour and of the day, gaps, and with `--interpolate` or
  without. Shares, days left, run-out dates, the number of gaps, the worst layer and exit codes all
  agreed. So did each report with its `--layer` cut.
- Odd text: a byte-order mark, CRLF and lone CR, ditto and inch marks, notes on several lines, times
  with zones or AM/PM, `nan` and huge numbers, Unicode and control characters in names, empty names
  for `--layer`, and the two ends of the calendar. Each was read rightly or refused.
- The same log twice, two logs joined, the table and the log swapped, a link, a pipe, the report
  piped back in, a closed output, and five time zones.
- Size: 3.2 million rows took 2 s and 810 MB, or 8 s with `--interpolate` and a 1,000 by 400 table.
  50,000 layers, 20,000 `--layer` names and 5,000 logs each took under a second.

### For the owner to decide
These follow README.md and NOTES.md, but could hurt a user. Each was run with examples/table.csv.
Rows are `time,layer,temperature,moisture`, and `;` separates them. The first six give no warning.

1. **`--layer` says nothing of another layer's uncounted readings,** though the bin's line rests on
   that layer. Take `2026-10-01,top,40,14; 2026-10-01,core,40,14; 2027-10-11,core,80,18`, where the
   last year is mistyped. As of 2026-10-12, `--layer top` gives the bin 749.0 days and exits 0, with
   nothing on standard error. The full report warns of the row, and with the right year the bin is
   SPENT. Should the line on standard error name such layers too?
2. **A cool probe hides a hot one that was read an hour before.** As of 2026-10-12,
   `2026-10-11 08:00,top,80,18; 2026-10-11 09:00,top,40,14` has 755.4 days left. With 08:59 for the
   second, it has 7.3. Should so steep a fall be pointed out?
3. **A misspelled name can hide a spent layer.** As of 2026-10-16,
   `2026-10-01,top 1,60,17; 2026-10-11,top1,70,18` gives the bin 9.0 days and exits 0. Spelled alike,
   it's SPENT.
4. **A layer that's first read up to 14 days late gets that time free.** As of 2026-10-16, in a bin
   that's logged from 2026-10-01, `2026-10-14,core,70,18` has 12.0 days left. If it had been like
   that since the bin was filled, it would be spent.
5. **A log in °C is believed against a table in °F.** As of 2026-10-12, `2026-10-01,top,30,16` has
   439.0 days left. Written as 86, it's SPENT.
6. **A file that's cut short in its last number is believed.** As of 2026-10-12,
   `2026-10-01,top,60,16; 2026-10-11,top,60,16.8` has 24.3 days left, and 44.0 if it ends at `16`.
   Should a last line with no line end get a warning?
7. **A probe that fails to 0 is believed, and so is a moisture written as 0.18 for 18%.** As of
   2026-10-12, `2026-10-01,top,70,16; 2026-10-02,top,0,16; 2026-10-11,top,0,16` has 411.0 days left.
   The only warning is the mild one for cooler, or drier, than the table.
8. **Grain far above the table still gets days, and exit code 0.** As of 2026-10-12,
   `2026-10-11,top,140,25` has 7.0 days left. The warning is loud, but a script that goes by the
   exit code won't see it.
9. **Rows that are typed in late can bring back a spent layer,** though the spec says that it stays
   spent. As of 2026-10-31, `2026-10-01,top,60,17` is SPENT. With the same figures added for
   2026-10-15 and 2026-10-29, it has 5.0 days left.
10. **Cold grain can be called spent too soon.** As of 2026-10-24, `2026-10-01,top,30,18` is SPENT,
    though the table gives it 200 days, since a gap in the wettest column is charged at the table's
    shortest life. There's a warning.

## 2027-01-06, second review, of 1f6ffe9
**No bug found.** This one looked at what the first didn't: the printed words, the clock's changes,
the options, and two oddities at once.

### What was tried
- 3,000 random farms against a new model of the text: every warning's words, dates and order, the
  Temp, Moisture, Safe days and Last read columns, and `--layer`'s line on standard error. They had
  shuffled tables and columns, split logs, a leap day, and dates before 1970. All agreed.
- 20,000 runs with a damaged table or log, including extreme numbers and dates. None panicked, and
  each gave either a report or a refusal.
- "Now" in about 600 time zones against `date`, and during and around both changes of the clocks. It
  stands still for the repeated hour, as NOTES.md says. `TZ=localtime` and a `right/` zone are
  refused, with a message.
- Options given twice, the ends of `--max-gap`, a name with a dash (which needs `--layer=-1`, as the
  message says), accents typed two ways, a file name that isn't UTF-8, and a full or closed stream.
- Size: 700,000 gap warnings, a million rows in one minute, and 876,000 rows with Cyrillic names each
  took under a second. With 40 ignored columns, 876,000 rows (189 MB) took 1.2 s but 2 GB.

### For the owner to decide
These are in addition to the ten above, and are written the same way. All but 11 and 17 give no
warning.

11. **During a gap, the days left are more than the program will allow.** The forecast goes by the
    latest reading, but overdue time is charged faster. As of 2026-10-20, `2026-10-01,top,50,16` has
    91.2 days left, and with no new row it's SPENT 27 days later. At the start of 2026-11-15 it has
    2.1 days, and by 16:00 it's SPENT. Should the gap's warning give that earlier date?
12. **A table on its side is believed if its corner says "temperature",** which is a natural label
    for a top row of temperatures. In °C the two ranges overlap, so nothing is beyond the table. Take
    the table `temperature,5,10,15,20; 14,1200,700,400,220; 16,450,250,130,70; 18,200,100,50,25`. As
    of 2026-10-12, `2026-10-01,top,14,18` has 209.0 days left, and 39.0 with the table upright.
13. **Two bins in one log are taken for one,** since a `bin` column is ignored. Bin A's top is
    `70,17` at 08:00 on 2026-10-01 and 2026-10-11, and bin B's is `40,14` at 10:00 on those days. As
    of 2026-10-12, there's one row with 376.2 days left. A alone has 9.3. Should a `bin` column with
    more than one value be refused?
14. **Names that look the same can be two layers,** which makes case 3 hard to spot. Write its second
    name as `top 1` with a no-break space, or add an invisible U+200E, and the report has two rows
    that look alike, 9.0 days and exit 0, in place of SPENT. Turkish `iç` and `İç` are two layers as
    well, since case goes by Unicode's default, which pairs i with I.
15. **Two ditto marks can still hide a row, if there's a second slip.** With the extra columns
    `fan,note`, take `2026-10-01,top,40,14,on,"; 2026-10-11,top,80,18,"`, whose second row is a cell
    short. As of 2026-10-12 it has 749.0 days left, and without the marks it's SPENT. The same goes
    for two full rows with a lone CR between them. Should a quoted cell be refused when one of its
    later lines starts like a row?
16. **When the clocks go forward, a cool probe can hide one read four minutes before.** As of
    2026-03-09, `2026-03-08 01:58,top,80,18; 2026-03-08 03:02,top,40,14` has 754.9 days left. Four
    minutes apart on any other night, it has 7.0.
17. **A second `--table` or `--as-of` replaces the first, and nothing says so.** The report doesn't
    name its table either, so one for the wrong crop is easy to miss. As of 2026-10-12,
    `2026-10-01,top,50,16` has 109.0 days left. Add a second `-t` with `temperature,14,16; 60,900,400`,
    and it has 389.0, with only the mild warning for cooler grain.
