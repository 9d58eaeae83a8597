# Notes

## Open questions about the spec
- Should a layer's name with a line end be refused, however few commas it has? Ditto marks in the
  `layer` column can hold just three, which is under the limit. In a log of four columns,
  `2026-10-01,",80,18`, a lone CR and `2026-10-11,",40,14` are read as one cool row with a garbled
  name. The same goes for a wider log, if the first marked row is short. The ticket sets the limit
  at four and keeps every other answer, so these still give a report.
- Does rule 11 hold for a name with four or more commas? A line end is white space, but a quoted
  cell with both is refused. The refusal wins, since such a cell could hide a row.

## Rules that must always hold
1. Every stretch of time uses its share of a layer's life: ten days in conditions that allow forty
   use a quarter.
2. Life that's been used stays used. New rows timed from the last report on, or dated that report's
   day or later with no time, never lower a share or bring back a spent layer. Only a correction
   can: any other row, a changed table or gap limit, or turning `--interpolate` on or off.
3. Warmer or wetter grain never gets more days than cooler or drier grain, however small the
   difference, with `--interpolate` or without: on, between or beyond the entries, in a gap or not.
4. Gaps in the log and readings beyond the table are pointed out, and are never free. With
   `--layer`, every warning of the full report is either shown, or its layer is named on standard
   error.
5. The days left are what the unused share lasts if the latest conditions hold, and no more. If
   the latest reading has just today's date, the rest of today is charged like the stretch before
   it.
6. A bin is judged by its worst layer, even one that `--layer` leaves out.
7. A cooler or drier probe never hides one timed under an hour earlier.
8. `--interpolate` never shows a layer with more used or fewer days left than the same run without
   it, and grain exactly on an entry gets exactly that entry's days.
9. A layer that's named by `--layer` has exactly the figures and warnings that it has in the full
   report, with `--interpolate` or without.
10. A `--layer` name that's in none of the logs never gives a report.
11. Changing only a name's invisible characters, or the kind or length of its spaces, changes no
    figure and no exit code.
12. Rows that name different bins never give a report.

## Other rules
- A table entry is from 0.1 to 100,000 days, with at most one decimal place.
- With `--interpolate`, a minute's share is rounded up by less than 3 parts in 10^18 of a life. Over
  the longest life, that's under a tenth of a minute.
- Of layers that are already spent, the worst is the one that ran out earliest. A tie goes to the
  layer that the logs name first.
- Temperatures and moistures are rounded to four decimal places as they're read, before their limits
  are checked.
- A temperature below -80 or a moisture below 1 is refused even in a row that's later than the
  report, but not in the table's headings.
- Blank rows are skipped. Any other row that can't be read stops the run, since skipping it could
  hide a hot reading. That includes a row with nothing but an invisible character.
- The limit on a quoted cell's commas holds for headings and for the table too. In a file of four
  columns or fewer, a cell with an LF is also refused if it has as many commas as a row.
- The refusal of two bins names the first bin in the logs and the first that differs from it, with
  the file and line of the second.
- Seconds are dropped, so rows at 08:00:50 and 09:00:10 are an hour apart.
- If several `--layer` names are in none of the logs, the message has them all.
- The line on standard error lists layers in the order of their first warnings in the full report.
- Layers are listed in the order that the logs first name them.
- The share is shown to the nearest 0.1%, stops at 100%, and is 100% only for a spent layer. Days
  left are rounded down to a tenth.
- Logs with no readings up to the report's time are refused.
- Each gap has its own warning. A layer's readings beyond one edge of the table share one.
- A layer whose life begins more than the gap limit after the bin's first layer's gets a warning.
  With a date alone, that goes by the start of the day.
- A gap that ends at a reading with just today's date is warned of in full, to the end of today.
- A layer whose readings are all later than the report has a warning, but no row.
- Every day counts as 24 hours. When the clocks go back, "now" stands still for the repeated hour.
