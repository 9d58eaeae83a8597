# Notes

## Rules that must always hold
1. Every stretch of time uses its share of a layer's life: ten days in conditions that allow forty
   use a quarter. Grain that's exactly on an entry of the table gets exactly that entry's days, with
   `--interpolate` or without.
2. Life that's been used stays used. New rows timed from the last report on, or dated that report's
   day or later with no time, never lower a share or bring back a spent layer. Only a correction
   can: any other row, a changed table or gap limit, or turning `--interpolate` on or off.
3. Warmer or wetter grain never gets more days than cooler or drier grain, however small the
   difference, with `--interpolate` or without: on, between or beyond the entries, in a gap or not.
4. Gaps in the log and readings beyond the table are pointed out, and are never free.
5. The days left are what the unused share lasts if the latest conditions hold, and no more. If
   the latest reading has just today's date, the rest of today is charged like the stretch before
   it.
6. A bin is judged by its worst layer, even one that `--layer` leaves out.
7. A cooler or drier probe never hides one timed under an hour earlier.
8. `--interpolate` never shows a layer with more used or fewer days left than the same run without
   it.
9. `--layer` only chooses what's shown, with `--interpolate` or without. A named layer has exactly
   the figures and warnings that it has in the full report, and every other layer that has a warning
   is named on standard error. A name that's in none of the logs never gives a report.
10. Changing only a name's invisible characters, or the kind or length of its spaces, changes no
    figure and no exit code, unless a line end puts its cell over the limit on commas. Then the file
    is refused.
11. Rows that name different bins never give a report.

## Other rules
**Reading the files**
- A table entry is from 0.1 to 100,000 days, with at most one decimal place.
- Temperatures and moistures are rounded to four decimal places before their limits are checked. No
  moisture is above 100. A log's lower limits hold even in a row that's later than the report. The
  table's headings may have any temperature, and a moisture as low as 0.
- Blank rows are skipped. Any other row that can't be read stops the run, since skipping it could
  hide a hot reading. That includes a row with nothing but an invisible character.
- The limit on a quoted cell's commas holds for every cell of a log or the table, including a
  heading. In a file of four columns or fewer, a cell with an LF is also refused if it has as many
  commas as a row.
- The refusal of two bins names the first bin in the logs and the first that differs from it, with
  the file and line of the second.
- Logs with no readings up to the report's time are refused.

**Time**
- Seconds are dropped, so rows at 08:00:50 and 09:00:10 are an hour apart.
- Every day counts as 24 hours. When the clocks go back, "now" stands still for the repeated hour.

**The report**
- Layers are listed in the order that the logs first name them, and a tie for the worst goes to the
  first listed. Of layers that are already spent, the worst is the one that ran out earliest.
- The share is shown to the nearest 0.1%, and days left are rounded down to a tenth.
- Each gap has its own warning. One that ends at a reading with just today's date is warned of in
  full, to the end of today.
- A layer's readings beyond one edge of the table share one warning.
- A layer whose life begins more than the gap limit after the bin's first layer's gets a warning.
  With a date alone, that goes by the start of the day.
- If several `--layer` names are in none of the logs, the message has them all.
- With `--layer`, the line on standard error lists layers in the order of their first warnings in
  the full report.
