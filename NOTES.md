# Notes

## Open questions about the spec
- **When does a layer's life begin?** Bins are often filled a layer at a time, so it begins at the
  layer's own first reading, and field or truck time before that isn't known. A layer whose log
  starts long after the bin's is pointed out, in case its grain was already there.
- **May a correction lower the used share?** The program saves nothing, and works from the files at
  each run. Rule 2 holds as time passes and new readings are added. Editing the table, changing the
  gap limit or entering a reading for a time that's already been reported on rewrites the past, and
  can move the share either way. That's easy to do by accident, since a date alone is the start of
  its day: report in the evening, add a cooler reading with just today's date, and the share falls,
  which could even revive a layer that was spent that day. Preventing it would take saving each
  report's shares, or holding back a date's reading until its day is over.
- **Which layer is the worst?** The one that runs out first, even if another has used more so far.
- **How fast does grain spoil above the table?** Nothing says, so it's charged at the table's
  shortest life, with a warning that the real loss may be faster.

## Rules that must always hold
1. Every stretch of time uses its share of a layer's life: ten days in conditions that allow forty
   use a quarter.
2. Life that's been used stays used. The used share never falls, and a spent layer stays spent.
3. Warmer or wetter grain never gets more days than cooler or drier grain.
4. Gaps in the log and readings beyond the table are pointed out, and are never free.
5. The days left are what the unused share lasts if the latest conditions hold, and no more.
6. A bin is judged by its worst layer.

## Other rules
- A table entry is from 0.1 to 100,000 days, with at most one decimal place.
- Of layers that are already spent, the worst is the one that ran out earliest. A tie goes to the
  layer that the logs name first.
- Temperatures and moistures are rounded to four decimal places as they're read.
- Blank rows are skipped. Any other row that can't be read stops the run, since skipping it could
  hide a hot reading.
- A quoted cell may run over several lines, unless it also has as many commas as a row. Then it's
  refused, since it may be two stray quotes with readings between them.
- A date with no time is the start of that day, and seconds are dropped.
- Layer names that differ only in case are one layer, shown as it was first spelled.
- Layers are listed in the order that the logs first name them.
- The share is shown to the nearest 0.1%, stops at 100%, and is 100% only for a spent layer. Days
  left are rounded down to a tenth.
- Logs with no readings up to the report's time are refused.
- Each gap has its own warning. A layer's readings beyond one edge of the table share one.
- A layer that's first read more than the gap limit after the bin's first reading gets a warning.
- A layer whose readings are all later than the report has a warning, but no row.
- Every day counts as 24 hours. When the clocks go back, "now" stands still for the repeated hour.
