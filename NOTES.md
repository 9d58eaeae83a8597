# Notes

## Open questions about the spec
- **May a late entry lower the used share, or bring a spent layer back?** The spec says never, but
  today it can, with no warning. The program saves nothing, and works from the files at each run, so
  rule 2 holds only while new readings are for the last report's time or later. An earlier reading,
  or a change to the table or the gap limit, rewrites the past. That's easy to do by accident, since
  a date alone is the start of its day. With examples/table.csv, `2026-10-01 12:00,top,80,17` is
  SPENT at 18:00 on 2026-10-12. Add `2026-10-12,top,40,14`, and it has 33.7 days left. The choices:
  - Save each layer's highest share in a file. Only this keeps the rule in every case, but a
    mistyped reading would then stick until someone resets it, as they would for each refill.
  - Take a date alone as the end of its day. That mends the case above, but not yesterday's reading
    entered today. It changes what existing logs mean, and a new reading counts up to a day late.
  - Leave it, and have farmers write the time, as README.md asks.
- **When does a layer's life begin?** Bins are often filled a layer at a time, so it begins at the
  layer's own first reading, and field or truck time before that isn't known. A layer whose log
  starts more than the gap limit after the bin's is pointed out, in case its grain was already
  there. One that starts sooner isn't, so a misspelled name quietly starts a fresh layer, and a
  spent bin can show days left. Every late start could get a warning, or the layers could be listed
  beforehand.
- **Which layer is the worst?** The one that runs out first, even if another has used more so far.
- **How fast does grain spoil above the table?** Nothing says, so it's charged at the table's
  shortest life, with a warning that the real loss may be faster. That's so even for cold grain
  that's only too wet, and for a gap in the wettest column or the warmest row. With
  examples/table.csv, grain at 30° and 17.5% has 200 days, but is spent after 22 with no reading.
  Keeping to the nearest row or column would be gentler, and less safe.

## Rules that must always hold
1. Every stretch of time uses its share of a layer's life: ten days in conditions that allow forty
   use a quarter.
2. Life that's been used stays used. The used share never falls, and a spent layer stays spent.
3. Warmer or wetter grain never gets more days than cooler or drier grain.
4. Gaps in the log and readings beyond the table are pointed out, and are never free.
5. The days left are what the unused share lasts if the latest conditions hold, and no more.
6. A bin is judged by its worst layer.
7. A cooler or drier probe never hides one timed under an hour earlier.

## Other rules
- A table entry is from 0.1 to 100,000 days, with at most one decimal place.
- Of layers that are already spent, the worst is the one that ran out earliest. A tie goes to the
  layer that the logs name first.
- Temperatures and moistures are rounded to four decimal places as they're read.
- Blank rows are skipped. Any other row that can't be read stops the run, since skipping it could
  hide a hot reading.
- A quoted cell may run over several lines, unless it also has as many commas as a row. Then it's
  refused, since it may be two stray quotes with readings between them.
- Seconds are dropped, so rows at 08:00:50 and 09:00:10 are an hour apart.
- Layer names that differ only in case are one layer, shown as it was first spelled.
- Layers are listed in the order that the logs first name them.
- The share is shown to the nearest 0.1%, stops at 100%, and is 100% only for a spent layer. Days
  left are rounded down to a tenth.
- Logs with no readings up to the report's time are refused.
- Each gap has its own warning. A layer's readings beyond one edge of the table share one.
- A layer that's first read more than the gap limit after the bin's first reading gets a warning.
- A layer whose readings are all later than the report has a warning, but no row.
- Every day counts as 24 hours. When the clocks go back, "now" stands still for the repeated hour.
