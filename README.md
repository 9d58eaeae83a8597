# grainlife

Tracks how much safe storage life each layer of a grain bin has used, and projects the days it has
left. It reads your own table of safe storage days and the logs of one bin, and saves nothing.

Build it with `stet release -o out/grainlife`, and then:

    $ out/grainlife --table examples/table.csv examples/log.csv --as-of 2026-11-01
    Safe storage life as of 2026-11-01

    Layer   Life used  Days left  Runs out    Temp  Moisture  Last read
    top         45.5%       65.3  2027-01-05    48     15.6%  2026-10-31
    middle      29.2%      311.3  2027-09-08    40     14.8%  2026-10-31
    floor       17.5%      989.8  2029-07-17    28       14%  2026-10-31

    The bin has 65.3 days left if the latest conditions hold. First to run out: top (2027-01-05).

    Warnings
    - floor: 1 reading cooler than the table, on 2026-10-31. Charged as if at the table's edge.
    - middle: gap in the log from 2026-10-11 to 2026-10-31 (20.0 days). The overdue time is charged one step warmer and wetter.

Without `--as-of` the report is for right now. `--max-gap DAYS` sets how long a reading is good for,
which is 14 days unless you say. You can name several logs.

It exits with 0 if every layer has life left, warnings or not, 1 if a layer is spent, 2 for a bad
file or option, and 3 if the report couldn't be written.

## The files
Both are CSV, in UTF-8. Use one temperature unit throughout, either °F or °C.

**The table** has temperatures down the side, moistures across the top and days in every cell. It's
refused if warmer or wetter grain would keep longer. The numbers in examples/ are made up, so use a
table for your own crop.

    temperature,14,16,18
    40,300,200,90
    60,120,40,25

**A log** has these four columns, in any order, and any others are ignored. Its rows can be in any
order too. Times are on the local clock, with no zone. Give each layer a reading on the day it's
filled, since its life is counted from its first reading.

    time,layer,temperature,moisture
    2026-10-01,top,60,16
    2026-10-11 14:30,top,57,15.5

## How time is charged
Ten days in conditions that allow forty use a quarter of a layer's life. Where something isn't
known, the program leans toward more loss.

| Case | Charged at |
|-|-|
| Between table entries | The next warmer row and wetter column. A finer table gives a closer answer. |
| Between two readings, or two for the same time | The warmer temperature with the wetter moisture. |
| Since the latest reading | That reading. |
| A gap: the part of a wait that's past `--max-gap` | One more row warmer and column wetter, or the table's shortest life if that's off the table. There's a warning. |
| Cooler or drier than the table | Its coolest row or driest column, with a warning. |
| Warmer or wetter than the table | Its shortest life, with a warning, since the real loss may be faster still. |
| Readings later than the report | Not counted, with a warning. |

## What's proved, and what's tested
Proved, for any table and any layer's readings in time order:
- The used share is the sum of what each stretch costs, up to 100%. Every minute costs something
  until the layer is spent, including in gaps and beyond the table.
- With the same table and gap limit, the used share never falls as time passes and later readings
  are added, and a spent layer stays spent. Rounding it for display can't make it fall, or show 100%
  for a layer that isn't spent.
- A table entry reads as it was written, and grain above the table gets its shortest life. Warmer or
  wetter grain never gets more days, and nor does a gap.
- If grain stayed no warmer or wetter than the readings around a stretch, it's charged at least what
  the table gives for that grain.
- The forecast ends in the minute that the life would run out at the latest reading.
- No layer has fewer days left than the bin, and the bin is spent exactly when a layer is.
- Every wait between two readings that's over the gap limit is found.

Only tested: reading the files, sorting and merging readings, which entry is picked between entries
or for a gap, the date on which a spent layer ran out, the other warnings, the clock, the report's
text and the exit codes. The whole command is compared with an independent day-by-day model on
generated logs, and is run on a year of hourly readings for 100 layers.
