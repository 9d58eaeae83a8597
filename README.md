# grainlife

grainlife is a terminal command that tells a farmer how long the grain in a bin will keep. Stored
grain spoils faster the warmer and wetter it is, so each day uses up a share of its safe storage
life. You give the command your own table of safe storage days, and logs of the temperature and
moisture of each layer in one bin. It reports how much life each layer has used, how many days it
has left, and which layer will run out first. It saves nothing.

It's proved that time is charged as described below, that used life stays used, that a bin is judged
by its worst layer, and that gaps and readings beyond the table get warnings. Reading the files and
wording the report are only tested. The last section says just what the proofs cover.

## Getting a report
Build the command with `stet release -o out/grainlife`, and run it on the example files:

    $ out/grainlife --table examples/table.csv examples/log.csv --as-of 2026-11-01
    Safe storage life as of 2026-11-01

    Layer   Life used  Days left  Runs out    Temp  Moisture  Last read
    top         46.5%       64.1  2027-01-04    48     15.6%  2026-10-31
    middle      30.1%      307.4  2027-09-04    40     14.8%  2026-10-31
    floor       18.5%      977.5  2029-07-05    28       14%  2026-10-31

    The bin has 64.1 days left if the latest conditions hold. First to run out: top (2027-01-04).

    Warnings
    - floor: 1 reading cooler than the table, on 2026-10-31. Charged as if at the table's edge.
    - middle: gap in the log from 2026-10-11 to 2026-10-31 (20.0 days). The overdue time is charged one step warmer and wetter.

Here the top layer has used 46.5% of its life. If it stays at 48° and 15.6% moisture, the rest will
last 64.1 days. A bin is judged by its worst layer, so that's what the bin has left too. The
warnings point out where the figures rest on something that your log or your table doesn't cover.

Without `--as-of` the report is for right now. `--max-gap DAYS` sets how long a reading is good for,
which is 14 days unless you say. `--interpolate` reads between the table's entries, and
`--layer NAME` shows only some layers, as described below. You can name several logs.

The command exits with 0 if every layer has life left, warnings or not, 1 if a layer is spent, 2 for
a bad file or option, and 3 if the report couldn't be written.

## The files
The table and the logs are CSV, in UTF-8. Use one temperature unit throughout, either °F or °C.

**The table** has temperatures down the side, moistures across the top and days in every cell. It's
refused if warmer or wetter grain would keep longer. The numbers in examples/ are made up, so use a
table for your own crop.

    temperature,14,16,18
    40,300,200,90
    60,120,40,25

**A log** has these four columns, in any order. Its rows can be in any order too. Times are on the
local clock, with no zone. Give each layer a reading on the day it's filled, since its life is
counted from its first reading. A log with no rows below its header is refused, since its export may
have failed.

    time,layer,temperature,moisture
    2026-10-01,top,60,16
    2026-10-11 14:30,top,57,15.5

## How time is charged
Ten days in conditions that allow forty use a quarter of a layer's life. Where something isn't
known, the program leans toward more loss.

| Case | Charged at |
|-|-|
| Between table entries | The next warmer row and wetter column. A finer table, or `--interpolate`, gives a closer answer. |
| Between two readings, or two for the same time | The warmer temperature with the wetter moisture. |
| A row with a time | The warmest and wettest of itself and the layer's timed rows, as written, less than an hour before it. The report shows those figures too. |
| A day that has a row with a date alone | The warmest with the wettest of that layer's rows for the day, as one reading at the day's end. |
| Since the latest reading | That reading. |
| A gap: the part of a wait that's past `--max-gap` | One more row warmer and column wetter, or the table's shortest life if that's off the table. There's a warning. |
| Cooler or drier than the table | Its coolest row or driest column, with a warning. |
| Warmer or wetter than the table | Its shortest life, with a warning, since the real loss may be faster still. |
| Readings later than the report | Not counted, with a warning. |

A date alone could be any time that day, so it never makes the day cheaper. The row counts from the
start of its day, and so does the layer's life if that's its first day. A report on that day shows
it as the latest reading, with the share used so far. The days left allow for the rest of the day
being charged like the stretch before it, so the run-out date doesn't move overnight. Waits are
measured from and to the day's end, though the reading is shown by its own date. A row timed 00:00
on the next day is a separate, later reading. `--as-of` with a date alone is the start of that day.

## Reading between the entries
With `--interpolate`, a reading is blended from the entries around it, and not rounded up to one.

    $ out/grainlife --table examples/table.csv examples/log.csv --as-of 2026-11-01 --interpolate
    Safe storage life as of 2026-11-01 (interpolated)

    Layer   Life used  Days left  Runs out    Temp  Moisture  Safe days  Last read
    top         42.9%       91.7  2027-01-31    48     15.6%      160.6  2026-10-31
    middle      28.8%      342.1  2027-10-09    40     14.8%      480.4  2026-10-31
    floor       13.2%     1041.2  2029-09-07    28       14%     1200.0  2026-10-31

    The bin has 91.7 days left if the latest conditions hold. First to run out: top (2027-01-31).

    Warnings
    - floor: 1 reading cooler than the table, on 2026-10-31. Charged as if at the table's edge.
    - middle: gap in the log from 2026-10-11 to 2026-10-31 (20.0 days). The overdue time is charged one step warmer and wetter.

"Safe days" is what fresh grain would have at the temperature and moisture shown, for you to check
against your table. It takes no account of gaps. **Turning the option on or off is a correction,**
like changing the table, so compare a report only with others that were made the same way.

The same figures are read as without it, but these cases change, for charge and forecast alike:

| Case | Charged at |
|-|-|
| Between table entries | A blend of the share of life that a day uses at each. The two rows and the two columns are weighted by nearness, and an entry's weight is its row's times its column's. So 55° and 15% uses 0.5/200 + 0.5/90 a day, and lasts 124.1 days. |
| Cooler or drier than the table | Its coolest row or driest column, with a warning. The other figure is still blended. |
| Warmer or wetter than the table | A blend toward its shortest life, with a warning. That's reached as far past the last row or column as that is from the one before it, or at once if there's only one. So 85° and 14% uses 0.5/45 + 0.5/8 a day. |
| A gap | The same weights, with each entry one row warmer and one column wetter, or the shortest life if that's off the table. The warning names the shortest life only if every entry with any weight is off it. |

## Showing only some layers
`--layer NAME` cuts the report down to that layer's row and warnings. Give it once for each layer,
with the whole name in any case, and put quotes around a name that has spaces.

    $ out/grainlife --table examples/table.csv examples/log.csv --as-of 2026-11-01 --layer middle --layer floor
    Safe storage life as of 2026-11-01

    Layer   Life used  Days left  Runs out    Temp  Moisture  Last read
    middle      30.1%      307.4  2027-09-04    40     14.8%  2026-10-31
    floor       18.5%      977.5  2029-07-05    28       14%  2026-10-31

    The bin has 64.1 days left if the latest conditions hold. First to run out: top (2027-01-04).

    Warnings
    - floor: 1 reading cooler than the table, on 2026-10-31. Charged as if at the table's edge.
    - middle: gap in the log from 2026-10-11 to 2026-10-31 (20.0 days). The overdue time is charged one step warmer and wetter.

**The bin's line and the exit code still go by the whole bin,** so the first to run out may be a
layer that isn't shown, as it is here. If any that aren't shown have a warning, one line on
standard error names them, after the report. That includes a layer with no row, whose readings are
all later than the report.

A name that's in none of the logs is refused. So is a run where none of the named layers has a
reading by the report's time.

## Bins, names and notes in a log
**A log may also have one `bin` column,** with its heading in any case. A run whose rows name more
than one bin is refused, in one log or across several, even if a row is later than the report. An
empty cell names no bin. Other headings, such as `silo`, are still ignored, so two bins that are
told apart only by such a column are read as one.

**Names** of layers and bins are compared without regard to case, in the logs and for `--layer`.
Invisible characters (Unicode's default-ignorable ones, such as U+200B) are left out. Then any run
of white space counts as one space, or as none at either end. A name with nothing left counts as
empty, which is refused for a layer. A layer is shown as it was first spelled.

**A quoted note may have a line end, or four or more commas, but not both.** A column of notes is
ignored, but a cell with both is refused, however wide the log is, since it could be two ditto marks
(`"`) with a row between them. A line end is an LF or a CR.

## Limits
- **Corrections can lower the share.** Nothing is saved, so each report is worked out afresh. New
  rows that are timed from your last report on, or dated that day or later with no time, never lower
  a share or bring back a spent layer. Any other row for a time that's been reported on is a
  correction, and may do either, as may a changed table or gap limit, or turning `--interpolate` on
  or off. That's how typing in last month's notebook undoes a gap's charge.
- **Life begins at a layer's first reading,** so time in the field or the truck isn't counted.
- **A misspelled name is another layer.** "top 1" and "top1" are two layers, each with part of the
  loss.
- **Probes that are read an hour or more apart need their own layer names.** Otherwise the later one
  is taken for the same grain, and a cool probe hides a hot one.
- **Leave out a failed probe's rows,** so that they count as a gap. A log with a temperature below
  -80, in either unit, is refused. A probe that fails to a likelier number, such as 0, is believed.
- **Write a moisture as a percentage,** so 18 for 18%. A log with a moisture below 1, such as 0.18
  or a dead meter's 0, is refused.
- **A last line with no line end is accepted,** so a file that was cut short, with 16 for 16.8,
  isn't noticed.
- **The worst layer is the first to run out,** even if another has used more so far.
- **Grain above the table is charged at the table's shortest life,** or toward it with
  `--interpolate`. The real loss may be faster. It may also be much slower, for cold grain that's
  only too wet, or has a gap in the wettest column.
- **A log in °C is believed against a table in °F.** So is a table on its side, if its corner says
  "temperature".
- **During a gap, the days left assume that readings resume.** With none, the layer can be spent
  much sooner, since overdue time is charged faster.
- **When the clocks go forward, rows minutes apart can count as over an hour apart.** A cool probe
  can then hide a hot one.
- **A second `--table`, `--as-of` or `--max-gap` replaces the first,** and nothing says so.
- **Ditto marks in the `layer` column can still hide a row,** if there's also a short row or a lone
  CR. The report then has a layer with a garbled name.

## Finding your way in the code
A run goes through these modules of src/, and main.stet ties them together.

| Job | Modules |
|-|-|
| Read the table and the logs | table_file, log_file, cells |
| File one bin's rows under their layers | logbook, names |
| Merge a layer's rows into readings | history |
| Find how fast grain uses its life | policy, storage_table, blend, place |
| Charge and forecast each layer, and find the warnings | assessment, life, layer, bin, warnings |
| Choose the layers to show, and print them | excerpt, report |

An *entry* is a cell of the table. A *row* is what a log says, and a layer's *readings* are what its
rows are merged into. A module ends with the rules that it proves, and the lemmas behind those are
in src/proofs/. The tests in src/end_to_end/ run the whole command, with a file for each rule, and
src/model.tests is the slow model that they compare it with. To check a change, run `stet prove
--thorough` and then `stet test --thorough --scripts`.

## What's proved, and what's tested
The proofs are for any table and any rows, in any order, with `--interpolate` or without, and for
runs that finish. They start once the files' text has been read into numbers, and end with the
figures and warnings that are handed over for printing. **That the printed rows and the bin's line
show the right layers and figures is only tested.**

### Proved: charging
- Each row that's been read is filed under its layer. No row that's filed is below -80° or 1%
  moisture, and every log that's accepted has a row.
- Rows that name different bins never give a report, in one log or across several.
- Only rows that are later than the report are left out.
- A layer's rows for one minute count as the warmest and wettest of them. So do its rows for a whole
  day, if one has a date alone.
- A timed row counts as the warmest and wettest of the timed rows in the hour up to it. So no probe
  hides one that was timed under an hour earlier.
- The used share is the sum of what each minute up to the report costs, up to 100%. A stretch uses
  its exact share, rounded up. Every minute costs something until the layer is spent, including in
  gaps and beyond the table.
- Without `--interpolate`, the entry that's read is the one under "How time is charged": on,
  between, below or above the entries, and for a gap. With it, the blend is the one under "Reading
  between the entries", rounded up by less than 3 parts in 10^18 of a life for each minute. Over the
  longest life, that's under a tenth of a minute.
- With the same share used, warmer or wetter grain never gets more days, in a gap or not.
- Grain that's exactly on an entry gets exactly that entry's days.
- With `--interpolate`, no layer has used more, has fewer days left or runs out sooner than in the
  same run without it.
- A gap never costs less than measured time. If the table's days fall at each step warmer and
  wetter, it costs more, unless the grain is spent or already rounds up to the shortest life.
- If grain stayed no warmer or wetter than the readings around a stretch, it's charged at least what
  the table gives for that grain.

### Proved: used life stays used
- From one report to a later one, with the same table, gap limit and choice of `--interpolate`, no
  layer drops out, no share falls, and a spent layer or bin stays spent.
- That holds when you add rows that are timed from the earlier report on, or dated that day or later
  with no time. It also holds for a new row with the same time, or date alone, as an old row of its
  layer. It doesn't hold for other corrections.
- Rounding a share for display can't make it fall, or show 100% for a layer that isn't spent.

### Proved: the forecast and the bin
- The forecast ends in the minute that the life would run out at the latest reading, after the rest
  of today if that reading has just today's date. For a spent layer, it's the minute that it ran
  out.
- With the same readings, that minute doesn't move from one report to the next until there's a gap.
- The safe days are how long fresh grain would last at the latest reading.
- Every layer that has a row by the report's time is judged, from its own rows. No layer has fewer
  days left than the one that's picked as the worst.
- Once the report is printed, the run ends as spent exactly when a layer is, even one that `--layer`
  leaves out.

### Proved: warnings
- Each wait that's over the gap limit gets a warning, including that of a log that has stopped. So
  every minute of a layer's life with no recent reading is within a warning's dates. A date alone
  is recent from the start of its day until the gap limit after its end.
- Each counted row that's beyond an edge of the table is within the dates of a warning that says so.
  The same goes for each row that's too late to count.
- A gap's warning goes by the entry that the gap is charged at: the next step, or the shortest life.
  For a blend, it's the shortest life just when no entry with any weight has a next step.
- A line is printed for every warning, or with `--layer`, for each of the named layers' warnings.

### Proved: showing only some layers
- The figures and warnings that are picked for printing are just those of the named layers, exactly
  as they are for the full report and in the same order. With no `--layer`, all are picked.
- A name that matches no layer that was read from the logs never gives a report.
- If any warning is left out, its layer is among those picked for naming, and a line goes to
  standard error. That the line has those names is only tested.

### Only tested
- Reading the files, the options and the clock is only tested, including which times are a date
  alone, and that good files and good `--layer` names aren't refused.
- Only tests check which names count as the same or as empty, and so that invisible characters and
  spaces change no figure.
- Ties, the order of the layers and the numbers of the exit codes are only tested.
- Only tests check that a late start's warning reaches the report, and that no warning is a false
  alarm.
- The printed text is only tested: the rows, the bin's line, what each warning and message says, and
  that nothing more is printed.

The whole report is compared with an independent model in exact fractions. That's done on generated
tables of up to 5 by 5 entries, and logs of up to six layers that mix times with dates alone and can
span many months. A blend's rounding may cost a minute that the exact model keeps, and the
comparison allows for just that. The command is also run on a year of hourly readings for 100
layers, with `--interpolate` and without, and a year of readings a minute apart for one.

Every run checks that the table which was read is full and in order, and never gives worse grain
more days. That isn't proved.
