#!/bin/sh
# Runs the built program on a year of hourly readings for 100 layers, newest first.
set -eu

# year_of_rows ORDER STEP LAYERS CELLS
#
# Prints a log for 2026, oldest_first or newest_first, in which each of LAYERS layers has a row every
# STEP minutes. CELLS is awk for the cells after the time. It can use `layer`, which counts from 1,
# and the `minute` of the day.
year_of_rows() {
  awk -v order="$1" -v step="$2" -v layers="$3" -v OFS=, 'BEGIN {
    split("31 28 31 30 31 30 31 31 30 31 30 31", days)
    for (month = 1; month <= 12; month++)
      for (day = 1; day <= days[month]; day++)
        dates[day_count++] = sprintf("2026-%02d-%02d", month, day)

    print "time,layer,temperature,moisture"
    last = day_count * 1440 - step
    for (elapsed = 0; elapsed <= last; elapsed += step) {
      at = (order == "newest_first" ? last - elapsed : elapsed)
      minute = at % 1440
      time = sprintf("%s %02d:%02d", dates[int(at / 1440)], minute / 60, minute % 60)
      for (layer = 1; layer <= layers; layer++) print time, '"$4"'
    }
  }'
}

printf 'temperature,14,16\n40,3650,730\n60,730,365\n' > table
year_of_rows newest_first 60 100 '"L" layer, (layer == 77 ? 60 : 40), 14' > log

"$PROGRAM" --table table log --as-of 2027-01-01 > out

# Rounding doesn't build up over the 8,760 stretches of a layer.
[ "$(grep -c ' 10\.0%  *3285\.0 ' out)" = 99 ]
grep -q '^L77  *50\.0%  *365\.0 ' out
grep -qF 'First to run out: L77 (2028-01-01).' out

# A row for every minute of the year has the most rows in each hour. The one hot probe an hour is
# never out of sight.
year_of_rows oldest_first 1 1 '"top", (minute % 60 ? 40 : 60), 14' > log

"$PROGRAM" --table table log --as-of 2027-01-01 > out
grep -q '^top  *50\.0%  *365\.0 ' out

# A year of hourly readings for 100 layers again, none of them on an entry. Half the layers
# use 1/4 of 1/3650, 1/730, 1/730 and 1/365 a day, and the others 1/2 of 1/730 and of 1/365.
year_of_rows oldest_first 60 100 '"L" layer, (layer % 2 ? "50,15" : "70,13")' > log

"$PROGRAM" --table table log --as-of 2027-01-01 --interpolate > out
[ "$(grep -c ' 52\.5%  *330\.2 .* 695\.2 ' out)" = 50 ]
[ "$(grep -c ' 75\.0%  *121\.6 .* 486\.6 ' out)" = 50 ]

# Two of those layers have the rows and the verdict that they had. The 49 others that are beyond the
# table are named on standard error.
"$PROGRAM" --table table log --as-of 2027-01-01 --interpolate --layer l10 --layer L1 > some 2> err
[ "$(grep -E '^(L[0-9]|- |The bin)' some)" = "$(grep -E '^(L10? |- L10?:|The bin)' out)" ]
[ "$(grep -o '"L[0-9]*"' err | wc -l)" -eq 49 ]

# The same log with a bin column has the same report, though every other row spells the bin another
# way and has a zero-width space in its layer's name. One more row from another bin stops it.
awk -F, -v OFS=, '
  NR == 1 { print $0, "bin"; next }
  NR > 101 && NR % 2 { $2 = $2 "\342\200\213"; print $0, "NORTH\302\2402"; next }
  { print $0, "North 2" }
' log > named
"$PROGRAM" --table table named --as-of 2027-01-01 --interpolate | cmp - out

echo '2027-06-01,L1,50,15,South' >> named
code=0
"$PROGRAM" --table table named --as-of 2027-01-01 > out 2> err || code=$?
[ "$code" = 2 ]
[ ! -s out ]
grep -qF 'named:876002: the logs name more than one bin: "North 2" and "South"' err
