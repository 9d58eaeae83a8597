// Times as they're read off the farm's clock, to the minute. They have no zone, so every day is 24
// hours long.
import time
import ./life { minutes_per_day }

// Minutes since the start of 1970.
pub type WallTime = Int where time.min_millis / 60_000 <= it <= time.max_millis / 60_000

pub fn of(date: time.Date, clock: time.TimeOfDay) -> WallTime {
  date.day_number() * minutes_per_day + clock.hour * 60 + clock.minute
}
