// Times as they're read off the farm's clock, to the minute. They have no zone, so every day is 24
// hours long.
import time
import zone
import ./life { minutes_per_day }

// Minutes since the start of 1970.
pub type WallTime = Int where time.min_millis / 60_000 <= it <= time.max_millis / 60_000

// The end of the calendar's last day.
pub const calendar_end = time.max_millis / 60_000 + 1

// A time as it's written in a log. A date alone could be any time in the day that begins at
// `start`.
pub data Stamp { start: WallTime, is_date_alone: Bool = false }
  where not is_date_alone or start % minutes_per_day == 0

// Waits are measured from and to this. It may be `calendar_end`, which is past any WallTime.
pub fn Stamp.end(self) -> Int {
  if @is_date_alone { @start + minutes_per_day } else { @start }
}

// The last minute that it could stand for.
pub fn Stamp.last(self) -> Int {
  if @is_date_alone { @end() - 1 } else { @start }
}

pub spec fn Stamp.takes_in(self, other: Stamp) -> Bool {
  @start <= other.start and other.last() <= @last()
}

// It has begun by this minute, and didn't end as long as `limit` before.
pub spec fn Stamp.is_recent_at(self, minute: WallTime, limit: Size) -> Bool {
  @start <= minute < @end() + limit
}

fn of(day: time.Date, clock: time.TimeOfDay) -> WallTime {
  day.day_number() * minutes_per_day + clock.hour * 60 + clock.minute
}

// When the clocks go back, this stands still for the repeated hour, so that no used life returns.
pub fn on_clock(place: zone.Zone, instant: Moment) -> WallTime {
  shown = place.to_local(instant)
  change = place.previous_change(instant + 1s) else return of(shown.date, shown.time)
  before_change = place.to_local(change - 1s)
  max(of(shown.date, shown.time), of(before_change.date, before_change.time))
}

pub const expected_form = "a time such as 2026-10-31 or 2026-10-31 14:30"

// Seconds are dropped.
pub fn parse(text: Str) -> Stamp? {
  if time.Date.parse(text) is some(day) {
    return Stamp { start: day.day_number() * minutes_per_day, is_date_alone: true }
  }

  (day, clock) = text.cut(if text.has('T') { 'T' } else { ' ' })
  Stamp { start: of(try time.Date.parse(day), try time.TimeOfDay.parse(try clock)) }
}

pub fn date(moment: WallTime) -> time.Date {
  time.Date.from_day_number(moment.floor_div(minutes_per_day))
}

// Leaves out the time of day at midnight, as a log of plain dates does.
pub fn show(moment: WallTime) -> Text {
  minutes = moment.floor_mod(minutes_per_day)
  if minutes == 0 { return "{date(moment)}" }
  "{date(moment)} {(minutes / 60).zero_pad(2)}:{(minutes % 60).zero_pad(2)}"
}
