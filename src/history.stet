// Merges the rows that were logged for one layer into the readings that it's charged by.
import ./conditions { Conditions, is_no_worse }
import ./layer { Layer, Reading, times_rise, used_life_stays_used }
import ./policy { Policy }
import ./wall_time { Stamp, WallTime }

part proofs/history

// A layer's name as it was first spelled, and its rows as they were read. Unlike a Layer's
// readings, these are in any order, may share a time and may be later than the report.
pub data History { name: Text, rows: List<Reading> = [] }

pub spec fn History.has_started(self, now: WallTime) -> Bool {
  any row in @rows { row.time.start <= now }
}

// The layer has all of these rows up to that time, and nothing else.
pub spec fn History.is_summed_up_by(self, layer: Layer, now: WallTime) -> Bool {
  layer.name == @name
    and every row in @rows {
      if row.time.start <= now {
        any reading in layer.readings { reading.time.takes_in(row.time) }
      }
    }
    and every reading in layer.readings { @adds_up_to(reading, now) }
}

// The reading has the time of one of these rows, and the warmest and wettest that count toward it.
pub spec fn History.adds_up_to(self, reading: Reading, now: WallTime) -> Bool {
  reading.time.start <= now
    and any row in @rows { row.time == reading.time }
    and every row in @rows {
      if @counts_toward(row, reading.time, now) { is_no_worse(row.conditions, reading.conditions) }
    }
    and any row in @rows {
      @counts_toward(row, reading.time, now)
        and row.conditions.temperature == reading.conditions.temperature
    }
    and any row in @rows {
      @counts_toward(row, reading.time, now)
        and row.conditions.moisture == reading.conditions.moisture
    }
}

// A row counts toward the reading for its own minute or day, and toward that of each timed row in
// the hour after it.
pub spec fn History.counts_toward(self, row: Reading, time: Stamp, now: WallTime) -> Bool {
  any other in @rows {
    other.time.start <= now
      and time.takes_in(other.time)
      and (row.time == other.time or is_in_hour_before(row.time, other.time))
  }
}

pub spec fn is_in_hour_before(earlier: Stamp, later: Stamp) -> Bool {
  not earlier.is_date_alone and not later.is_date_alone and 0 <= later.start - earlier.start < 60
}

spec fn is_covered(row: Reading, readings: [Reading]) -> Bool {
  any reading in readings { reading.covers(row) }
}

// The reading has a row's time, and its temperature and its moisture were each logged within that.
spec fn comes_from(reading: Reading, rows: [Reading]) -> Bool {
  Conditions { temperature, moisture } = reading.conditions
  rows.any(row => row.time == reading.time)
    and rows.any(
      row => reading.time.takes_in(row.time) and row.conditions.temperature == temperature
    )
    and rows.any(row => reading.time.takes_in(row.time) and row.conditions.moisture == moisture)
}

// Each is timed, and is for a later minute than all those before it.
spec fn are_timed_in_order(readings: [Reading]) -> Bool {
  every j, reading in readings {
    not reading.time.is_date_alone
      and every i in 0..j { readings[i].time.start < reading.time.start }
  }
}

// It has the warmest and the wettest of these rows from the hour up to it.
spec fn is_worst_of_hour(reading: Reading, rows: [Reading]) -> Bool {
  Conditions { temperature, moisture } = reading.conditions
  every row in rows {
    if is_in_hour_before(row.time, reading.time) { is_no_worse(row.conditions, reading.conditions) }
  }
    and any row in rows {
      is_in_hour_before(row.time, reading.time) and row.conditions.temperature == temperature
    }
    and any row in rows {
      is_in_hour_before(row.time, reading.time) and row.conditions.moisture == moisture
    }
}

// Returns none if the layer has no row by that time.
pub fn History.layer_at(self, now: WallTime) -> Layer? {
  claim never panics
  claim (result is not none) == @has_started(now)
  claim if result is some(layer) { @is_summed_up_by(layer, now) }

  timed = @timed_readings(now)
  dated = @rows.filter(row => row.time.start <= now and row.time.is_date_alone)
  spec pieces = timed + dated
  readings = sort_and_merge(timed + dated)

  prove every reading in readings { @adds_up_to(reading, now) } by {
    merged_reading_adds_up(self, now, pieces, readings, reading)
  }

  if readings.is_empty() { none } else { Layer { name: @name, readings } }
}

// One reading for each minute that has a timed row.
fn History.timed_readings(self, now: WallTime) -> List<Reading> {
  claim every row in @rows {
    if row.time.start <= now and not row.time.is_date_alone {
      any reading in result { reading.time == row.time }
    }
  }

  claim every reading in result { not reading.time.is_date_alone and @adds_up_to(reading, now) }

  rows = @rows.filter(row => row.time.start <= now and not row.time.is_date_alone)
  spec written = rows
  timed = sort_and_merge(rows)
  var readings = List<Reading>()
  for at in 0..timed.size {
    invariant readings.size == at

    reading = with_hour_before(timed, at)
    proof timed_reading_adds_up(self, now, written, timed, reading)
    readings.push(reading)
  }

  readings
}

// A layer's probes are read one after another, so a timed reading counts as the worst of itself and
// those less than an hour before it. There's one for each minute at most, so the search is short.
fn with_hour_before(timed: [Reading], at: Size) -> Reading {
  proved require at < timed.size and are_timed_in_order(timed)

  claim result.time == timed[at].time and is_worst_of_hour(result, timed)

  var reading = timed[at], first = at
  while first > 0 and reading.time.start - timed[first - 1].time.start < 60 {
    first -= 1
    reading.conditions = reading.conditions.worst_with(timed[first].conditions)
  }

  reading
}

// Readings for the same minute, such as those of several sensors, become one with the worst of
// each. So do all of a day's readings, if one of them has a date alone.
fn sort_and_merge(take rows: List<Reading>) -> List<Reading> {
  claim every i in 1..result.size { result[i - 1].time.last() < result[i].time.start }
  claim every row in old rows { is_covered(row, result) }
  claim every reading in result { comes_from(reading, old rows) }

  rows.sort_by(row => row.time.start)
  var readings = List<Reading>()
  for at, row in rows {
    invariant (at == 0) == readings.is_empty()
    invariant at == 0 or readings[readings.size - 1].time.start <= rows[at - 1].time.start
    invariant every i in 0..at { is_covered(rows[i], readings) }
    invariant every reading in readings { comes_from(reading, rows) }

    if edit readings.last() is some(latest) and row.time.start <= latest.time.last() {
      if row.time.is_date_alone { latest.time = row.time }
      latest.conditions = latest.conditions.worst_with(row.conditions)
    } else {
      readings.push(row)
    }
  }

  readings
}

// Whatever a later probe says, the reading that it's part of is as warm and as wet as each probe
// that was timed under an hour before it.
pub proof fn no_probe_is_hidden(
  history: History,
  layer: Layer,
  now: WallTime,
  first: Reading,
  second: Reading,
) {
  require history.is_summed_up_by(layer, now)
  require history.rows.has(first) and history.rows.has(second)
  require not first.time.is_date_alone and not second.time.is_date_alone
  require first.time.start <= second.time.start <= min(first.time.start + 59, now)

  claim layer.readings.last_where(reading => reading.time.start <= second.time.start)
      is some(reading)
    and is_no_worse(first.conditions, reading.conditions)

  times_rise(layer.readings)
}

// These rows include the earlier ones, in any order. Each new one is timed from `then` on, has a
// date alone that's that day's or later, or repeats the time of an old one. Any other is a
// correction.
pub spec fn History.follows(self, earlier: History, then: WallTime) -> Bool {
  earlier.rows.all(row => @rows.has(row)) and every row in @rows {
    row.time.start >= then
      or (row.time.is_date_alone and then - row.time.start < 24 * 60)
      or earlier.rows.any(other => other.time == row.time)
  }
}

// This carries `used_life_stays_used` from a layer's readings back to the rows of its log.
pub proof fn new_rows_give_no_life_back(
  policy: Policy,
  old_history: History,
  earlier: Layer,
  then: WallTime,
  new_history: History,
  later: Layer,
  now: WallTime,
) {
  require then <= now and new_history.follows(old_history, then)
  require old_history.is_summed_up_by(earlier, then) and new_history.is_summed_up_by(later, now)

  claim later.cost_until(policy, now) >= earlier.cost_until(policy, then)
  claim later.life_at(policy, now).used >= earlier.life_at(policy, then).used

  old_readings_are_covered(old_history, earlier, then, new_history, later, now)
  no_reading_is_filled_in(old_history, earlier, then, new_history, later, now)
  used_life_stays_used(policy, earlier, then, later, now)
}
