// The lemmas behind the claims in history.stet.
part of history

proof fn timed_reading_adds_up(
  history: History,
  now: WallTime,
  rows: [Reading],
  timed: [Reading],
  reading: Reading,
) {
  require every row in history.rows {
    if row.time.start <= now and not row.time.is_date_alone { is_covered(row, timed) }
  }

  require every row in rows {
    history.rows.has(row) and row.time.start <= now and not row.time.is_date_alone
  }

  require every one in timed { comes_from(one, rows) }
  require any one in timed { one.time == reading.time }
  require is_worst_of_hour(reading, timed)

  claim history.adds_up_to(reading, now)
}

// The pieces are the timed readings and the dated rows, which `sort_and_merge` merges into the
// readings.
proof fn merged_reading_adds_up(
  history: History,
  now: WallTime,
  pieces: [Reading],
  readings: [Reading],
  reading: Reading,
) {
  require every row in history.rows {
    if row.time.start <= now {
      if row.time.is_date_alone {
        pieces.has(row)
      } else {
        any piece in pieces { piece.time == row.time }
      }
    }
  }

  require every piece in pieces {
    if piece.time.is_date_alone {
      history.rows.has(piece) and piece.time.start <= now
    } else {
      history.adds_up_to(piece, now)
    }
  }

  require every i in 1..readings.size { readings[i - 1].time.last() < readings[i].time.start }
  require every piece in pieces { is_covered(piece, readings) }
  require readings.has(reading) and comes_from(reading, pieces)

  claim history.adds_up_to(reading, now)

  prove every piece in pieces {
    if reading.time.takes_in(piece.time) { is_no_worse(piece.conditions, reading.conditions) }
  } by {
    times_rise(readings)
  }

  prove every row in history.rows {
    if history.counts_toward(row, reading.time, now) {
      is_no_worse(row.conditions, reading.conditions)
    }
  } by {
    if history.rows.first_where(
      other => other.time.start <= now
        and reading.time.takes_in(other.time)
        and (row.time == other.time or is_in_hour_before(row.time, other.time))
    ) is some(other) {
      if not row.time.is_date_alone {
        prove history.counts_toward(row, other.time, now)
        prove any piece in pieces {
          piece.time == other.time and is_no_worse(row.conditions, piece.conditions)
        }
      }
    }
  }

  prove every piece in pieces {
    if reading.time.takes_in(piece.time) {
      any row in history.rows {
        history.counts_toward(row, reading.time, now)
          and row.conditions.temperature == piece.conditions.temperature
      }
        and any row in history.rows {
          history.counts_toward(row, reading.time, now)
            and row.conditions.moisture == piece.conditions.moisture
        }
    }
  }
}

proof fn old_readings_are_covered(
  old_history: History,
  earlier: Layer,
  then: WallTime,
  new_history: History,
  later: Layer,
  now: WallTime,
) {
  require then <= now and new_history.follows(old_history, then)
  require old_history.is_summed_up_by(earlier, then) and new_history.is_summed_up_by(later, now)

  claim every reading in earlier.readings { is_covered(reading, later.readings) }
}

proof fn no_reading_is_filled_in(
  old_history: History,
  earlier: Layer,
  then: WallTime,
  new_history: History,
  later: Layer,
  now: WallTime,
) {
  require then <= now and new_history.follows(old_history, then)
  require old_history.is_summed_up_by(earlier, then) and new_history.is_summed_up_by(later, now)

  claim every reading in later.readings {
    reading.time.last() >= then or any was in earlier.readings { was.time == reading.time }
  }

  prove every reading in later.readings {
    reading.time.last() >= then or any was in earlier.readings { was.time == reading.time }
  } by {
    if reading.time.last() < then {
      prove any row in new_history.rows { row.time == reading.time }
      prove any row in old_history.rows { row.time == reading.time }
      if earlier.readings.first_where(was => was.time.takes_in(reading.time)) is some(was) {
        prove any row in new_history.rows { row.time == was.time }
        times_rise(later.readings)
      }
    }
  }
}
