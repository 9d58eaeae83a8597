// The lemmas behind the claims in logbook.stet.
part of logbook

proof fn times_rise(layer: Layer) {
  claim every j in 0..layer.readings.size {
    every i in 0..j { layer.readings[i].time.start < layer.readings[j].time.start }
  }
}

proof fn old_readings_are_covered(
  old_rows: Entries,
  earlier: Layer,
  then: WallTime,
  new_rows: Entries,
  later: Layer,
  now: WallTime,
) {
  require then <= now and new_rows.follows(old_rows, then)
  require old_rows.is_summed_up_by(earlier, then) and new_rows.is_summed_up_by(later, now)

  claim every reading in earlier.readings { is_covered(reading, later.readings) }

  times_rise(later)
}

proof fn no_reading_is_filled_in(
  old_rows: Entries,
  earlier: Layer,
  then: WallTime,
  new_rows: Entries,
  later: Layer,
  now: WallTime,
) {
  require then <= now and new_rows.follows(old_rows, then)
  require old_rows.is_summed_up_by(earlier, then) and new_rows.is_summed_up_by(later, now)

  claim every reading in later.readings {
    reading.time.start >= then
      or earlier.readings.any(other => other.time.start == reading.time.start)
  }
}

// Both layers are in order, so readings for the same minute are at the same position.
proof fn readings_line_up(earlier: Layer, later: Layer, then: WallTime, count: Int) {
  require 0 <= count <= earlier.readings.size and earlier.latest().time.start <= then
  require every reading in earlier.readings { is_covered(reading, later.readings) }
  require every reading in later.readings {
    reading.time.start >= then
      or earlier.readings.any(other => other.time.start == reading.time.start)
  }

  claim count <= later.readings.size
  claim every i in 0..count { later.readings[i].covers(earlier.readings[i]) }
  decreases count

  times_rise(earlier)
  if count > 0 { readings_line_up(earlier, later, then, count - 1) }
}
