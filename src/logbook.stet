// Gathers the readings of one bin from CSV logs, whose rows may be in any order.
import ./cells { Row, plain, read_rows }
import ./conditions { Conditions, Percent, Temperature, is_no_worse }
import ./layer { Layer, Reading, times_rise, used_life_stays_used }
import ./names { is_blank, name_key }
import ./policy { Policy }
import ./wall_time { Stamp, WallTime }

part proofs/logbook

// A layer's rows as they were read, and its name as it was first spelled.
pub data History { name: Text, rows: List<Reading> = [] }

pub type Logbook {
  pub readonly by_layer: Map<Text, History>,
  bin: Text? = none,  // as written in the first row that names one
}
  // A layer is filed under its own name, so no two layers have the same one.
  claim every key, history in @by_layer { key == name_key(history.name) }

  // No row is colder than grain can be, so a failed probe's code is never charged as a reading.
  claim every _, history in @by_layer { history.rows.all(row => row.conditions.temperature >= -80) }

  // Nor is any drier than grain can be, as a fraction or a dead meter's 0 would be.
  claim every _, history in @by_layer { history.rows.all(row => row.conditions.moisture >= 1) }

pub fn Logbook.new() -> Logbook { Logbook { by_layer: Map() } }

pub fn Logbook.has_layer(self, name: Str) -> Bool { @by_layer.has(name_key(name)) }

data Columns { time: Size, layer: Size, temperature: Size, moisture: Size, bin: Size? }

// In either unit. A failed probe writes a code that's below this, such as -999.
const coldest: Temperature = -80

// Below this, a moisture is a fraction, such as 0.18 for 18%, or a dead meter's 0.
const driest: Percent = 1

// One row of a log.
data LogRow { layer: Text, reading: Reading }

pub fn Logbook.add_file(edit self, text: Str) {
  claim @keeps_rows_of(old self)

  // Every row that's read from the text is handed on.
  claim if succeeds {
    any read_rows(given) returned file {
      given == text and Logbook.add_rows(rows: file.1) returned _
    }
  }

  // A log that's accepted has a say in the report: some row of it is in the book.
  claim if succeeds {
    any Logbook.add_rows(_, rows, columns) returned _ {
      any row in rows { parse_row(row, columns) returns logged and @has(logged) }
    }
  }

  // Rows that name different bins are never both accepted, in one log or in several.
  claim @keeps_bin_of(old self)
  claim if succeeds {
    read_rows(text) returns file and @is_for_bins_in(file.0, file.1)
  }

  (header, rows) = read_rows(text)
  columns = find_columns(header)
  if rows.is_empty() { fail header.error("the log has no rows below its header") }
  @add_rows(rows, columns)
  if columns.bin is some(column) { @keep_to_one_bin(rows, column) }
}

fn Logbook.add_rows(edit self, rows: [Row], columns: Columns) {
  claim @keeps_rows_of(old self)

  // No row is skipped.
  claim if succeeds {
    every row in rows { parse_row(row, columns) returns logged and @has(logged) }
  }

  for at, row in rows {
    invariant @keeps_rows_of(old self)
    invariant every i in 0..at { parse_row(rows[i], columns) returns logged and @has(logged) }

    @add(parse_row(row, columns))
  }
}

fn Logbook.keep_to_one_bin(edit self, rows: [Row], column: Size) {
  claim identical(@by_layer, old @by_layer) and @keeps_bin_of(old self)
  claim if succeeds {
    every row in rows { @is_for_bin_in(row, column) }
  }

  for row in rows {
    name = row.cells[column]
    if is_blank(name) { continue }
    if @bin is some(first) {
      if name != first and name_key(name) != name_key(first) {
        fail row.error("the logs name more than one bin: \"{first}\" and \"{name}\"")
      }
    } else {
      @bin = name
    }
  }
}

pub spec fn Logbook.is_for_bins_in(self, header: Row, rows: [Row]) -> Bool {
  every column, heading in header.cells {
    if heading.equals_no_case_ascii("bin") {
      every row in rows { @is_for_bin_in(row, column) }
    }
  }
}

// The row's cell in that column names this book's bin, or none.
spec fn Logbook.is_for_bin_in(self, row: Row, column: Int) -> Bool {
  row.cells.get(column) is some(name)
    and (is_blank(name) or (@bin is some(bin) and name_key(name) == name_key(bin)))
}

spec fn Logbook.keeps_bin_of(self, earlier: Logbook) -> Bool {
  earlier.bin is none or @bin == earlier.bin
}

fn Logbook.add(edit self, logged: LogRow) {
  proved require logged.reading.conditions.temperature >= coldest
  proved require logged.reading.conditions.moisture >= driest

  claim @rows_of(name_key(logged.layer))
    == (old self).rows_of(name_key(logged.layer)) + [logged.reading]
  claim every key: Text {
    key == name_key(logged.layer) or @by_layer.get(key) == (old @by_layer).get(key)
  }

  claim @keeps_rows_of(old self) and @has(logged)

  edit history = @by_layer.get_or_insert(name_key(logged.layer), History { name: logged.layer })
  history.rows.push(logged.reading)
}

spec fn Logbook.rows_of(self, key: Text) -> [Reading] {
  if @by_layer.get(key) is some(history) { history.rows } else { [] }
}

spec fn Logbook.has(self, logged: LogRow) -> Bool {
  @rows_of(name_key(logged.layer)).has(logged.reading)
}

spec fn Logbook.keeps_rows_of(self, earlier: Logbook) -> Bool {
  every key, history in earlier.by_layer { history.rows.all(row => @rows_of(key).has(row)) }
}

fn parse_row(row: Row, columns: Columns) -> LogRow {
  time = wall_time.parse(row.cells[columns.time]) else fail row.error(
    "expected {wall_time.expected_form}, but found \"{row.cells[columns.time]}\""
  )
  layer = row.cells[columns.layer]
  if is_blank(layer) { fail row.error("the layer has no name") }
  temperature = row.temperature(columns.temperature)
  moisture = row.percent(columns.moisture)

  if temperature < coldest {
    found = row.cells[columns.temperature]
    fail row.error("expected a temperature of {plain(coldest)} or more, but found \"{found}\"")
  }

  if moisture < driest {
    found = row.cells[columns.moisture]
    fail row.error(
      "expected a moisture of {plain(driest)} or more, but found \"{found}\" (write 18 for 18%)"
    )
  }

  LogRow { layer, reading: Reading { time, conditions: Conditions { temperature, moisture } } }
}

fn find_columns(header: Row) -> Columns {
  Columns {
    time: find_column(header, "time"),
    layer: find_column(header, "layer"),
    temperature: find_column(header, "temperature"),
    moisture: find_column(header, "moisture"),
    bin: find_optional_column(header, "bin"),
  }
}

fn find_column(header: Row, name: Str) -> Size {
  find_optional_column(header, name) else fail header.error(
    "there's no \"{name}\" column (a log needs time, layer, temperature and moisture)"
  )
}

fn find_optional_column(header: Row, name: Str) -> Size? {
  claim if succeeds {
    every column, heading in header.cells {
      heading.equals_no_case_ascii(name) == (result == column)
    }
  }

  if header.cells.count(cell => cell.equals_no_case_ascii(name)) > 1 {
    fail header.error("there's more than one \"{name}\" column")
  }

  header.cells.find_where(cell => cell.equals_no_case_ascii(name))
}

// The layers as they were known at that time, in the order that the logs first name them.
pub fn Logbook.layers_at(self, now: WallTime) -> List<Layer> {
  // No layer that has a row by then is left out, and none is made up.
  claim every _, history in @by_layer {
    if history.has_started(now) {
      any layer in result { history.is_summed_up_by(layer, now) }
    }
  }

  claim every layer in result {
    any _, history in @by_layer { history.is_summed_up_by(layer, now) }
  }

  claim result.size == @by_layer.values().count(history => history.has_started(now))

  var layers = List<Layer>()
  for _, history in @by_layer {
    if history.layer_at(now) is some(layer) { layers.push(layer) }
  }

  layers
}

pub spec fn History.has_started(self, now: WallTime) -> Bool {
  any row in @rows { row.time.start <= now }
}

// The layer has all of these rows up to that time, and nothing else.
pub spec fn History.is_summed_up_by(self, layer: Layer, now: WallTime) -> Bool {
  layer.name == @name
    and every row in @rows {
      if row.time.start <= now {
        any reading in layer.readings { reading.time.takes_in(row.time) }
      }
    }
    and every reading in layer.readings { @adds_up_to(reading, now) }
}

// The reading has the time of one of these rows, and the warmest and wettest that count toward it.
pub spec fn History.adds_up_to(self, reading: Reading, now: WallTime) -> Bool {
  reading.time.start <= now
    and any row in @rows { row.time == reading.time }
    and every row in @rows {
      if @counts_toward(row, reading.time, now) { is_no_worse(row.conditions, reading.conditions) }
    }
    and any row in @rows {
      @counts_toward(row, reading.time, now)
        and row.conditions.temperature == reading.conditions.temperature
    }
    and any row in @rows {
      @counts_toward(row, reading.time, now)
        and row.conditions.moisture == reading.conditions.moisture
    }
}

// A row counts toward the reading for its own minute or day, and toward that of each timed row in
// the hour after it.
pub spec fn History.counts_toward(self, row: Reading, time: Stamp, now: WallTime) -> Bool {
  any other in @rows {
    other.time.start <= now
      and time.takes_in(other.time)
      and (row.time == other.time or is_in_hour_before(row.time, other.time))
  }
}

pub spec fn is_in_hour_before(earlier: Stamp, later: Stamp) -> Bool {
  not earlier.is_date_alone and not later.is_date_alone and 0 <= later.start - earlier.start < 60
}

spec fn is_covered(row: Reading, readings: [Reading]) -> Bool {
  any reading in readings { reading.covers(row) }
}

// The reading has a row's time, and its temperature and its moisture were each logged within that.
spec fn comes_from(reading: Reading, rows: [Reading]) -> Bool {
  Conditions { temperature, moisture } = reading.conditions
  rows.any(row => row.time == reading.time)
    and rows.any(
      row => reading.time.takes_in(row.time) and row.conditions.temperature == temperature
    )
    and rows.any(row => reading.time.takes_in(row.time) and row.conditions.moisture == moisture)
}

// Each is timed, and is for a later minute than all those before it.
spec fn are_timed_in_order(readings: [Reading]) -> Bool {
  every j, reading in readings {
    not reading.time.is_date_alone
      and every i in 0..j { readings[i].time.start < reading.time.start }
  }
}

// It has the warmest and the wettest of these rows from the hour up to it.
spec fn is_worst_of_hour(reading: Reading, rows: [Reading]) -> Bool {
  Conditions { temperature, moisture } = reading.conditions
  every row in rows {
    if is_in_hour_before(row.time, reading.time) { is_no_worse(row.conditions, reading.conditions) }
  }
    and any row in rows {
      is_in_hour_before(row.time, reading.time) and row.conditions.temperature == temperature
    }
    and any row in rows {
      is_in_hour_before(row.time, reading.time) and row.conditions.moisture == moisture
    }
}

fn History.layer_at(self, now: WallTime) -> Layer? {
  claim never panics
  claim (result is not none) == @has_started(now)
  claim if result is some(layer) { @is_summed_up_by(layer, now) }

  timed = @timed_readings(now)
  dated = @rows.filter(row => row.time.start <= now and row.time.is_date_alone)
  spec pieces = timed + dated
  readings = sort_and_merge(timed + dated)

  prove every reading in readings { @adds_up_to(reading, now) } by {
    merged_reading_adds_up(self, now, pieces, readings, reading)
  }

  if readings.is_empty() { none } else { Layer { name: @name, readings } }
}

// One reading for each minute that has a timed row.
fn History.timed_readings(self, now: WallTime) -> List<Reading> {
  claim every row in @rows {
    if row.time.start <= now and not row.time.is_date_alone {
      any reading in result { reading.time == row.time }
    }
  }

  claim every reading in result { not reading.time.is_date_alone and @adds_up_to(reading, now) }

  rows = @rows.filter(row => row.time.start <= now and not row.time.is_date_alone)
  spec written = rows
  timed = sort_and_merge(rows)
  var readings = List<Reading>()
  for at in 0..timed.size {
    invariant readings.size == at

    reading = with_hour_before(timed, at)
    proof timed_reading_adds_up(self, now, written, timed, reading)
    readings.push(reading)
  }

  readings
}

// A layer's probes are read one after another, so a timed reading counts as the worst of itself and
// those less than an hour before it. There's one for each minute at most, so the search is short.
fn with_hour_before(timed: [Reading], at: Size) -> Reading {
  proved require at < timed.size and are_timed_in_order(timed)

  claim result.time == timed[at].time and is_worst_of_hour(result, timed)

  var reading = timed[at], first = at
  while first > 0 and reading.time.start - timed[first - 1].time.start < 60 {
    first -= 1
    reading.conditions = reading.conditions.worst_with(timed[first].conditions)
  }

  reading
}

// Readings for the same minute, such as those of several sensors, become one with the worst of
// each. So do all of a day's readings, if one of them has a date alone.
fn sort_and_merge(take rows: List<Reading>) -> List<Reading> {
  claim every i in 1..result.size { result[i - 1].time.last() < result[i].time.start }
  claim every row in old rows { is_covered(row, result) }
  claim every reading in result { comes_from(reading, old rows) }

  rows.sort_by(row => row.time.start)
  var readings = List<Reading>()
  for at, row in rows {
    invariant (at == 0) == readings.is_empty()
    invariant at == 0 or readings[readings.size - 1].time.start <= rows[at - 1].time.start
    invariant every i in 0..at { is_covered(rows[i], readings) }
    invariant every reading in readings { comes_from(reading, rows) }

    if edit readings.last() is some(latest) and row.time.start <= latest.time.last() {
      if row.time.is_date_alone { latest.time = row.time }
      latest.conditions = latest.conditions.worst_with(row.conditions)
    } else {
      readings.push(row)
    }
  }

  readings
}

// Whatever a later probe says, the reading that it's part of is as warm and as wet as each probe
// that was timed under an hour before it.
pub proof fn no_probe_is_hidden(
  history: History,
  layer: Layer,
  now: WallTime,
  first: Reading,
  second: Reading,
) {
  require history.is_summed_up_by(layer, now)
  require history.rows.has(first) and history.rows.has(second)
  require not first.time.is_date_alone and not second.time.is_date_alone
  require first.time.start <= second.time.start <= min(first.time.start + 59, now)

  claim layer.readings.last_where(reading => reading.time.start <= second.time.start)
      is some(reading)
    and is_no_worse(first.conditions, reading.conditions)

  times_rise(layer.readings)
}

// These rows include the earlier ones, in any order. Each new one is timed from `then` on, has a
// date alone that's that day's or later, or repeats the time of an old one. Any other is a
// correction.
pub spec fn History.follows(self, earlier: History, then: WallTime) -> Bool {
  earlier.rows.all(row => @rows.has(row)) and every row in @rows {
    row.time.start >= then
      or (row.time.is_date_alone and then - row.time.start < 24 * 60)
      or earlier.rows.any(other => other.time == row.time)
  }
}

pub spec fn Logbook.follows(self, earlier: Logbook, then: WallTime) -> Bool {
  every key, old_history in earlier.by_layer {
    @by_layer.get(key) is some(new_history) and new_history.follows(old_history, then)
  }
}

// This carries `used_life_stays_used` from a layer's readings back to the rows of its log.
pub proof fn new_rows_give_no_life_back(
  policy: Policy,
  old_history: History,
  earlier: Layer,
  then: WallTime,
  new_history: History,
  later: Layer,
  now: WallTime,
) {
  require then <= now and new_history.follows(old_history, then)
  require old_history.is_summed_up_by(earlier, then) and new_history.is_summed_up_by(later, now)

  claim later.cost_until(policy, now) >= earlier.cost_until(policy, then)
  claim later.life_at(policy, now).used >= earlier.life_at(policy, then).used

  old_readings_are_covered(old_history, earlier, then, new_history, later, now)
  no_reading_is_filled_in(old_history, earlier, then, new_history, later, now)
  used_life_stays_used(policy, earlier, then, later, now)
}
