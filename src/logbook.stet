// Files the rows of one bin's logs under their layers, and refuses any that name another bin.
import ./cells { Row, read_rows }
import ./history { History }
import ./layer { Layer, Reading }
import ./log_file { Columns, LogRow, coldest_in_log, driest_in_log, parse_row, read_log }
import ./names { is_blank, name_key }
import ./wall_time { WallTime }

pub type Logbook {
  pub readonly by_layer: Map<Text, History>,
  bin: Text? = none,  // as written in the first row that names one
}
  // A layer is filed under its own name, so no two layers have the same one.
  claim every key, history in @by_layer { key == name_key(history.name) }

  // No row is colder than grain can be, so a failed probe's code is never charged as a reading.
  claim every _, history in @by_layer { history.rows.all(row => row.conditions.temperature >= -80) }

  // Nor is any drier than grain can be, as a fraction or a dead meter's 0 would be.
  claim every _, history in @by_layer { history.rows.all(row => row.conditions.moisture >= 1) }

pub fn Logbook.new() -> Logbook { Logbook { by_layer: Map() } }

pub fn Logbook.has_layer(self, name: Str) -> Bool { @by_layer.has(name_key(name)) }

pub fn Logbook.add_file(edit self, text: Str) {
  claim @keeps_rows_of(old self)

  // Every row that's read from the text is handed on.
  claim if succeeds {
    any read_rows(given) returned file {
      given == text and Logbook.add_rows(rows: file.1) returned _
    }
  }

  // A log that's accepted has a say in the report: some row of it is in the book.
  claim if succeeds {
    any Logbook.add_rows(_, rows, columns) returned _ {
      any row in rows { parse_row(row, columns) returns logged and @has(logged) }
    }
  }

  // Rows that name different bins are never both accepted, in one log or in several.
  claim @keeps_bin_of(old self)
  claim if succeeds {
    read_rows(text) returns file and @is_for_bins_in(file.0, file.1)
  }

  (columns, rows) = read_log(text)
  @add_rows(rows, columns)
  if columns.bin is some(column) { @keep_to_one_bin(rows, column) }
}

fn Logbook.add_rows(edit self, rows: [Row], columns: Columns) {
  claim @keeps_rows_of(old self)

  // No row is skipped.
  claim if succeeds {
    every row in rows { parse_row(row, columns) returns logged and @has(logged) }
  }

  for at, row in rows {
    invariant @keeps_rows_of(old self)
    invariant every i in 0..at { parse_row(rows[i], columns) returns logged and @has(logged) }

    @add(parse_row(row, columns))
  }
}

fn Logbook.keep_to_one_bin(edit self, rows: [Row], column: Size) {
  claim identical(@by_layer, old @by_layer) and @keeps_bin_of(old self)
  claim if succeeds {
    every row in rows { @is_for_bin_in(row, column) }
  }

  for row in rows {
    name = row.cells[column]
    if is_blank(name) { continue }
    if @bin is some(first) {
      if name != first and name_key(name) != name_key(first) {
        fail row.error("the logs name more than one bin: \"{first}\" and \"{name}\"")
      }
    } else {
      @bin = name
    }
  }
}

pub spec fn Logbook.is_for_bins_in(self, header: Row, rows: [Row]) -> Bool {
  every column, heading in header.cells {
    if heading.equals_no_case_ascii("bin") {
      every row in rows { @is_for_bin_in(row, column) }
    }
  }
}

// The row's cell in that column names this book's bin, or none.
spec fn Logbook.is_for_bin_in(self, row: Row, column: Int) -> Bool {
  row.cells.get(column) is some(name)
    and (is_blank(name) or (@bin is some(bin) and name_key(name) == name_key(bin)))
}

spec fn Logbook.keeps_bin_of(self, earlier: Logbook) -> Bool {
  earlier.bin is none or @bin == earlier.bin
}

fn Logbook.add(edit self, logged: LogRow) {
  proved require logged.reading.conditions.temperature >= coldest_in_log
  proved require logged.reading.conditions.moisture >= driest_in_log

  claim @rows_of(name_key(logged.layer))
    == (old self).rows_of(name_key(logged.layer)) + [logged.reading]
  claim every key: Text {
    key == name_key(logged.layer) or @by_layer.get(key) == (old @by_layer).get(key)
  }

  claim @keeps_rows_of(old self) and @has(logged)

  edit history = @by_layer.get_or_insert(name_key(logged.layer), History { name: logged.layer })
  history.rows.push(logged.reading)
}

spec fn Logbook.rows_of(self, key: Text) -> [Reading] {
  if @by_layer.get(key) is some(history) { history.rows } else { [] }
}

spec fn Logbook.has(self, logged: LogRow) -> Bool {
  @rows_of(name_key(logged.layer)).has(logged.reading)
}

spec fn Logbook.keeps_rows_of(self, earlier: Logbook) -> Bool {
  every key, history in earlier.by_layer { history.rows.all(row => @rows_of(key).has(row)) }
}

// The layers as they were known at that time, in the order that the logs first name them.
pub fn Logbook.layers_at(self, now: WallTime) -> List<Layer> {
  // No layer that has a row by then is left out, and none is made up.
  claim every _, history in @by_layer {
    if history.has_started(now) {
      any layer in result { history.is_summed_up_by(layer, now) }
    }
  }

  claim every layer in result {
    any _, history in @by_layer { history.is_summed_up_by(layer, now) }
  }

  claim result.size == @by_layer.values().count(history => history.has_started(now))

  var layers = List<Layer>()
  for _, history in @by_layer {
    if history.layer_at(now) is some(layer) { layers.push(layer) }
  }

  layers
}

pub spec fn Logbook.follows(self, earlier: Logbook, then: WallTime) -> Bool {
  every key, old_history in earlier.by_layer {
    @by_layer.get(key) is some(new_history) and new_history.follows(old_history, then)
  }
}
