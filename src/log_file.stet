// Reads a log from CSV, whose columns may be in any order.
import ./cells { Row, parse_percent, read_rows }
import ./conditions { Conditions, Percent, Temperature, expected_moisture }
import ./decimals { number_text }
import ./layer { Reading }
import ./names { is_blank }
import ./wall_time

pub data Columns { time: Size, layer: Size, temperature: Size, moisture: Size, bin: Size? }

// What one row of a log says.
pub data LogRow { layer: Text, reading: Reading }

// In either unit. A failed probe writes a code that's below this, such as -999.
pub const coldest_in_log: Temperature = -80

// Below this, a moisture is a fraction, such as 0.18 for 18%, or a dead meter's 0.
pub const driest_in_log: Percent = 1

// Returns where the log's columns are, and the rows below its header. A log can be very long, so
// the caller parses those one at a time, by `parse_row`, and no second list is made.
pub fn read_log(text: Str) -> (Columns, List<Row>) {
  (header, rows) = read_rows(text)
  columns = find_columns(header)
  if rows.is_empty() { fail header.error("the log has no rows below its header") }
  (columns, rows)
}

pub fn parse_row(row: Row, columns: Columns) -> LogRow {
  time = wall_time.parse(row.cells[columns.time])
    else fail row.bad_cell(columns.time, wall_time.expected_form)
  layer = row.cells[columns.layer]
  if is_blank(layer) { fail row.error("the layer has no name") }
  LogRow { layer, reading: Reading { time, conditions: read_log_conditions(row, columns) } }
}

// All of a log's limits on its figures are checked here.
fn read_log_conditions(row: Row, columns: Columns) -> Conditions {
  claim if succeeds { result.temperature >= -80 and 1 <= result.moisture <= 100 }

  temperature = row.temperature(columns.temperature)
  moisture = parse_percent(row.cells[columns.moisture])
    else fail row.bad_cell(columns.moisture, expected_moisture)
  if moisture > 100 { fail row.bad_cell(columns.moisture, expected_moisture) }

  if temperature < coldest_in_log {
    expected = "a temperature of {number_text(coldest_in_log)} or more"
    fail row.bad_cell(columns.temperature, expected)
  }

  if moisture < driest_in_log {
    expected = "a moisture of {number_text(driest_in_log)} or more"
    fail row.bad_cell(columns.moisture, expected, hint: "write 18 for 18%")
  }

  Conditions { temperature, moisture }
}

fn find_columns(header: Row) -> Columns {
  Columns {
    time: find_column(header, "time"),
    layer: find_column(header, "layer"),
    temperature: find_column(header, "temperature"),
    moisture: find_column(header, "moisture"),
    bin: find_optional_column(header, "bin"),
  }
}

fn find_column(header: Row, name: Str) -> Size {
  find_optional_column(header, name) else fail header.error(
    "there's no \"{name}\" column (a log needs time, layer, temperature and moisture)"
  )
}

fn find_optional_column(header: Row, name: Str) -> Size? {
  claim if succeeds {
    every column, heading in header.cells {
      heading.equals_no_case_ascii(name) == (result == column)
    }
  }

  if header.cells.count(cell => cell.equals_no_case_ascii(name)) > 1 {
    fail header.error("there's more than one \"{name}\" column")
  }

  header.cells.find_where(cell => cell.equals_no_case_ascii(name))
}
