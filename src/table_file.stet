// Reads the storage table from a CSV grid, whose rows and columns may be in any order.
import ./cells { Row, parse_percent, read_rows }
import ./conditions { Moisture, Temperature, expected_moisture }
import ./decimals { number_text }
import ./storage_table { Days, SafeDays, StorageTable }

data Column { position: Size, moisture: Moisture }
data TableRow { source: Row, temperature: Temperature, days: List<SafeDays> }

pub fn parse(text: Str) -> StorageTable {
  (header, body) = read_rows(text)
  columns = read_columns(header)
  if body.is_empty() { fail header.error("the table has no temperatures") }

  var rows = body.map(source => TableRow {
    source,
    temperature: source.temperature(0),
    days: columns.map(column => read_days(source, column.position)),
  })

  rows.sort_by(row => row.temperature)

  moistures = columns.map(column => column.moisture)
  for i, row in rows {
    check_wetter_is_no_longer(row, moistures)
    if i > 0 { check_warmer_is_no_longer(rows[i - 1], row, moistures) }
  }

  StorageTable {
    temperatures: rows.map(row => row.temperature),
    moistures,
    days: rows.map(row => row.days),
  }
}

// Returns the columns from the driest to the wettest.
fn read_columns(header: Row) -> List<Column> {
  // Without this label, a table that's turned on its side would be read with no complaint.
  if not header.cells[0].lower_ascii().starts_with("temp") or header.cells.size < 2 {
    fail header.error("expected \"temperature\" and then the moistures, as in temperature,14,16,18")
  }

  var columns = List<Column>()
  for position in 1..header.cells.size {
    columns.push(Column { position, moisture: read_table_moisture(header, position) })
  }

  columns.sort_by(column => column.moisture)
  for i in 1..columns.size {
    if columns[i].moisture == columns[i - 1].moisture {
      fail header.error("moisture {number_text(columns[i].moisture)} is listed twice")
    }
  }

  columns
}

// A heading may be any moisture at all, even one that's too dry for a log.
fn read_table_moisture(header: Row, position: Size) -> Moisture {
  percent = parse_percent(header.cells[position])
  if percent is some(number) and Moisture.of(number) is some(moisture) { return moisture }
  fail header.bad_cell(position, expected_moisture)
}

fn read_days(row: Row, position: Size) -> SafeDays {
  cell = row.cells[position]
  if Days.read(cell) is some(number) and SafeDays.of(number) is some(days) { return days }
  fail row.bad_cell(position, "0.1 to 100000 days, with at most one decimal")
}

fn check_wetter_is_no_longer(row: TableRow, moistures: [Moisture]) {
  for i in 1..moistures.size {
    if row.days[i] > row.days[i - 1] {
      fail row.source.error(
        "wetter grain can't keep longer, "
          + "but {number_text(moistures[i])}% has {number_text(row.days[i])} days "
          + "and {number_text(moistures[i - 1])}% has {number_text(row.days[i - 1])}"
      )
    }
  }
}

fn check_warmer_is_no_longer(cooler: TableRow, row: TableRow, moistures: [Moisture]) {
  if row.temperature == cooler.temperature {
    fail row.source.error("temperature {number_text(row.temperature)} is listed twice")
  }

  for i, moisture in moistures {
    if row.days[i] > cooler.days[i] {
      fail row.source.error(
        "warmer grain can't keep longer, "
          + "but at {number_text(moisture)}% this row has {number_text(row.days[i])} days "
          + "and line {cooler.source.line} has {number_text(cooler.days[i])}"
      )
    }
  }
}
