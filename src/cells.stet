// What the table and the logs have in common as CSV files.
import csv
import unicode
import ./conditions { Moisture, Percent, Temperature }

pub data BadInput { line: Int, message: Text }

// A row's cells, without the spaces around them.
pub data Row { line: Int, cells: List<Text> } where cells.size > 0

pub fn Row.error(self, take message: Text) -> BadInput { BadInput { line: @line, message } }

// Returns the header and the rows below it, which are all as wide. Blank rows are left out.
pub fn read_rows(text: Str) -> (Row, List<Row>) {
  var reader = csv.reader(text, ','), rows = List<Row>()
  while reader.next() catch e {
    fail BadInput { line: e.line, message: "{e.kind.message()}" }
  } {
    cells = reader.row.map(cell => Text(unicode.trim(cell)))
    if cells.all(cell => cell.is_empty()) { continue }
    row = Row { line: reader.line, cells }
    if rows.first() is some(header) and header.cells.size != row.cells.size {
      fail row.error("expected {header.cells.size.with_noun("cell")}, but found {row.cells.size}")
    }

    if reader.row.any(cell => could_hide_a_row(cell, row.cells.size)) {
      fail row.error("a quote (\") runs on to a later line, and could hide the rows in between")
    }

    rows.push(row)
  }

  if rows.is_empty() { fail BadInput { line: 1, message: "the file is empty" } }
  header = rows.remove(0)
  (header, rows)
}

// Two stray quotes in a column, such as ditto marks, make one cell of all that's between them. That
// takes in a comma for each of a reading's four cells, however short the rows are, which tells it
// from a note that's merely on several lines. In a narrow file, a whole row has fewer than that.
fn could_hide_a_row(cell: Str, width: Size) -> Bool {
  if cell.has('\n') {
    cell.count(",") >= min(4, width - 1)
  } else {
    cell.has('\r') and cell.count(",") >= 4
  }
}

// Loggers and spreadsheets write more digits than they measure, so these round.
pub fn Row.temperature(self, column: Size) -> Temperature {
  parse_temperature(@cells[column])
    else fail @error("expected a temperature, but found \"{@cells[column]}\"")
}

pub fn Row.moisture(self, column: Size) -> Moisture {
  Moisture.of(@percent(column)) else fail @bad_moisture(column)
}

// A moisture that may still be too low, since a log and the table have different limits.
pub fn Row.percent(self, column: Size) -> Percent {
  claim if succeeds { result <= 100 }

  if parse_percent(@cells[column]) is some(percent) and percent <= 100 { return percent }
  fail @bad_moisture(column)
}

fn Row.bad_moisture(self, column: Size) -> BadInput {
  @error("expected a moisture from 0 to 100, but found \"{@cells[column]}\"")
}

fn parse_temperature(cell: Str) -> Temperature? {
  Temperature.from_float(try cell.to_float(), :half_even)
}

fn parse_percent(cell: Str) -> Percent? {
  Percent.from_float(try cell.trim_suffix("%").trim().to_float(), :half_even)
}

// A number without its trailing zeros.
pub fn plain<T: Decimal>(number: T) -> Text { number.text().without_trailing_zeros() }
