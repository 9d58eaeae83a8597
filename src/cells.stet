// What the table and the logs have in common as CSV files.
import csv
import unicode
import ./conditions { Percent, Temperature }

pub data BadInput { line: Int, message: Text }

// A row's cells, without the spaces around them.
pub data Row { line: Int, cells: List<Text> } where cells.size > 0

pub fn Row.error(self, take message: Text) -> BadInput { BadInput { line: @line, message } }

// The error for a cell that doesn't have what its column should.
pub fn Row.bad_cell(self, column: Size, expected: Str, hint: Str = "") -> BadInput {
  advice = if hint.is_empty() { "" } else { " ({hint})" }
  @error("expected {expected}, but found \"{@cells[column]}\"{advice}")
}

// Returns the header and the rows below it, which are all as wide. Blank rows are left out.
pub fn read_rows(text: Str) -> (Row, List<Row>) {
  var reader = csv.reader(text, ','), rows = List<Row>()
  while reader.next() catch e {
    fail BadInput { line: e.line, message: "{e.kind.message()}" }
  } {
    cells = reader.row.map(cell => Text(unicode.trim(cell)))
    if cells.all(cell => cell.is_empty()) { continue }
    row = Row { line: reader.line, cells }
    if rows.first() is some(header) and header.cells.size != row.cells.size {
      fail row.error("expected {header.cells.size.with_noun("cell")}, but found {row.cells.size}")
    }

    if reader.row.any(cell => could_hide_a_row(cell, row.cells.size)) {
      fail row.error("a quote (\") runs on to a later line, and could hide the rows in between")
    }

    rows.push(row)
  }

  if rows.is_empty() { fail BadInput { line: 1, message: "the file is empty" } }
  header = rows.remove(0)
  (header, rows)
}

// Two stray quotes in a column of notes, such as ditto marks, make one cell of all that's between
// them. However short the rows are, that takes in a comma for each of a reading's time, layer,
// temperature and moisture, which tells it from a note that's merely on several lines.
const commas_in_hidden_reading = 4

// A row of a narrow file has fewer commas than that, and an LF is what ends a row. So with an LF, a
// row's worth of commas is enough. A lone CR ends no row here, and is refused outside quotes, so it
// only counts beside a whole reading's commas. README.md's limits say what that lets through.
fn could_hide_a_row(cell: Str, width: Size) -> Bool {
  commas_in_row = width - 1
  if cell.has('\n') {
    cell.count(",") >= min(commas_in_hidden_reading, commas_in_row)
  } else {
    cell.has('\r') and cell.count(",") >= commas_in_hidden_reading
  }
}

// Loggers and spreadsheets write more digits than they measure, so this rounds.
pub fn Row.temperature(self, column: Size) -> Temperature {
  parse_temperature(@cells[column]) else fail @bad_cell(column, "a temperature")
}

fn parse_temperature(cell: Str) -> Temperature? {
  Temperature.from_float(try cell.to_float(), :half_even)
}

// This rounds too. It takes any number, since a log and the table each have their own limits.
pub fn parse_percent(cell: Str) -> Percent? {
  Percent.from_float(try cell.trim_suffix("%").trim().to_float(), :half_even)
}
