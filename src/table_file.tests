import ./bad_files { damaged, refusal_from }
import ./samples { sample_table, sample_table_text }

fn refusal(text: Str) -> Text { refusal_from(() => parse(text)) }

test "a grid is read" { expect parse(sample_table_text) == sample_table() }

test "a spreadsheet's export is read, in any order" {
  text =
    "\u{feff}Temp (F), 18%, 14 %, 16\r\n80,10,30,15\r\n,,,\r\n40,90,300,200\r\n60,25,120,40.0\r\n"
  expect parse(text) == sample_table()
}

test "a heading may be drier than any log's moisture" {
  expect parse("temp,0,0.18,14\n40,9,9,9\n").moistures == [0, 0.18, 14]
}

test "a table of the wrong shape is refused" {
  expect refusal("") == "1: the file is empty"
  expect refusal("temp,14\n") == "1: the table has no temperatures"
  expect refusal("temp,14,16\n\n40,9\n") == "3: expected 3 cells, but found 2"
  expect refusal(each("moisture,40\n14,9\n", "temp\n40\n"))
    .starts_with("1: expected \"temperature\"")
  expect refusal("temp,14,14.0\n40,9,9\n") == "1: moisture 14 is listed twice"
  expect refusal("temp,14\n40,9\n40,9\n") == "3: temperature 40 is listed twice"
  expect refusal("temp,14\n40,\"9\n").starts_with("2: ")
}

test "a cell that isn't a sensible number is refused" {
  expect refusal("temp,101\n40,9\n") == "1: expected a moisture from 0 to 100, but found \"101\""
  expect refusal("temp,-1\n40,9\n") == "1: expected a moisture from 0 to 100, but found \"-1\""
  expect refusal("temp,14\nnan,9\n") == "2: expected a temperature, but found \"nan\""
  days = each("", "*", "0", "-1", "0.25", "100001")
  expect refusal("temp,14\n40,{days}\n")
    == "2: expected 0.1 to 100000 days, with at most one decimal, but found \"{days}\""
}

test "a table in which worse grain keeps longer is refused" {
  expect refusal("temp,14,16\n40,30,300\n")
    == "2: wetter grain can't keep longer, but 16% has 300 days and 14% has 30"
  expect refusal("temp,14\n60,300\n40,30\n")
    == "2: warmer grain can't keep longer, but at 14% this row has 300 days and line 3 has 30"
}

test "a damaged table is read or refused, and never panics" (position: u16, byte: u8?) {
  _ = refusal(damaged(sample_table_text, position, byte))
}
