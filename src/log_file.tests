import ./bad_files { damaged, refusal_from }
import ./logbook { layers_on }
import ./samples { dated_layer_of, day, header }

fn refusal(text: Str) -> Text { refusal_from(() => layers_on(0, [text])) }

test "a spreadsheet's long fractions are rounded" {
  expect layers_on(0, ["{header}1970-01-01,top,60.00000000000001,15.123456\n"])
    == [dated_layer_of("top", [(0, 60, 15.1235)])]
}

test "a log without its four columns is refused" {
  expect refusal("time,layer,temperature\n").starts_with("1: there's no \"moisture\" column")
  expect refusal("time,Time,layer\n") == "1: there's more than one \"time\" column"
}

test "a row that can't be read is refused, and not skipped" {
  expect refusal("{header}yesterday,top,50,15\n")
    == "2: expected a time such as 2026-10-31 or 2026-10-31 14:30, but found \"yesterday\""
  expect refusal("{header}2026-10-31, ,50,15\n") == "2: the layer has no name"
  expect refusal("{header}2026-10-31,top,,15\n") == "2: expected a temperature, but found \"\""
  expect refusal("{header}2026-10-31,top,50,-1\n")
    == "2: expected a moisture of 1 or more, but found \"-1\" (write 18 for 18%)"
  expect refusal("{header}2026-10-31,top,50,101\n")
    == "2: expected a moisture from 0 to 100, but found \"101\""
  expect refusal("{header}2026-10-31,top,50,15,5\n") == "2: expected 4 cells, but found 5"
}

test "a temperature of -80 is accepted, and one below it is refused even if it's too late to count" {
  expect refusal("{header}1970-01-01,top,-80,15\n") == "accepted"
  cold = each("-80.0001", "-127", "-9999.0")
  expect refusal("{header}{each("1970-01-01", "2026-10-31")},top,{cold},15\n")
    == "2: expected a temperature of -80 or more, but found \"{cold}\""
}

test "a moisture of 1 is accepted, and one below it is refused even if it's too late to count" {
  expect refusal("{header}1970-01-01,top,50,{each("1", "1.0%", "0.9999999999999999")}\n")
    == "accepted"
  dry = each("0.9999", "0.180", ".18", "0.5 %", "0", "-0.0", "-999")
  expect refusal("{header}{each("1970-01-01", "2026-10-31")},top,50,{dry}\n")
    == "2: expected a moisture of 1 or more, but found \"{dry}\" (write 18 for 18%)"
}

test "of a row's two bad figures, one that's no moisture is named first, and then the temperature" {
  expect refusal("{header}1970-01-01,top,-999,{each("101", "wet")}\n")
    .starts_with("2: expected a moisture from 0 to 100")
  expect refusal("{header}1970-01-01,top,-999,{each("0", "-999")}\n")
    .starts_with("2: expected a temperature of -80 or more")
}

// As when a farmer writes the date once, for all of a day's rows.
test "a row with only some of its cells filled in isn't taken for a blank one" {
  row = each(",top,90,15", "1970-01-01,,,", ",top,,", ",,90,", ",,,15")
  expect refusal("{header}1970-01-01,floor,50,15\n{row}\n").starts_with("3: ")
}

// Either could pass for one long cell, which would swallow the hot reading.
test "stray quotes and lone carriage returns in an ignored column are refused" {
  columns = "time,layer,temperature,moisture,note"
  expect refusal("{columns}\n1970-01-01,a,50,15,5\" pipe\n1970-01-01,b,90,15,6\" pipe\n")
    .starts_with("2: ")
  expect refusal("{columns}\r1970-01-01,b,90,15,hot\r").starts_with("1: ")
}

test "two ditto marks don't hide the hot readings between them" {
  rows = "1970-01-02,top,40,14,\"\n1970-01-05,top,80,18,hot\n1970-01-06,top,80,18,\"\n"
  expect refusal("time,layer,temperature,moisture,note\n1970-01-01,top,40,14,fan on\n{rows}")
    == "3: a quote (\") runs on to a later line, and could hide the rows in between"
}

// A log with a column of notes at this position, and a reading on a new day for each note.
fn log_with_notes(notes: [Text], position: Size, line_end: Str) -> Text {
  var rows: List<List<Text>> = [["time", "layer", "temperature", "moisture"]]
  rows[0].insert(position, "note")
  for i, note in notes {
    rows.push([wall_time.show(i * day), "top", "50", "15"])
    rows[i + 1].insert(position, note)
  }

  rows.map(cells => cells.join(",") + line_end).join("")
}

table Scribble | typed: Str {
  nothing      | ""
  word         | "fan"
  ditto        | "\""
  opening      | "\"fan"
  closing      | "5\""
  quoted       | "\"fan, on\""
  doubled      | "\"\""
}

test "whatever is typed in the notes, a log is refused or has a reading for every line" (
  scribbles: [Scribble; 4],
) {
  notes = scribbles.map(scribble => Text(scribble.typed))
  text = log_with_notes(notes, each(0..=4), each("\n", "\r\n"))
  layers = layers_on(9, [text]) catch _ { return }
  expect layers == [dated_layer_of("top", List.filled_by(4, i => (i, 50, 15)))]
}

table LineEnd | typed: Str {
  lf          | "\n"
  crlf        | "\r\n"
  cr          | "\r"
}

// A row with up to three columns of notes, of which the last has a ditto mark or a word.
type NoteCount = Int where 1 <= it <= 3
data NotedRow { note_count: NoteCount, is_ditto: Bool, end: LineEnd }

test "however short its rows are and however they end, a log is refused or has every reading" (
  rows: [NotedRow; 3],
) {
  (width, position) = (each(1..=3), each(0..=4))
  var headings: List<Text> = ["time", "layer", "temperature", "moisture"]
  for _ in 0..width { headings.insert(position, "note") }
  var text = "{headings.join(",")}\n"
  for i, row in rows {
    var cells: List<Text> = [wall_time.show(i * day), "top", "50", "15"]
    cells.insert(position, if row.is_ditto { "\"" } else { "fan" })
    for _ in 1..row.note_count { cells.insert(position, "on") }
    text.add(cells.join(",") + row.end.typed)
  }

  layers = layers_on(9, [text]) catch _ { return }
  expect layers == [dated_layer_of("top", List.filled_by(3, i => (i, 50, 15)))]
}

test "a note with a line end may have three commas and no more, however wide the log is" (
  end: LineEnd,
) {
  (commas, more_columns) = (each(0..=9), ",".repeat(each(0, 1, 40)))
  row = "1970-01-01,top,50,15,\"{",".repeat(commas)}{end.typed}\"{more_columns}\n"
  expect refusal("time,layer,temperature,moisture,note{more_columns}\n{row}")
    == if commas < 4 {
      "accepted"
    } else {
      "2: a quote (\") runs on to a later line, and could hide the rows in between"
    }
}

test "ditto marks for the layer are refused in a log of four columns, though they hold three commas" {
  expect refusal("{header}1970-01-01,\",80,18\n1970-01-02,\",40,14\n")
    == "2: a quote (\") runs on to a later line, and could hide the rows in between"
}

test "a cell with a lone CR may have three commas, even in a log of four columns" {
  expect refusal("{header}1970-01-01,\"a,b,c,\rd\",50,15\n") == "accepted"
}

test "a spreadsheet's note can have quotes, commas and several lines" {
  note = each("\"\"\"\"", "\"a, b, c, d, e, f\"", "\"fan on,\nroof, hatch, door\n\nshut\"")
  expect layers_on(9, [log_with_notes([note, note], each(0..=4), "\r\n")])
    == [dated_layer_of("top", [(0, 50, 15), (1, 50, 15)])]
}

test "a damaged log is read or refused, and never panics" (position: u16, byte: u8?) {
  text = "{header}1970-01-01,top,50,15%\n1969-12-31 08:00,\"top\",-5.5,16\n"
  _ = refusal(damaged(text, position, byte))
}
