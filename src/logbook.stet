// Gathers the readings of one bin from CSV logs, whose rows may be in any order.
import unicode
import ./cells { Row, read_rows }
import ./conditions { Conditions }
import ./layer { Layer, Reading }
import ./wall_time { WallTime }

// A layer's rows as they were read, and its name as it was first spelled.
pub data Entries { name: Text, readings: List<Reading> = [] }

pub type Logbook { pub readonly by_layer: Map<Text, Entries> }

pub fn Logbook.new() -> Logbook { Logbook { by_layer: Map() } }

pub fn Logbook.add_file(edit self, text: Str) {
  (header, rows) = read_rows(text)
  time_column = find_column(header, "time")
  layer_column = find_column(header, "layer")
  temperature_column = find_column(header, "temperature")
  moisture_column = find_column(header, "moisture")

  for row in rows {
    time = wall_time.parse(row.cells[time_column]) else fail row.error(
      "expected {wall_time.expected_form}, but found \"{row.cells[time_column]}\""
    )
    name = row.cells[layer_column]
    if name.is_empty() { fail row.error("the layer has no name") }
    conditions = Conditions {
      temperature: row.temperature(temperature_column),
      moisture: row.moisture(moisture_column),
    }

    edit entries = @by_layer.get_or_insert(unicode.name_key(name), Entries { name })
    entries.readings.push(Reading { time, conditions })
  }
}

fn find_column(header: Row, name: Str) -> Size {
  if header.cells.count(cell => cell.equals_no_case_ascii(name)) > 1 {
    fail header.error("there's more than one \"{name}\" column")
  }

  header.cells.find_where(cell => cell.equals_no_case_ascii(name)) else fail header.error(
    "there's no \"{name}\" column (a log needs time, layer, temperature and moisture)"
  )
}

// The layers as they were known at that time, in the order that the logs first name them.
pub fn Logbook.layers_at(self, now: WallTime) -> List<Layer> {
  var layers = List<Layer>()
  for _, entries in @by_layer {
    readings = in_order(entries.readings.filter(reading => reading.time <= now))
    if not readings.is_empty() { layers.push(Layer { name: entries.name, readings }) }
  }

  layers
}

// Readings for the same minute, such as those of several sensors, become one with the worst of
// each.
fn in_order(take readings: List<Reading>) -> List<Reading> {
  readings.sort_by(reading => reading.time)
  readings.chunks_by(reading => reading.time).map(together => {
    var conditions = together[0].conditions
    for reading in together { conditions = conditions.worst_with(reading.conditions) }
    Reading { time: together[0].time, conditions }
  })
}
