// Finds what the figures can't vouch for: gaps in the log, and readings beyond the table.
import ./conditions { Conditions }
import ./layer { Layer, Reading }
import ./logbook { Logbook }
import ./storage_table { StorageTable }
import ./wall_time { WallTime }

pub data Warning { layer: Text, concern: Concern }

pub type Concern =
  | beyond_table(Edge, Sighting)
  | after_report(Sighting)
  | late_start(Gap)  // from the bin's first reading to the layer's
  | gap(Gap)         // between two readings
  | overdue(Gap)     // from the latest reading to the report

pub table Edge | is_above: Bool {
  warmer       | true
  wetter       | true
  cooler       | false
  drier        | false
}

pub data Gap { from: WallTime, to: WallTime } where from < to

// Like readings share one warning, since a logger can write thousands in a cold month.
pub data Sighting { count: Size, first: WallTime, last: WallTime }

// This goes by the rows as they were read, since merging a minute's readings can hide one.
pub fn about_readings(book: Logbook, storage: StorageTable, now: WallTime) -> List<Warning> {
  var found = List<Warning>()
  for _, entries in book.by_layer {
    for edge in Edge.all {
      if sight(
        entries.readings,
        reading => reading.time <= now and is_beyond(storage, edge, reading.conditions),
      ) is some(seen) {
        found.push(Warning { layer: entries.name, concern: :beyond_table(edge, seen) })
      }
    }

    if sight(entries.readings, reading => reading.time > now) is some(seen) {
      found.push(Warning { layer: entries.name, concern: :after_report(seen) })
    }
  }

  found
}

fn is_beyond(storage: StorageTable, edge: Edge, conditions: Conditions) -> Bool {
  match edge {
    :warmer => storage.temperatures.all(heading => conditions.temperature > heading)
    :wetter => storage.moistures.all(heading => conditions.moisture > heading)
    :cooler => storage.temperatures.all(heading => conditions.temperature < heading)
    :drier => storage.moistures.all(heading => conditions.moisture < heading)
  }
}

fn sight(readings: [Reading], matches: fn(Reading) -> Bool) -> Sighting? {
  times = readings.filter(matches).map(reading => reading.time)
  Sighting { count: times.size, first: try times.min(), last: try times.max() }
}

pub fn about_gaps(layers: [Layer], gap_limit: Size, now: WallTime) -> List<Warning> {
  bin_start = layers.map(layer => layer.start()).min() else return []
  var found = List<Warning>()
  for layer in layers {
    if gap_between(bin_start, layer.start(), gap_limit) is some(gap) {
      found.push(Warning { layer: layer.name, concern: :late_start(gap) })
    }

    for gap in gaps_in(layer, gap_limit) {
      found.push(Warning { layer: layer.name, concern: :gap(gap) })
    }

    if gap_between(layer.latest().time, now, gap_limit) is some(gap) {
      found.push(Warning { layer: layer.name, concern: :overdue(gap) })
    }
  }

  found
}

fn gaps_in(layer: Layer, gap_limit: Size) -> List<Gap> {
  // Every wait between readings that's over the limit is found, and no shorter one.
  claim every i in 1..layer.readings.size {
    (from, to) = (layer.readings[i - 1].time, layer.readings[i].time)
    if to - from > gap_limit { result.has(Gap { from, to }) }
  }

  claim every gap in result { gap.to - gap.from > gap_limit }

  var gaps = List<Gap>()
  for i in 1..layer.readings.size {
    if gap_between(layer.readings[i - 1].time, layer.readings[i].time, gap_limit) is some(gap) {
      gaps.push(gap)
    }
  }

  gaps
}

fn gap_between(from: WallTime, to: WallTime, gap_limit: Size) -> Gap? {
  if to - from > gap_limit { Gap { from, to } } else { none }
}
