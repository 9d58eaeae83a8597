// Finds what the figures can't vouch for: readings beyond the table, rows that are too late to be
// counted, layers whose logs start late, and gaps in the log.
import ./conditions { Conditions }
import ./history { History }
import ./layer { Layer, Reading }
import ./logbook { Logbook }
import ./policy { Policy }
import ./storage_table { GapCharge, StorageTable }
import ./wall_time { Stamp, WallTime }

part proofs/warnings

pub data Warning { layer: Text, concern: Concern }

pub type Concern =
  | beyond_table(Edge, Sighting)
  | after_report(Sighting)
  | late_start(Gap)          // from the bin's first reading to the layer's
  | gap(Gap, GapCharge)      // between two readings
  | overdue(Gap, GapCharge)  // from the latest reading to the report

pub table Edge | is_above: Bool {
  warmer       | true
  wetter       | true
  cooler       | false
  drier        | false
}

pub data Gap { from: Stamp, to: Stamp } where from.end() < to.end()

pub fn Gap.minutes(self) -> Size { @to.end() - @from.end() }

// Like readings share one warning, since a logger can write thousands in a cold month.
pub data Sighting { count: Size, first: WallTime, last: WallTime }

// This goes by the rows as they were read, since merging a minute's readings can hide one.
pub fn about_readings(book: Logbook, storage: StorageTable, now: WallTime) -> List<Warning> {
  claim every _, history in book.by_layer { points_out_rows(result, history, storage, now) }

  var found = List<Warning>()
  for _, history in book.by_layer { found.append(about_rows(history, storage, now)) }
  found
}

// Each row that's beyond an edge of the table, or is too late to be counted, is within the dates of
// a warning that says so.
pub spec fn points_out_rows(
  found: [Warning],
  history: History,
  storage: StorageTable,
  now: WallTime,
) -> Bool {
  every row in history.rows {
    if row.time.start > now {
      any warning in found { warning.says_uncounted(history.name, row.time.start) }
    } else {
      every edge: Edge {
        if lies_beyond(storage, edge, row.conditions) {
          any warning in found { warning.says_beyond(history.name, edge, row.time.start) }
        }
      }
    }
  }
}

spec fn Warning.says_uncounted(self, name: Text, time: WallTime) -> Bool {
  @layer == name and @concern is :after_report(seen) and seen.first <= time <= seen.last
}

spec fn Warning.says_beyond(self, name: Text, edge: Edge, time: WallTime) -> Bool {
  @layer == name
    and @concern is :beyond_table(crossed, seen)
    and crossed == edge
    and seen.first <= time <= seen.last
}

spec fn lies_beyond(storage: StorageTable, edge: Edge, conditions: Conditions) -> Bool {
  match edge {
    :warmer => conditions.temperature > storage.temperatures[storage.temperatures.size - 1]
    :wetter => conditions.moisture > storage.moistures[storage.moistures.size - 1]
    :cooler => conditions.temperature < storage.temperatures[0]
    :drier => conditions.moisture < storage.moistures[0]
  }
}

fn about_rows(history: History, storage: StorageTable, now: WallTime) -> List<Warning> {
  claim points_out_rows(result, history, storage, now)

  var found = List<Warning>()
  for edge in Edge.all {
    if sight(
      history.rows,
      row => row.time.start <= now and is_beyond(storage, edge, row.conditions),
    ) is some(seen) {
      found.push(Warning { layer: history.name, concern: :beyond_table(edge, seen) })
    }
  }

  if sight(history.rows, row => row.time.start > now) is some(seen) {
    found.push(Warning { layer: history.name, concern: :after_report(seen) })
  }

  found
}

fn is_beyond(storage: StorageTable, edge: Edge, conditions: Conditions) -> Bool {
  claim result == lies_beyond(storage, edge, conditions)

  match edge {
    :warmer => storage.temperatures.all(heading => conditions.temperature > heading)
    :wetter => storage.moistures.all(heading => conditions.moisture > heading)
    :cooler => storage.temperatures.all(heading => conditions.temperature < heading)
    :drier => storage.moistures.all(heading => conditions.moisture < heading)
  }
}

fn sight(rows: [Reading], matches: fn(Reading) -> Bool) -> Sighting? {
  claim (result is not none) == rows.any(matches)
  claim if result is some(seen) {
    seen.count == rows.count(matches) and every row in rows {
      if matches(row) { seen.first <= row.time.start <= seen.last }
    }
  }

  times = rows.filter(matches).map(row => row.time.start)
  Sighting { count: times.size, first: try times.min(), last: try times.max() }
}

pub fn about_gaps(layers: [Layer], policy: Policy, now: WallTime) -> List<Warning> {
  claim every layer in layers { points_out_gaps(result, layer, policy, now) }

  // A layer that's first read long after another is pointed out too.
  claim every layer in layers {
    if layers.any(other => layer.start() - other.start() > policy.gap_limit) {
      any warning in result {
        warning.layer == layer.name and warning.concern is :late_start(_)
      }
    }
  }

  bin_start = layers.map(layer => layer.start()).min() else return []
  var found = List<Warning>()
  for layer in layers { found.append(about_layer(layer, bin_start, policy, now)) }
  found
}

// Each wait that's over the limit has its own warning, including the one that's still going on.
// It names the charge for the same conditions that `Layer.life_at` charges that wait at.
pub spec fn points_out_gaps(found: [Warning], layer: Layer, policy: Policy, now: WallTime) -> Bool {
  last = layer.readings[layer.readings.size - 1]
  (now - last.time.end() <= policy.gap_limit or found.has(Warning {
    layer: layer.name,
    concern: :overdue(
      Gap { from: last.time, to: Stamp { start: now } },
      policy.gap_charge(last.conditions),
    ),
  })) and points_out_past_gaps(found, layer, policy)
}

spec fn points_out_past_gaps(found: [Warning], layer: Layer, policy: Policy) -> Bool {
  every i in 1..layer.readings.size {
    (from, to) = (layer.readings[i - 1], layer.readings[i])
    charge = policy.gap_charge(from.conditions.worst_with(to.conditions))
    if to.time.end() - from.time.end() > policy.gap_limit {
      found.has(Warning {
        layer: layer.name,
        concern: :gap(Gap { from: from.time, to: to.time }, charge),
      })
    }
  }
}

pub spec fn Warning.says_unmeasured(self, name: Text, minute: WallTime) -> Bool {
  @layer == name
    and @concern is :gap(gap, _) | :overdue(gap, _)
    and gap.from.end() <= minute < gap.to.end()
}

fn about_layer(layer: Layer, bin_start: WallTime, policy: Policy, now: WallTime) -> List<Warning> {
  claim points_out_gaps(result, layer, policy, now)
  claim (layer.start() - bin_start > policy.gap_limit)
    == result.any(warning => warning.layer == layer.name and warning.concern is :late_start(_))

  var found = List<Warning>()
  if gap_between(Stamp { start: bin_start }, Stamp { start: layer.start() }, policy.gap_limit)
      is some(gap) {
    found.push(Warning { layer: layer.name, concern: :late_start(gap) })
  }

  found.append(about_past_gaps(layer, policy))

  if gap_between(layer.latest().time, Stamp { start: now }, policy.gap_limit) is some(gap) {
    charge = policy.gap_charge(layer.latest().conditions)
    found.push(Warning { layer: layer.name, concern: :overdue(gap, charge) })
  }

  found
}

fn about_past_gaps(layer: Layer, policy: Policy) -> List<Warning> {
  // Every wait between readings that's over the limit is found, and no shorter one.
  claim points_out_past_gaps(result, layer, policy)
  claim every warning in result {
    warning.concern is :gap(gap, _) and gap.to.end() - gap.from.end() > policy.gap_limit
  }

  var found = List<Warning>()
  for i in 1..layer.readings.size {
    (from, to) = (layer.readings[i - 1], layer.readings[i])
    if gap_between(from.time, to.time, policy.gap_limit) is some(gap) {
      charge = policy.gap_charge(from.conditions.worst_with(to.conditions))
      found.push(Warning { layer: layer.name, concern: :gap(gap, charge) })
    }
  }

  found
}

fn gap_between(from: Stamp, to: Stamp, gap_limit: Size) -> Gap? {
  if to.end() - from.end() > gap_limit { Gap { from, to } } else { none }
}
