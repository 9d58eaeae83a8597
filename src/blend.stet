// Reads between the table's entries, by blending the share of life that a minute uses at each.
import ./conditions { Conditions, Percent, is_no_worse }
import ./life { Rate, rate, shorter_lives_go_faster }
import ./place {
  Place, are_headings, faster_ends_mix_faster, further_places_mix_faster, places_rise,
}
import ./storage_table { GapCharge, StorageTable, entries_fall }

part proofs/blend

// Each entry's weight is its row's times its column's. `a` and `b` are the cooler row's rates.
spec fn weighted_sum(row: Place, column: Place, a: Int, b: Int, c: Int, d: Int) -> Int {
  (cooler, warmer) = (row.span - row.past, row.past)
  (drier, wetter) = (column.span - column.past, column.past)
  cooler * drier * a + cooler * wetter * b + warmer * drier * c + warmer * wetter * d
}

// Rounding adds under two units to what the entries' own rates come to.
spec fn is_blend(storage: StorageTable, row: Place, column: Place, pace: Int) -> Bool {
  opaque

  (r, c) = (row.index, column.index)
  total = weighted_sum(
    row,
    column,
    listed_rate(storage, r, c),
    listed_rate(storage, r, c + 1),
    listed_rate(storage, r + 1, c),
    listed_rate(storage, r + 1, c + 1),
  )
  (pace - 2) * row.span * column.span < total <= pace * row.span * column.span
}

// Any entry that's off the real table has its shortest life.
spec fn listed_rate(storage: StorageTable, row: Int, column: Int) -> Int {
  is_listed = 0 <= row < storage.temperatures.size and 0 <= column < storage.moistures.size
  rate(if is_listed { storage.days[row][column] } else { storage.shortest_life() })
}

pub fn measured_rate(storage: StorageTable, conditions: Conditions) -> Rate {
  claim never panics
  claim is_blend(
    storage,
    Place.among(storage.temperatures, conditions.temperature),
    Place.among<Percent>(storage.moistures, conditions.moisture),
    result,
  )

  (row, column) = places(storage, conditions)
  blend(storage, row, column)
}

// For time that nobody measured, the same weights go to the entries a row warmer and a column
// wetter.
pub fn gap_rate(storage: StorageTable, conditions: Conditions) -> Rate {
  claim never panics
  claim is_blend(
    storage,
    Place.among(storage.temperatures, conditions.temperature).moved_on(),
    Place.among<Percent>(storage.moistures, conditions.moisture).moved_on(),
    result,
  )

  (row, column) = places(storage, conditions)
  blend(storage, row.moved_on(), column.moved_on())
}

// The coolest and driest entry of a blend always has some weight, and is the last to leave the
// table.
pub fn gap_charge(storage: StorageTable, conditions: Conditions) -> GapCharge {
  // Only grain that's short of both the last row and the last column has an entry left to move to.
  claim (result == :next_step)
    == (storage.temperatures.size > 1
      and storage.moistures.size > 1
      and storage.temperatures.any(heading => conditions.temperature < heading)
      and storage.moistures.any(heading => conditions.moisture < heading))
  claim if result == :shortest_life {
    gap_rate(storage, conditions) == rate(storage.shortest_life())
  }

  (row, column) = places(storage, conditions)
  if storage.has_entry(row.index + 1, column.index + 1) { :next_step } else { :shortest_life }
}

fn places(storage: StorageTable, conditions: Conditions) -> (Place, Place) {
  claim never panics
  claim result.0.index <= storage.temperatures.size and result.1.index <= storage.moistures.size

  (
    Place.among(storage.temperatures, conditions.temperature),
    Place.among<Percent>(storage.moistures, conditions.moisture),
  )
}

// A blend mixes along rows up to two past the imagined heading: one step for a gap, and one for the
// warmer of its two rows. So 2 is the least that would do, and the rest is only slack.
const max_steps_off_table = 4

// This near the table, adding one to an index can't overflow. It's needed only to prove that, and
// doesn't limit what grain can be blended.
spec fn is_in_reach(storage: StorageTable, row: Int, column: Int) -> Bool {
  row <= storage.temperatures.size + max_steps_off_table
    and column <= storage.moistures.size + max_steps_off_table
}

fn blend(storage: StorageTable, row: Place, column: Place) -> Rate {
  proved require is_in_reach(storage, row.index + 1, column.index)

  claim never panics
  claim is_blend(storage, row, column, result)

  (here, next) = (along_row(storage, row.index, column), along_row(storage, row.index + 1, column))
  spec (r, c) = (row.index, column.index)
  proof weights_multiply(
    row,
    column,
    listed_rate(storage, r, c),
    listed_rate(storage, r, c + 1),
    listed_rate(storage, r + 1, c),
    listed_rate(storage, r + 1, c + 1),
    here,
    next,
    row.mix(here, next),
  )
  row.mix(here, next)
}

fn along_row(storage: StorageTable, row: Size, column: Place) -> Rate {
  proved require is_in_reach(storage, row, column.index)

  claim never panics

  column.mix(rate(storage.entry(row, column.index)), rate(storage.entry(row, column.index + 1)))
}

pub proof fn worse_grain_blends_faster(storage: StorageTable, mild: Conditions, harsh: Conditions) {
  require is_no_worse(mild, harsh)

  claim measured_rate(storage, mild) <= measured_rate(storage, harsh)
  claim gap_rate(storage, mild) <= gap_rate(storage, harsh)

  // Worse grain is no nearer the start of the rows.
  places_rise(storage.temperatures, mild.temperature, harsh.temperature)

  // Nor of the columns.
  places_rise<Percent>(storage.moistures, mild.moisture, harsh.moisture)
  ((row, column), (warmer, wetter)) = (places(storage, mild), places(storage, harsh))
  blends_rise(storage, row, column, warmer, wetter)
  blends_rise(storage, row.moved_on(), column.moved_on(), warmer.moved_on(), wetter.moved_on())
}

// `rounded_up_days` is the worst entry that has any weight, so the second claim is about a blend
// that takes no part of the shortest life.
pub proof fn gaps_blend_faster(storage: StorageTable, conditions: Conditions) {
  claim measured_rate(storage, conditions) <= gap_rate(storage, conditions)
  claim if storage.falls_at_each_step()
      and storage.rounded_up_days(conditions) > storage.shortest_life() {
    measured_rate(storage, conditions) < gap_rate(storage, conditions)
  }

  (row, column) = places(storage, conditions)
  blends_rise(storage, row, column, row.moved_on(), column.moved_on())
  places_round_up(storage, conditions)
  if storage.falls_at_each_step()
      and storage.rounded_up_days(conditions) > storage.shortest_life() {
    blends_rise_at_each_step(storage, row, column)
  }
}

pub proof fn blending_is_no_faster_than_rounding_up(storage: StorageTable, conditions: Conditions) {
  claim measured_rate(storage, conditions) <= rate(storage.rounded_up_days(conditions))
  claim gap_rate(storage, conditions) <= rate(storage.gap_days(conditions))

  (row, column) = places(storage, conditions)
  (warmer, wetter) = (Place { index: row.rounded_up() }, Place { index: column.rounded_up() })
  places_round_up(storage, conditions)
  blends_rise(storage, row, column, warmer, wetter)
  blends_rise(storage, row.moved_on(), column.moved_on(), warmer.moved_on(), wetter.moved_on())
}

pub proof fn an_entry_is_not_blended(storage: StorageTable, row: Size, column: Size) {
  require row < storage.temperatures.size and column < storage.moistures.size

  claim measured_rate(storage, storage.conditions_at(row, column))
    == rate(storage.days[row][column])

  headings_rise(storage)
}
