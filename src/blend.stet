// Reads between the table's entries, by blending the share of life that a minute uses at each.
import ./conditions { Conditions, Percent }
import ./life { Rate, rate }
import ./place { Place }
import ./storage_table { GapCharge, StorageTable }

pub fn measured_rate(storage: StorageTable, conditions: Conditions) -> Rate {
  (row, column) = places(storage, conditions)
  blend(storage, row, column)
}

// For time that nobody measured, the same weights go to the entries a row warmer and a column
// wetter.
pub fn gap_rate(storage: StorageTable, conditions: Conditions) -> Rate {
  (row, column) = places(storage, conditions)
  blend(storage, row.moved_on(), column.moved_on())
}

// The coolest and driest entry of a blend always has some weight, and is the last to leave the
// table.
pub fn gap_charge(storage: StorageTable, conditions: Conditions) -> GapCharge {
  (row, column) = places(storage, conditions)
  if storage.has_entry(row.index + 1, column.index + 1) { :next_step } else { :shortest_life }
}

fn places(storage: StorageTable, conditions: Conditions) -> (Place, Place) {
  (
    Place.among(storage.temperatures, conditions.temperature),
    Place.among<Percent>(storage.moistures, conditions.moisture),
  )
}

fn blend(storage: StorageTable, row: Place, column: Place) -> Rate {
  row.mix(along_row(storage, row.index, column), along_row(storage, row.index + 1, column))
}

fn along_row(storage: StorageTable, row: Size, column: Place) -> Rate {
  column.mix(rate(storage.entry(row, column.index)), rate(storage.entry(row, column.index + 1)))
}
