// The farmer's table of safe storage days, and how to read it by rounding the grain's conditions up
// to an entry. With --interpolate, blend.stet reads between the entries instead.
import ./conditions { Conditions, Moisture, Temperature, is_no_worse }

part proofs/storage_table

pub type Days = Decimal(1)

// The upper limit keeps the rounding of a whole life to less than a minute.
pub type SafeDays = Days where 0.1 <= it <= 100_000

// There's a row for each temperature and a column for each moisture.
pub data StorageTable {
  temperatures: List<Temperature>,
  moistures: List<Moisture>,
  days: List<List<SafeDays>>,
} where is_well_formed(temperatures, moistures, days)

// The headings rise, the grid is full, and no warmer or wetter entry allows more days.
fn is_well_formed(
  temperatures: [Temperature],
  moistures: [Moisture],
  days: [List<SafeDays>],
) -> Bool {
  rows = temperatures.size
  columns = moistures.size
  rows > 0
    and columns > 0
    and days.size == rows
    and every row in 0..rows { days[row].size == columns }
    and every row in 1..rows { temperatures[row - 1] < temperatures[row] }
    and every column in 1..columns { moistures[column - 1] < moistures[column] }
    and every row in 1..rows {
      every column in 0..columns { days[row][column] <= days[row - 1][column] }
    }
    and every row in 0..rows {
      every column in 1..columns { days[row][column] <= days[row][column - 1] }
    }
}

// The entry for the warmest and wettest grain.
pub fn StorageTable.shortest_life(self) -> SafeDays {
  claim any row in @days { row.has(result) }
  claim every row in 0..@temperatures.size {
    every column in 0..@moistures.size { result <= @days[row][column] }
  }

  @days[@temperatures.size - 1][@moistures.size - 1]
}

// The grain is no warmer or wetter than this entry, but is past the row and the column before it.
spec fn StorageTable.rounds_up_to(self, conditions: Conditions, row: Int, column: Int) -> Bool {
  0 <= row < @temperatures.size
    and 0 <= column < @moistures.size
    and conditions.temperature <= @temperatures[row]
    and conditions.moisture <= @moistures[column]
    and (row == 0 or conditions.temperature > @temperatures[row - 1])
    and (column == 0 or conditions.moisture > @moistures[column - 1])
}

// The grain that's exactly on an entry.
pub spec fn StorageTable.conditions_at(self, row: Size, column: Size) -> Conditions {
  require row < @temperatures.size and column < @moistures.size

  Conditions { temperature: @temperatures[row], moisture: @moistures[column] }
}

spec fn StorageTable.is_exceeded_by(self, conditions: Conditions) -> Bool {
  @temperatures.all(t => t < conditions.temperature) or @moistures.all(m => m < conditions.moisture)
}

// Conditions between entries count as the next warmer row and the next wetter column.
pub fn StorageTable.rounded_up_days(self, conditions: Conditions) -> SafeDays {
  // An entry of the table reads as it was written.
  claim every row, temperature in @temperatures {
    every column, moisture in @moistures {
      if conditions == (Conditions { temperature, moisture }) { result == @days[row][column] }
    }
  }

  // Grain between or below the entries reads as the one that it rounds up to.
  claim every row in 0..@temperatures.size {
    every column in 0..@moistures.size {
      if @rounds_up_to(conditions, row, column) { result == @days[row][column] }
    }
  }

  // Grain above the table gets the table's shortest life.
  claim if @is_exceeded_by(conditions) { result == @shortest_life() }

  @entry(@row_for(conditions.temperature), @column_for(conditions.moisture))
}

// For time that nobody measured, this reads one row warmer and one column wetter than
// `rounded_up_days`.
pub fn StorageTable.gap_days(self, conditions: Conditions) -> SafeDays {
  claim every row in 0..@temperatures.size {
    every column in 0..@moistures.size {
      if @rounds_up_to(conditions, row, column) {
        has_next = row + 1 < @temperatures.size and column + 1 < @moistures.size
        result == if has_next { @days[row + 1][column + 1] } else { @shortest_life() }
      }
    }
  }

  claim if @is_exceeded_by(conditions) { result == @shortest_life() }

  @entry(@row_for(conditions.temperature) + 1, @column_for(conditions.moisture) + 1)
}

pub type GapCharge = next_step | shortest_life

// Says which entry `gap_days` reads, for a warning to name.
pub fn StorageTable.gap_charge(self, conditions: Conditions) -> GapCharge {
  claim match result {
    :shortest_life => @gap_days(conditions) == @shortest_life()
    :next_step => any row in 1..@temperatures.size {
      any column in 1..@moistures.size {
        @rounds_up_to(conditions, row - 1, column - 1)
          and @gap_days(conditions) == @days[row][column]
      }
    }
  }

  (row, column) = (@row_for(conditions.temperature), @column_for(conditions.moisture))
  if @has_entry(row + 1, column + 1) { :next_step } else { :shortest_life }
}

fn StorageTable.row_for(self, temperature: Temperature) -> Size {
  @temperatures.find_where(heading => heading >= temperature) else @temperatures.size
}

fn StorageTable.column_for(self, moisture: Moisture) -> Size {
  @moistures.find_where(heading => heading >= moisture) else @moistures.size
}

pub fn StorageTable.has_entry(self, row: Size, column: Size) -> Bool {
  row < @temperatures.size and column < @moistures.size
}

// Past the warm or the wet edge, the nearest entry would be too generous by an unknown amount, so
// this takes the worst that the table has.
pub fn StorageTable.entry(self, row: Size, column: Size) -> SafeDays {
  if @has_entry(row, column) { @days[row][column] } else { @shortest_life() }
}

// The claims of `rounded_up_days` and `gap_days` leave no grain out.
pub proof fn all_grain_has_an_entry(storage: StorageTable, conditions: Conditions) {
  claim storage.is_exceeded_by(conditions) or any row in 0..storage.temperatures.size {
    any column in 0..storage.moistures.size { storage.rounds_up_to(conditions, row, column) }
  }
}

// Warmer or wetter grain never gets more days, whether it's on, between or beyond the entries.
pub proof fn worse_grain_never_lasts_longer(
  storage: StorageTable,
  mild: Conditions,
  harsh: Conditions,
) {
  require is_no_worse(mild, harsh)

  claim storage.rounded_up_days(harsh) <= storage.rounded_up_days(mild)
  claim storage.gap_days(harsh) <= storage.gap_days(mild)

  (row, column) = (storage.row_for(mild.temperature), storage.column_for(mild.moisture))
  (warmer, wetter) = (storage.row_for(harsh.temperature), storage.column_for(harsh.moisture))
  entries_fall(storage, row, column, warmer, wetter)
  entries_fall(storage, row + 1, column + 1, warmer + 1, wetter + 1)
}

// Each entry has fewer days than the one that's a row cooler and a column drier.
pub spec fn StorageTable.falls_at_each_step(self) -> Bool {
  every row in 1..@temperatures.size {
    every column in 1..@moistures.size { @days[row][column] < @days[row - 1][column - 1] }
  }
}

// Not measuring never buys time. In a table that keeps falling, it always loses some, unless the
// grain is already at the shortest life.
pub proof fn gaps_never_last_longer(storage: StorageTable, conditions: Conditions) {
  claim storage.gap_days(conditions) <= storage.rounded_up_days(conditions)
  claim if storage.falls_at_each_step()
      and storage.rounded_up_days(conditions) > storage.shortest_life() {
    storage.gap_days(conditions) < storage.rounded_up_days(conditions)
  }

  (row, column) = (storage.row_for(conditions.temperature), storage.column_for(conditions.moisture))
  entries_fall(storage, row, column, row + 1, column + 1)  // A gap is one step down the diagonal.
}
