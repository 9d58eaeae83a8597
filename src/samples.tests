// Data that the tests of several modules share.
import ./conditions { Conditions, Moisture, Temperature }
import ./storage_table { StorageTable }

pub fn sample_table() -> StorageTable {
  StorageTable {
    temperatures: [40, 60, 80],
    moistures: [14, 16, 18],
    days: [[300, 200, 90], [120, 40, 25], [30, 15, 10]],
  }
}

pub fn grain(temperature: Temperature, moisture: Moisture) -> Conditions {
  Conditions { temperature, moisture }
}
