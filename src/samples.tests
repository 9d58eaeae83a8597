// Data that the tests of several modules share.
import ./conditions { Conditions, Moisture, Temperature }
import ./layer { Layer, Reading }
import ./life { minutes_per_day }
import ./policy { Policy }
import ./storage_table { StorageTable }
import ./wall_time { Stamp }

pub const header = "time,layer,temperature,moisture\n"

pub const sample_table_text = "temperature,14,16,18\n40,300,200,90\n60,120,40,25\n80,30,15,10\n"

pub fn sample_table() -> StorageTable {
  StorageTable {
    temperatures: [40, 60, 80],
    moistures: [14, 16, 18],
    days: [[300, 200, 90], [120, 40, 25], [30, 15, 10]],
  }
}

pub fn grain(temperature: Temperature, moisture: Moisture) -> Conditions {
  Conditions { temperature, moisture }
}

pub const day = minutes_per_day

pub fn sample_policy() -> Policy { Policy { storage: sample_table(), gap_limit: 14 * day } }

// Each reading is a day's number, a temperature and a moisture, and is timed 00:00.
pub fn layer_of(name: Str, readings: [(Int, Temperature, Moisture)]) -> Layer {
  Layer {
    name,
    readings: readings.map(((number, temperature, moisture)) => {
      Reading { time: Stamp { start: number * day }, conditions: grain(temperature, moisture) }
    }),
  }
}

// The same, but each reading has a date alone.
pub fn dated_layer_of(name: Str, readings: [(Int, Temperature, Moisture)]) -> Layer {
  Layer {
    name,
    readings: layer_of(name, readings).readings.map(reading => {
      Reading { ..reading, time: Stamp { ..reading.time, is_date_alone: true } }
    }),
  }
}
