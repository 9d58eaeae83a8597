import ./conditions { Moisture, Temperature }
import ./samples { day, layer_of, sample_policy }

// In tenths of a percent.
fn used_by(day_number: Int, readings: [(Int, Temperature, Moisture)]) -> Int {
  layer_of("top", readings).life_at(sample_policy(), day_number * day).used / (whole_life / 1000)
}

test "the time since the latest reading is charged at that reading" {
  expect used_by(0, [(0, 60, 16)]) == 0
  expect used_by(10, [(0, 60, 16)]) == 250
}

test "a stretch is charged at the worst of its two ends" {
  expect used_by(10, [(0, 60, 16), (10, 40, 14)]) == 250
  expect used_by(10, [(0, 40, 14), (10, 60, 16)]) == 250
  expect used_by(10, [(0, 60, 14), (10, 40, 16)]) == 250
}

test "cooling slows the loss, and gives nothing back" {
  expect used_by(20, [(0, 60, 16), (10, 40, 16), (20, 40, 16)]) == 250 + 50
}

test "only the time past the gap limit is charged as a gap" {
  expect used_by(14, [(0, 40, 16), (14, 40, 16)]) == 70
  expect used_by(19, [(0, 40, 16), (19, 40, 16)]) == 70 + 200
}

test "a log that has stopped is a gap too" { expect used_by(19, [(0, 40, 16)]) == 70 + 200 }

test "readings beyond the table are never free" {
  expect used_by(3, [(0, -40, 1)]) == 10
  expect used_by(3, [(0, 81, 1)]) == 300
}

test "a spent layer stays spent once it's cooled and dried" {
  expect used_by(20, [(0, 80, 18), (10, 40, 14), (20, 40, 14)]) == 1000
}
