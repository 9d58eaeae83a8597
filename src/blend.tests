import ./conditions { Moisture, Temperature }
import ./life { Life }
import ./samples { day, grain, sample_table }

// How many minutes fresh grain lasts.
fn measured(temperature: Temperature, moisture: Moisture) -> Int {
  Life.new().minutes_left(measured_rate(sample_table(), grain(temperature, moisture)))
}

fn in_a_gap(temperature: Temperature, moisture: Moisture) -> Int {
  Life.new().minutes_left(gap_rate(sample_table(), grain(temperature, moisture)))
}

test "an entry reads as it was written" {
  expect measured(40, 14) == 300 * day
  expect measured(60, 16) == 40 * day
  expect measured(80, 18) == 10 * day
}

test "the shares of a day are blended, and not the days" {
  expect measured(60, 15) == 60 * day   // 1/2 of 1/120 and of 1/40
  expect measured(70, 15) == 30 * day   // 1/4 of 1/120, 1/40, 1/30 and 1/15
  expect measured(45, 16) == 100 * day  // 3/4 of 1/200 and 1/4 of 1/40
}

test "a figure below the table counts as its edge, and the other is still blended" {
  expect measured(-20, 15) == 240 * day
  expect measured(70, 0) == 48 * day
}

test "above the table, the blend is toward its shortest life" {
  expect measured(90, 14) == 15 * day
  expect measured(40, 19) == 18 * day
  expect measured(each(100, 999), 14) == 10 * day
  expect measured(40, each(20, 100)) == 10 * day
}

test "a gap keeps the weights, and moves each entry a row warmer and a column wetter" {
  expect in_a_gap(each(-20, 40), 14) == 40 * day
  expect in_a_gap(60, 15) == 12 * day  // 1/2 of 1/15 and of 1/10
  expect in_a_gap(45, 18) == 10 * day
}

test "a gap is at the shortest life only when every entry with any weight lands off the table" {
  expect gap_charge(sample_table(), grain(79.9999, 17.9999)) == :next_step
  expect gap_charge(sample_table(), grain(80, 14)) == :shortest_life
  expect gap_charge(sample_table(), grain(-20, 18)) == :shortest_life
}
