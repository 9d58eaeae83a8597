import ./samples { grain, sample_table }

test "an entry reads as it was written" {
  expect sample_table().rounded_up_days(grain(40, 14)) == 300
  expect sample_table().rounded_up_days(grain(60, 16)) == 40
  expect sample_table().rounded_up_days(grain(80, 14)) == 30
}

test "between entries, the next warmer row and wetter column count" {
  expect sample_table().rounded_up_days(grain(40.0001, 14)) == 120
  expect sample_table().rounded_up_days(grain(40, 14.0001)) == 200
  expect sample_table().rounded_up_days(grain(59, 15)) == 40
}

test "below the table, the coolest row or driest column counts" {
  expect sample_table().rounded_up_days(grain(-20, 16)) == 200
  expect sample_table().rounded_up_days(grain(60, 0)) == 120
}

test "above the table, its shortest life counts" {
  expect sample_table().rounded_up_days(grain(80.1, 14)) == 10
  expect sample_table().rounded_up_days(grain(-20, 18.1)) == 10
}

test "a gap reads one row warmer and one column wetter" {
  expect sample_table().gap_days(grain(40, 14)) == 40
  expect sample_table().gap_days(grain(35, 15)) == 25
  expect sample_table().gap_days(grain(40, 18)) == 10
}
