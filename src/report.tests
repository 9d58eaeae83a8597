import ./life { rate }
import ./samples { day }

test "a share is shown to the nearest tenth, and as 100% only when it's spent" {
  expect percent_used(Life.new().after(10 * day, rate(30))) == 33.3
  expect percent_used(Life.new().after(20 * day, rate(30))) == 66.7
  expect percent_used(Life.new().after(30 * day - 1, rate(30))) == 99.9
  expect percent_used(Life.new().after(30 * day, rate(30))) == 100
}

test "days are rounded down" {
  expect days_text(15 * day) == "15.0"
  expect days_text(15 * day - 1) == "14.9"
  expect days_text(143) == "<0.1"
}
