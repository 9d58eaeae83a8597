const day = minutes_per_day

test "ten days in conditions that allow forty use a quarter" {
  life = Life.new().after(10 * day, rate(40))
  expect life.used / (whole_life / 1_000_000) == 250_000
  expect life.minutes_left(rate(40)) == 30 * day
}

test "cooling lengthens the forecast" {
  expect Life.new().after(10 * day, rate(40)).minutes_left(rate(200)) == 150 * day
}

test "three thirds spend a life, and not a minute sooner" {
  life = Life.new().after(10 * day, rate(30)).after(day, rate(3))
  expect not life.after(100 * day - 1, rate(300)).is_spent()
  expect life.after(100 * day, rate(300)).is_spent()
}

test "a spent life stays spent, and remembers when it ran out" {
  life = Life.new().after(50 * day, rate(40)).after(100 * day, rate(300))
  expect life.is_spent()
  expect life.minutes_left(rate(100_000)) == 0
  expect life.minutes_lasted == 40 * day
}

test "a stretch costs the same however it's divided" (first: u32, second: u32, days: SafeDays) {
  expect Life.new().after(first, rate(days)).after(second, rate(days))
    == Life.new().after(Int(first) + second, rate(days))
}
