test "a time is a date, with or without a time of day" {
  expect parse("1970-01-02") == 1440
  expect parse(each("1970-01-02 01:30", "1970-01-02T01:30", "1970-01-02 01:30:59")) == 1530
  expect parse("1969-12-31 23:59") == -1
}

test "anything else is refused, including a time zone" {
  expect parse(each("", "2026-02-30", "10/31/2026", "2026-10-31 24:00", "2026-10-31T08:00:00Z"))
    is none
}

test "a time reads back as it's shown" (moment: WallTime) { expect parse(show(moment)) == moment }

test "the clock stands still for the hour that's repeated in the fall" {
  chicago = zone.parse_posix("CST6CDT,M3.2.0,M11.1.0") else panic("that's a zone")
  change = time.parse("2026-11-01T07:00:00Z") else panic("that's a time")
  expect show(on_clock(chicago, change - 30m)) == "2026-11-01 01:30"
  expect show(on_clock(chicago, change + each(0m, 30m, 59m))) == "2026-11-01 01:59"
  expect show(on_clock(chicago, change + 1h)) == "2026-11-01 02:00"
}
