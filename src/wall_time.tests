test "a time is a date, with or without a time of day" {
  expect parse("1970-01-02") == 1440
  expect parse(each("1970-01-02 01:30", "1970-01-02T01:30", "1970-01-02 01:30:59")) == 1530
  expect parse("1969-12-31 23:59") == -1
}

test "anything else is refused, including a time zone" {
  expect parse(each("", "2026-02-30", "10/31/2026", "2026-10-31 24:00", "2026-10-31T08:00:00Z"))
    is none
}

test "a time reads back as it's shown" (moment: WallTime) { expect parse(show(moment)) == moment }
