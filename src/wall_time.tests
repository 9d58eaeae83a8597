test "a time is a date, with or without a time of day" {
  expect parse("1970-01-02") == Stamp { start: 1440, is_date_alone: true }
  expect parse("1970-01-02 00:00") == Stamp { start: 1440 }
  expect parse(each("1970-01-02 01:30", "1970-01-02T01:30", "1970-01-02 01:30:59"))
    == Stamp { start: 1530 }
  expect parse("1969-12-31 23:59") == Stamp { start: -1 }
}

test "anything else is refused, including a time zone" {
  expect parse(each("", "2026-02-30", "10/31/2026", "2026-10-31 24:00", "2026-10-31T08:00:00Z"))
    is none
}

test "a time reads back as it's shown" (moment: WallTime) {
  expect parse(show(moment))?.start == moment
}

test "the clock stands still for the hour that's repeated in the fall" {
  chicago = zone.parse_posix("CST6CDT,M3.2.0,M11.1.0") else panic("that's a zone")
  change = time.parse("2026-11-01T07:00:00Z") else panic("that's a time")
  expect show(on_clock(chicago, change - 30m)) == "2026-11-01 01:30"
  expect show(on_clock(chicago, change + each(0m, 30m, 59m))) == "2026-11-01 01:59"
  expect show(on_clock(chicago, change + 1h)) == "2026-11-01 02:00"
}

// Minutes from 2026 to 2029, and seconds within two hours of a change of the clocks.
type SomeMinute = Int where 29_453_760 <= it <= 31_557_600
type Nearby = Int where -7200 <= it <= 7200

// The proof that used life stays used takes it for granted that time goes forward.
test "now never goes back, at any change of the clocks" (minute: SomeMinute, a: Nearby, b: Nearby) {
  rules = each(
    "CST6CDT,M3.2.0,M11.1.0",
    "<+1030>-10:30<+11>-11,M10.1.0,M4.1.0",  // By half an hour, in the southern hemisphere.
    "CST5CDT,M3.2.0/0,M11.1.0/0",            // Back across midnight.
  )
  place = zone.parse_posix(rules) else panic("that's a zone")
  change = place.previous_change(Moment.from_seconds(minute * 60)) else panic("its clocks change")
  (sooner, later) = (Duration.from_seconds(min(a, b)), Duration.from_seconds(max(a, b)))
  expect on_clock(place, change + sooner) <= on_clock(place, change + later)
}
