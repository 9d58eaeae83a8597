import ./conditions { Percent, Temperature }
import ./logbook { layers_on }
import ./samples { dated_layer_of, day, grain, header }

test "readings for the same time count as the worst of them, in either order" {
  (warm, wet) = ("{header}1970-01-01,top,70,14\n", "{header}1970-01-01,top,40,18\n")
  expect layers_on(0, [warm, wet]) == [dated_layer_of("top", [(0, 70, 18)])]
  expect layers_on(0, [wet, warm, wet]) == [dated_layer_of("top", [(0, 70, 18)])]
}

test "a date alone takes in its day from 00:00 to 23:59, and no more" {
  before = "{header}1970-01-01 00:00,top,70,14\n1970-01-01 23:59,top,40,18\n"
  (dated, next) = ("{header}1970-01-01,top,50,15\n", "{header}1970-01-02 00:00,top,40,19\n")
  expect layers_on(1, each([before, dated, next], [next, dated, before]))[0].readings == [
    Reading { time: Stamp { start: 0, is_date_alone: true }, conditions: grain(70, 18) },
    Reading { time: Stamp { start: day }, conditions: grain(40, 19) },
  ]
}

test "a date alone doesn't take in a row that's later than the report" {
  expect layers_on(0, ["{header}1970-01-01 00:01,top,80,18\n1970-01-01,top,50,15\n"])
    == [dated_layer_of("top", [(0, 50, 15)])]
}

test "a hot probe isn't handed on from row to row past its hour" {
  rows = "1970-01-01 08:00,top,80,14\n1970-01-01 08:59,top,40,17\n1970-01-01 09:00,top,50,15\n"
  expect layers_on(1, [header + rows])[0].readings.map(reading => reading.conditions)
    == [grain(80, 14), grain(80, 17), grain(50, 17)]
}

// The minutes are in the two hours either side of a midnight.
type Minute = Int where 1320 <= it <= 1560
data Probe { minute: Minute, temperature: u8, moisture: Dampness }
type Dampness = Int where 10 <= it <= 20

test "no probe hides one that was timed under an hour earlier" (probes: List<Probe>, last: Probe) {
  rows = (probes + [last]).map(probe => {
    clock = "{(probe.minute % day / 60).zero_pad(2)}:{(probe.minute % 60).zero_pad(2)}"
    "{wall_time.date(probe.minute)} {clock},top,{probe.temperature},{probe.moisture}\n"
  })

  dated = each("", "1970-01-01,top,0,10\n", "1970-01-02,top,0,10\n")
  readings = layers_on(2, [header + rows.join("") + dated])[0].readings
  counted_as = readings.last_where(reading => reading.time.start <= last.minute)
    else panic("the last probe has a reading")
  for probe in probes.filter(probe => last.minute - 60 < probe.minute <= last.minute) {
    expect counted_as.conditions.temperature >= Temperature(Int(probe.temperature))
    expect counted_as.conditions.moisture >= Percent(probe.moisture)
  }
}

test "readings after the report's time are left out" {
  text = "{header}1970-01-02,top,50,15\n1970-01-02 00:01,top,90,15\n1970-01-03,late,50,15\n"
  expect layers_on(1, [text]) == [dated_layer_of("top", [(1, 50, 15)])]
}
