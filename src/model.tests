// A slow model of the rules, which works out the whole report in exact fractions. It calls none of
// the program's code. Times are in minutes, and every other number is in tenths.
import time

pub const day = 1440

// A life is `whole` units, and a minute uses `whole_tenths / days` of them, so each entry of a
// table has to divide `whole_tenths`. Over the longest life, the program's rounding comes to less
// than one unit, so the two have to agree exactly. A blend divides each unit further, by `parts`.
pub const whole_tenths = 9_000_000
const whole_units = whole_tenths * day / 10

// The headings rise.
pub data Grid { temperatures: List<Int>, moistures: List<Int>, days: List<List<Int>> }

// With a date alone, `minute` is the first of its day.
pub data LogRow { layer: Text, minute: Int, is_date_alone: Bool, temperature: Int, moisture: Int }

pub data Farm {
  grid: Grid,
  rows: List<LogRow>,
  now: Int,
  gap_days: Int,
  is_interpolated: Bool = false,
  named: List<Text> = [],  // by --layer
}

pub fn LogRow.line(self) -> Text {
  written = if @is_date_alone { date(@minute) } else { date_and_time(@minute) }
  "{written},{@layer},{number(@temperature)},{number(@moisture)}\n"
}

pub fn Farm.options(self) -> Text {
  method = if @is_interpolated { " --interpolate" } else { "" }
  names = @named.map(name => " --layer '{name}'").join("")
  "--as-of '{moment(@now)}' --max-gap {@gap_days}{method}{names}"
}

pub fn start_of_day(minute: Int) -> Int { minute - minute.floor_mod(day) }

fn date(minute: Int) -> Text { "{time.Date.from_day_number(minute.floor_div(day))}" }

fn date_and_time(minute: Int) -> Text {
  clock = minute.floor_mod(day)
  "{date(minute)} {(clock / 60).zero_pad(2)}:{(clock % 60).zero_pad(2)}"
}

pub fn moment(minute: Int) -> Text {
  if minute == start_of_day(minute) { date(minute) } else { date_and_time(minute) }
}

fn tenths(count: Int) -> Text { "{count / 10}.{count % 10}" }

pub fn number(count: Int) -> Text {
  sign = if count < 0 { "-" } else { "" }
  "{sign}{tenths(count.abs()).trim_suffix(".0")}"
}

fn days(minutes: Int) -> Text {
  if minutes < 144 { "<0.1" } else { tenths(minutes / 144) }
}

fn least(numbers: [Int]) -> Int { numbers.min() else panic("no numbers") }
fn most(numbers: [Int]) -> Int { numbers.max() else panic("no numbers") }

// The days for the worst of these rows, read this many steps warmer and wetter, or none if
// that's off the table.
fn Grid.listed_days(self, rows: [LogRow], steps: Int) -> Int? {
  down = @temperatures.count(heading => rows.any(row => row.temperature > heading)) + steps
  across = @moistures.count(heading => rows.any(row => row.moisture > heading)) + steps
  if down < @temperatures.size and across < @moistures.size { @days[down][across] } else { none }
}

// The weights of these headings add up to this, which every step between them divides.
fn total_weight(headings: [Int]) -> Int {
  var product = 1
  for i in 1..headings.size { product *= headings[i] - headings[i - 1] }
  product
}

// The weight of each heading and of one more that's imagined, which falls away to either side.
fn weights(headings: [Int], figure: Int) -> List<Int> {
  if headings is [only] {
    return if figure > only { [0, 1] } else { [1, 0] }
  }

  last = headings.size - 1
  marks = headings + [2 * headings[last] - headings[last - 1]]
  at = figure.clamp(least(marks), most(marks))
  List.filled_by(marks.size, i => {
    if at == marks[i] { return total_weight(headings) }
    reach = (marks[if at < marks[i] { i - 1 } else { i + 1 }] - marks[i]).abs()
    max(reach - (at - marks[i]).abs(), 0) * total_weight(headings) / reach
  })
}

fn Farm.parts(self) -> Int {
  if @is_interpolated {
    total_weight(@grid.temperatures) * total_weight(@grid.moistures)
  } else {
    1
  }
}

// An entry's days, or none if it's off the table, and its weight out of `parts`.
data Ingredient { days: Int?, weight: Int }

// What has any weight for the worst of these rows, read this many steps warmer and wetter.
fn Farm.ingredients(self, rows: [LogRow], steps: Int) -> List<Ingredient> {
  if not @is_interpolated {
    return [Ingredient { days: @grid.listed_days(rows, steps), weight: 1 }]
  }

  warmest = most(rows.map(row => row.temperature))
  wettest = most(rows.map(row => row.moisture))
  var found = List<Ingredient>()
  for row, down in weights(@grid.temperatures, warmest) {
    for column, across in weights(@grid.moistures, wettest) {
      is_listed = row + steps < @grid.temperatures.size and column + steps < @grid.moistures.size
      found.push(Ingredient {
        days: if is_listed { @grid.days[row + steps][column + steps] } else { none },
        weight: down * across,
      })
    }
  }

  found.filter(one => one.weight > 0)
}

// What a minute uses.
fn Farm.loss(self, rows: [LogRow], steps: Int) -> i128 {
  shortest = least(@grid.days.map(cells => least(cells)))
  @ingredients(rows, steps).sum(one => i128(one.weight) * (whole_tenths / (one.days else shortest)))
}

fn minutes_to_use(units: i128, loss: i128) -> Int { Int((units + loss - 1) / loss) }

// A layer's name, and its rows up to the report's time and after it.
data Layer { name: Text, counted: List<LogRow>, later: List<LogRow> }

fn Farm.layers(self) -> List<Layer> {
  @rows.group_by(row => row.layer.lower_ascii()).values().map(rows => Layer {
    name: rows[0].layer,
    counted: rows.filter(row => row.minute <= @now),
    later: rows.filter(row => row.minute > @now),
  })
}

// Rows that count as one. They're shown as `shown`, and waits are measured from and to `minute`.
data Reading { shown: Int, minute: Int, rows: List<LogRow> }

// A row with a time also stands for the timed rows in the hour before it.
fn Layer.stood_for_by(self, row: LogRow) -> List<LogRow> {
  if row.is_date_alone { return [row] }
  @counted.filter(other => not other.is_date_alone and 0 <= row.minute - other.minute < 60)
}

// The layer's readings, in order.
fn Layer.readings(self) -> List<Reading> {
  dates = @counted.filter(row => row.is_date_alone).map(row => row.minute)
  groups = @counted.group_by(row => {
    midnight = start_of_day(row.minute)
    if dates.has(midnight) { (midnight, midnight + day) } else { (row.minute, row.minute) }
  })

  groups
    .map((key, rows) => Reading {
      shown: key.0,
      minute: key.1,
      rows: rows.flat_map(row => @stood_for_by(row)),
    })
    .sorted_by(reading => reading.shown)
}

data Forecast { name: Text, row: Text, end: Int, is_spent: Bool }

fn Farm.forecast(self, layer: Layer, whole: i128) -> Forecast {
  readings = layer.readings()
  (start, latest) = (readings[0].shown, readings[readings.size - 1])
  times = readings.map(reading => reading.minute)
  limit = @gap_days * day

  // The charges run on to the latest reading, if that's at the end of the report's day.
  horizon = max(@now, latest.minute)

  // The loss can only change at one of these minutes.
  changes = (times + times.map(minute => min(minute + limit, horizon)) + [start, @now]).sorted()
  var used: i128 = 0, used_by_now: i128 = 0, spent_at: Int? = none
  for i in 1..changes.size {
    minute = changes[i - 1]
    passed = times.count(other => other <= minute)
    around =
      readings[max(passed - 1, 0)..min(passed + 1, readings.size)].flat_map(reading => reading.rows)
    is_overdue = passed > 0 and minute - times[passed - 1] >= limit
    loss = @loss(around, if is_overdue { 1 } else { 0 })
    total = used + loss * (changes[i] - minute)
    if used < whole <= total { spent_at = minute + minutes_to_use(whole - used, loss) }
    used = total
    if changes[i] <= @now { used_by_now = used }
  }

  end = spent_at else (horizon + minutes_to_use(whole - used, @loss(latest.rows, 0)))
  is_spent = used_by_now >= whole
  share = tenths(Int(min((used_by_now * 1000 + whole / 2) / whole, 999)))
  var cells: List<Text> = [
    layer.name,
    if is_spent { "100.0% spent" } else { "{share}% {days(end - @now)}" },
    date(end),
    number(most(latest.rows.map(row => row.temperature))),
    "{number(most(latest.rows.map(row => row.moisture)))}%",
  ]

  if @is_interpolated {
    cells.push(days(minutes_to_use(whole, @loss(latest.rows, 0))))
  }

  cells.push(moment(latest.shown))
  Forecast { name: layer.name, row: cells.join(" "), end, is_spent }
}

fn Farm.reading_warnings(self, layer: Layer) -> List<Text> {
  above = if @is_interpolated {
    "Charged toward the table's shortest life. The REAL LOSS MAY BE FASTER."
  } else {
    "Charged at the table's shortest life. The REAL LOSS MAY BE FASTER."
  }

  below = "Charged as if at the table's edge."
  (temperatures, moistures) = (@grid.temperatures, @grid.moistures)
  kinds = [
    (
      layer.counted.filter(row => row.temperature > most(temperatures)),
      "warmer than the table",
      above,
    ),
    (layer.counted.filter(row => row.moisture > most(moistures)), "wetter than the table", above),
    (
      layer.counted.filter(row => row.temperature < least(temperatures)),
      "cooler than the table",
      below,
    ),
    (layer.counted.filter(row => row.moisture < least(moistures)), "drier than the table", below),
    (layer.later, "later than this report", "Not counted."),
  ]

  kinds.filter_map(((rows, kind, charge)) => {
    times = rows.map(row => row.minute)
    (first, last) = (moment(try times.min()), moment(try times.max()))
    dates = if first == last { "on {first}" } else { "from {first} to {last}" }
    "- {layer.name}: {times.size.with_noun("reading")} {kind}, {dates}. {charge}"
  })
}

fn Farm.gap_warnings(self, layer: Layer) -> List<Text> {
  readings = layer.readings()
  start = readings[0].shown
  limit = @gap_days * day
  var lines = List<Text>()
  bin_start = least(@rows.map(row => row.minute))
  if start - bin_start > limit {
    lines.push(
      "first read on {moment(start)}, but the bin's log starts on {moment(bin_start)}. "
        + "If this grain was in the bin sooner, it has used more than is shown."
    )
  }

  for i, from in readings {
    to = readings.get(i + 1) else Reading { shown: @now, minute: @now, rows: [] }
    wait = to.minute - from.minute
    if wait <= limit { continue }
    charge = if @ingredients(from.rows + to.rows, 1).all(one => one.days is none) {
      "The overdue time is charged at the table's shortest life."
    } else {
      "The overdue time is charged one step warmer and wetter."
    }

    lines.push(
      if i + 1 < readings.size {
        "gap in the log from {moment(from.shown)} to {moment(to.shown)} ({days(wait)} days). "
          + charge
      } else {
        "NO READING since {moment(from.shown)} ({days(wait)} days). {charge} Check this layer."
      }
    )
  }

  lines.map(line => "- {layer.name}: {line}")
}

fn Farm.shows(self, layer: Str) -> Bool {
  @named.is_empty() or @named.any(name => name.equals_no_case_ascii(layer))
}

// The layers that aren't shown, but have any warning.
pub fn Farm.hidden_with_warnings(self) -> List<Text> {
  hidden = @layers().filter(layer => not @shows(layer.name))
  for_readings = hidden.filter(layer => not @reading_warnings(layer).is_empty())
  for_gaps =
    hidden.filter(layer => not layer.counted.is_empty() and not @gap_warnings(layer).is_empty())
  Set.of((for_readings + for_gaps).map(layer => layer.name)).keys()
}

// The report's columns are one space apart here.
pub data Expected { exit_code: Int, lines: List<Text> }

// Returns none if there's nothing to report on.
pub fn Farm.expected(self) -> Expected? { @report(i128(whole_units) * @parts()) }

// The same with the most that rounding may take from the grain: 3 parts in 10^18 for each minute of
// the longest life, which is under 1 in 2 billion. Without a blend, that's no unit at all.
pub fn Farm.expected_at_worst(self) -> Expected? {
  whole = i128(whole_units) * @parts()
  @report(whole - whole / 2_000_000_000)
}

fn Farm.report(self, whole: i128) -> Expected? {
  started = @layers().filter(layer => not layer.counted.is_empty())
  forecasts = started.map(layer => @forecast(layer, whole))
  shown = forecasts.filter(forecast => @shows(forecast.name))
  if shown.is_empty() { return none }
  worst = try forecasts.min_by(forecast => forecast.end)
  is_spent = forecasts.any(forecast => forecast.is_spent)
  verdict = if is_spent {
    "The bin's safe storage life is SPENT."
  } else {
    "The bin has {days(worst.end - @now)} days left if the latest conditions hold."
  }

  (method, column) = if @is_interpolated { (" (interpolated)", " Safe days") } else { ("", "") }
  var lines: List<Text> = ["Safe storage life as of {moment(@now)}{method}", ""]
  lines.push("Layer Life used Days left Runs out Temp Moisture{column} Last read")
  lines.append(shown.map(forecast => forecast.row))
  lines.append(["", "{verdict} First to run out: {worst.name} ({date(worst.end)})."])

  warnings = @layers()
      .filter(layer => @shows(layer.name))
      .flat_map(layer => @reading_warnings(layer))
    + started.filter(layer => @shows(layer.name)).flat_map(layer => @gap_warnings(layer))
  if not warnings.is_empty() { lines.append(["", "Warnings"]) }
  Expected { exit_code: if is_spent { 1 } else { 0 }, lines: lines + warnings }
}
