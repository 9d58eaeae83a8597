// A slow model of the rules, which walks through the log a day at a time in exact fractions. It
// calls none of the program's code.
import time

pub type DayNumber = Int where 0 <= it <= 27

// The temperature and the moisture are steps, which fall below, on, between and above the entries.
type Step = Int where 0 <= it <= 6
pub data Entry { is_top: Bool, day: DayNumber, warmth: Step, wetness: Step }

fn Entry.layer(self) -> Str {
  if @is_top { "top" } else { "floor" }
}

fn Entry.temperature(self) -> Int { 30 + 10 * @warmth }
fn Entry.moisture(self) -> Int { 13 + @wetness }

pub fn Entry.row(self) -> Text { "{date(@day)},{@layer()},{@temperature()},{@moisture()}\n" }

pub fn date(day: Int) -> time.Date { time.Date.from_day_number(20_000 + day) }

// The sample table. Each of its entries divides 1800.
table allowed(temperature: Int, moisture: Int) -> Int {
  0..=40 | 0..=14 => 300
  0..=40 | 0..=16 => 200
  0..=40 | 0..=18 => 90
  0..=60 | 0..=14 => 120
  0..=60 | 0..=16 => 40
  0..=60 | 0..=18 => 25
  0..=80 | 0..=14 => 30
  0..=80 | 0..=16 => 15
  _      | _      => 10
}

const whole = 1800

// The share of `whole` that a day uses, at the worst of these entries.
fn daily_loss(entries: [Entry], is_gap: Bool) -> Int {
  temperature = entries.map(entry => entry.temperature()).max() else panic("no entries")
  moisture = entries.map(entry => entry.moisture()).max() else panic("no entries")
  whole
    / if is_gap {
      allowed(max(temperature, 40) + 20, max(moisture, 14) + 2)
    } else {
      allowed(temperature, moisture)
    }
}

// `cells` are the first four of the layer's row in the report.
pub data Expected { cells: List<Text>, end_minute: Int, is_spent: Bool, gaps: Int }

fn expected_layer(entries: [Entry], today: Int, max_gap: Int) -> Expected? {
  days = entries.map(entry => entry.day)
  first = try days.min()
  var used = 0, gaps = 0, spent_minute: Int? = none
  for day in first..today {
    before = try days.filter(other => other <= day).max()
    after = days.filter(other => other > day).min()
    if day - before == max_gap { gaps += 1 }
    around = entries.filter(entry => entry.day == before or after == entry.day)
    loss = daily_loss(around, day - before >= max_gap)
    if used < whole <= used + loss {
      spent_minute = day * 1440 + ((whole - used) * 1440).ceil_div(loss)
    }

    used += loss
  }

  name = entries[0].layer()
  if spent_minute is some(end_minute) {
    cells: List<Text> = [name, "100.0%", "spent", "{date(end_minute / 1440)}"]
    return Expected { cells, end_minute, is_spent: true, gaps }
  }

  latest = entries.filter(entry => days.max() == entry.day)
  minutes = ((whole - used) * 1440).ceil_div(daily_loss(latest, false))
  end_minute = today * 1440 + minutes
  left = if minutes < 144 { "<0.1" } else { tenths(minutes / 144) }
  share = tenths((used * 1000 + whole / 2) / whole)
  Expected {
    cells: [name, "{share}%", left, "{date(end_minute / 1440)}"],
    end_minute,
    is_spent: false,
    gaps,
  }
}

fn tenths(count: Int) -> Text { "{count / 10}.{count % 10}" }

pub fn expected_layers(entries: [Entry], today: Int, max_gap: Int) -> List<Expected> {
  Set.of(entries.map(entry => entry.is_top)).keys().filter_map(is_top => {
    expected_layer(
      entries.filter(entry => entry.is_top == is_top and entry.day <= today),
      today,
      max_gap,
    )
  })
}

// How many warnings about the table's edges there should be.
pub fn expected_edges(entries: [Entry], today: Int) -> Int {
  var seen = Set<(Bool, Int)>()
  for entry in entries.filter(entry => entry.day <= today) {
    if entry.temperature() > 80 { seen.add((entry.is_top, 0)) }
    if entry.temperature() < 40 { seen.add((entry.is_top, 1)) }
    if entry.moisture() > 18 { seen.add((entry.is_top, 2)) }
    if entry.moisture() < 14 { seen.add((entry.is_top, 3)) }
  }

  seen.size
}
