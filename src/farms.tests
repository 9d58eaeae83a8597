// Makes up farms for the model to judge, and writes their files. They're drawn from a seed, because
// generated numbers would seldom land on a heading or a gap limit.
import random { Rng }
import unicode
import ./model { LogRow, Farm, Grid, day, number, start_of_day, whole_tenths }
import ./samples { header }

fn pick(edit rng: Rng, choices: [Int]) -> Int { rng.choice(choices) else panic("no choices") }

// Every entry that the model can divide by, from 0.1 to 100,000 days.
fn possible_days() -> List<Int> {
  var found = List<Int>()
  for small in 1..=whole_tenths.isqrt() {
    if whole_tenths % small == 0 { found.append([small, whole_tenths / small]) }
  }

  found.filter(tenths => tenths <= 1_000_000).sorted()
}

fn headings(edit rng: Rng, first: Int, widest_step: Int) -> List<Int> {
  var values: List<Int> = [first]
  for i in 0..max(rng.below(5), rng.below(5)) {
    values.push(values[i] + rng.between(1, widest_step))
  }

  values
}

// Each entry is no higher up the list of possible days than the cooler one and the drier one.
fn grid(edit rng: Rng) -> Grid {
  temperatures = headings(edit rng, rng.between(-100, 400), 150)
  moistures = headings(edit rng, rng.between(80, 160), 30)
  possible = possible_days()
  top = pick(edit rng, [possible.size - 1, rng.below(possible.size), rng.between(50, 110)])
  var ranks = List<List<Int>>()
  for row in 0..temperatures.size {
    ranks.push([])
    for column in 0..moistures.size {
      cooler = if row == 0 { top } else { ranks[row - 1][column] }
      drier = if column == 0 { top } else { ranks[row][column - 1] }
      fall = if row + column == 0 { 0 } else { rng.below(8) }
      ranks[row].push(max(min(cooler, drier) - fall, 0))
    }
  }

  Grid { temperatures, moistures, days: ranks.map(cells => cells.map(rank => possible[rank])) }
}

// On a heading, just to either side of it, or further off.
fn near(edit rng: Rng, values: [Int]) -> Int {
  pick(edit rng, values) + pick(edit rng, [0, 0, -1, -1, 1, rng.between(-60, 20)])
}

// No time at all, a minute, hours, days or months, or within a minute of the gap limit.
fn wait(edit rng: Rng, limit: Int) -> Int {
  longest = pick(edit rng, [0, 1, day, limit, limit, 200 * day])
  if rng.chance(0.3) { limit + rng.between(-1, 1) } else { rng.between(0, longest) }
}

// Usually the same minute, but sometimes the last of its day or the first of the next.
fn or_near_midnight(edit rng: Rng, minute: Int) -> Int {
  if rng.chance(0.2) { start_of_day(minute) + day - rng.below(2) } else { minute }
}

// A row that's taken in this minute, and written with its time or with just its date.
fn row_at(edit rng: Rng, of: Grid, layer: Str, minute: Int, is_date_alone: Bool) -> LogRow {
  LogRow {
    layer,
    minute: if is_date_alone { start_of_day(minute) } else { minute },
    is_date_alone,
    temperature: near(edit rng, of.temperatures),
    moisture: near(edit rng, of.moistures),
  }
}

pub fn farm(seed: u64) -> Farm {
  var rng = random.new(seed)
  table_of_days = grid(edit rng)
  gap_days = pick(edit rng, [1, 14, rng.between(1, 90)])
  limit = gap_days * day

  // Some logs cross the start of 1970, from which the program counts its minutes.
  start = pick(edit rng, [-20 * day, 20_700 * day]) + rng.below(day)
  var rows = List<LogRow>()
  for name in ["Top", "floor", "core", "L1", "L10", "L2"].first_items(rng.between(1, 6)) {
    percent_of_dates = pick(edit rng, [0, 30, 100])
    var minute = start
    for _ in 0..rng.between(1, 12) {
      minute = or_near_midnight(edit rng, minute + wait(edit rng, limit))
      spelling: Text = if rng.chance(0.2) { name.upper_ascii() } else { name }
      is_date_alone = rng.below(100) < percent_of_dates
      rows.push(row_at(edit rng, table_of_days, spelling, minute, is_date_alone))

      // More probes may follow, within the hour or just after it.
      while percent_of_dates < 100 and rng.chance(0.3) {
        minute += pick(edit rng, [rng.below(60), rng.between(59, 61)])
        rows.push(row_at(edit rng, table_of_days, spelling, minute, false))
      }
    }
  }

  rng.shuffle(edit rows)
  some_reading = pick(edit rng, rows.map(row => row.minute))
  now = some_reading + pick(edit rng, [-1, 0, wait(edit rng, limit), wait(edit rng, limit)])
  Farm { grid: table_of_days, rows, now, gap_days }
}

// The same farm at a later report, with some more rows that were taken from its first report on.
pub fn carried_on(earlier: Farm, seed: u64) -> Farm {
  var rng = random.new(~seed)
  limit = earlier.gap_days * day
  var rows = earlier.rows
  for _ in 0..rng.below(6) {
    layer = earlier.rows[rng.below(earlier.rows.size)].layer
    minute = earlier.now + pick(edit rng, [0, wait(edit rng, limit)])
    rows.push(row_at(edit rng, earlier.grid, layer, minute, rng.chance(0.5)))
  }

  Farm { ..earlier, rows, now: earlier.now + pick(edit rng, [0, wait(edit rng, limit)]) }
}

// The same farm with a few of its layers named, in any order and case, and perhaps twice.
pub fn with_names(whole: Farm, seed: u64) -> Farm {
  var rng = random.new(~seed), named = List<Text>()
  for _ in 0..rng.between(1, 3) {
    name = whole.rows[rng.below(whole.rows.size)].layer
    named.push(if rng.chance(0.5) { name.lower_ascii() } else { name })
  }

  Farm { ..whole, named }
}

// Any character that has this Unicode property.
fn char_with(edit rng: Rng, property: Str) -> Char {
  ends = unicode.property_ranges(property) else panic("that's a property")
  range = 2 * rng.below(ends.size / 2)
  Char.of(u32(rng.between(ends[range], ends[range + 1]))) else panic("that's a character")
}

// A name that looks the same. It has invisible characters anywhere, and any run of white space for
// each space and perhaps at each end.
pub fn lookalike(edit rng: Rng, name: Str) -> Text {
  var written = ""
  for c in "{" ".repeat(rng.below(2))}{name}{" ".repeat(rng.below(2))}".chars {
    for _ in 0..(if c == ' ' { rng.between(1, 3) } else { 1 }) {
      if rng.chance(0.2) {
        written.push_char(char_with(edit rng, "Default_Ignorable_Code_Point"))
      }

      written.push_char(if c == ' ' { char_with(edit rng, "White_Space") } else { c })
    }
  }

  if rng.chance(0.2) {
    written.push_char(char_with(edit rng, "Default_Ignorable_Code_Point"))
  }

  written
}

// The table's file, with its rows and its columns in any order.
pub fn table_text(of: Grid, seed: u64) -> Text {
  var rng = random.new(seed)
  var rows = List.filled_by(of.temperatures.size, i => i)
  var columns = List.filled_by(of.moistures.size, i => i)
  rng.shuffle(edit rows)
  rng.shuffle(edit columns)
  var text = "temperature,{columns.map(column => number(of.moistures[column])).join(",")}\n"
  for row in rows {
    cells = columns.map(column => number(of.days[row][column]))
    text.add("{number(of.temperatures[row])},{cells.join(",")}\n")
  }

  text
}

pub fn log_text(rows: [LogRow]) -> Text { header + rows.map(row => row.line()).join("") }
