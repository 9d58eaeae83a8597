// Puts a bin's outlook into words.
import printf
import unicode
import ./bin { Outlook }
import ./decimals { number_text }
import ./excerpt { Excerpt }
import ./life { Life, minutes_per_day, whole_life }
import ./storage_table { Days, GapCharge }
import ./wall_time { WallTime }
import ./warnings { Concern, Sighting, Warning }

pub fn text(shown: Excerpt) -> Text {
  // Every warning is printed, however many there are.
  claim result.bytes.ends_with(
    shown.warnings.flat_map(warning => warning_line(warning, shown.whole.is_interpolated).bytes)
  )

  found = shown.whole
  method = if found.is_interpolated { " (interpolated)" } else { "" }
  var out = "Safe storage life as of {wall_time.show(found.now)}{method}\n\n"
  out.add("{layer_table(shown.outlooks, found.is_interpolated)}\n{verdict(found.worst())}\n")
  if not shown.warnings.is_empty() { out.add("\nWarnings\n") }
  spec above = out
  for at, warning in shown.warnings {
    invariant out.bytes
      == above.bytes
        + shown.warnings[..at].flat_map(one => warning_line(one, found.is_interpolated).bytes)

    out.add(warning_line(warning, found.is_interpolated))
  }

  out
}

fn warning_line(warning: Warning, is_interpolated: Bool) -> Text {
  // `text`'s claim leans on this function, so it would hold even if a warning came out blank.
  claim result.bytes.starts_with("- ") and result.bytes.ends_with("\n")

  "- {printf.replace_control_chars(warning.layer)}: {describe(warning.concern, is_interpolated)}\n"
}

// Names the layers with warnings that --layer hides, since the verdict rests on them too.
pub fn hidden_warnings_note(shown: Excerpt) -> Text? {
  if shown.hidden_with_warnings.is_empty() { return none }
  names = shown.hidden_with_warnings.map(name => "\"{name}\"").join(", ")
  "not shown: gaps in the log, or readings beyond the table or later than this report, "
    + "for {names}. Run without --layer to see them."
}

// The columns of the table of layers, from left to right.
table Column  | heading: Str | align: unicode.Align | only_if_interpolated: Bool {
  layer       | "Layer"      | :left                | false
  life_used   | "Life used"  | :right               | false
  days_left   | "Days left"  | :right               | false
  runs_out    | "Runs out"   | :left                | false
  temperature | "Temp"       | :right               | false
  moisture    | "Moisture"   | :right               | false
  safe_days   | "Safe days"  | :right               | true
  last_read   | "Last read"  | :left                | false
}

fn Column.cell(self, outlook: Outlook) -> Text {
  latest = outlook.layer.latest()
  match self {
    :layer => outlook.layer.name
    :life_used => "{percent_used(outlook.life)}%"
    :days_left => if outlook.life.is_spent() { "spent" } else { days_text(outlook.minutes_left) }
    :runs_out => end_date(outlook)
    :temperature => number_text(latest.conditions.temperature)
    :moisture => "{number_text(latest.conditions.moisture)}%"
    :safe_days => days_text(outlook.safe_minutes)
    :last_read => wall_time.show(latest.time.start)
  }
}

fn layer_table(outlooks: [read Outlook], is_interpolated: Bool) -> Text {
  columns = Column.all.filter(column => is_interpolated or not column.only_if_interpolated)
  var rows: List<List<Text>> = [columns.map(column => Text(column.heading))]
  for outlook in outlooks { rows.push(columns.map(column => column.cell(outlook))) }
  unicode.format_table(rows, columns.map(column => column.align))
}

fn verdict(worst: Outlook) -> Text {
  name = printf.replace_control_chars(worst.layer.name)
  if worst.life.is_spent() {
    "The bin's safe storage life is SPENT. First to run out: {name} ({end_date(worst)})."
  } else {
    "The bin has {days_text(worst.minutes_left)} days left if the latest conditions hold. "
      + "First to run out: {name} ({end_date(worst)})."
  }
}

fn describe(concern: Concern, is_interpolated: Bool) -> Text {
  match concern {
    :beyond_table(edge, seen) => {
      charge = if edge.is_above {
        how = if is_interpolated { "toward" } else { "at" }
        "Charged {how} the table's shortest life. The REAL LOSS MAY BE FASTER."
      } else {
        "Charged as if at the table's edge."
      }

      "{readings_text(seen, "{edge.name} than the table")}. {charge}"
    }
    :gap(gap, charge) =>
      "gap in the log from {wall_time.show(gap.from.start)} to {wall_time.show(gap.to.start)} "
        + "({days_text(gap.minutes())} days). {charge_text(charge)}"
    :overdue(gap, charge) =>
      "NO READING since {wall_time.show(gap.from.start)} ({days_text(gap.minutes())} days). "
        + "{charge_text(charge)} Check this layer."
    :late_start(gap) => "first read on {wall_time.show(gap.to.start)}, but the bin's log starts on {wall_time.show(gap.from.start)}. "
      + "If this grain was in the bin sooner, it has used more than is shown."
    :after_report(seen) => "{readings_text(seen, "later than this report")}. Not counted."
  }
}

table charge_text(charge: GapCharge) -> Str {
  :next_step     => "The overdue time is charged one step warmer and wetter."
  :shortest_life => "The overdue time is charged at the table's shortest life."
}

fn readings_text(seen: Sighting, kind: Str) -> Text {
  (first, last) = (wall_time.show(seen.first), wall_time.show(seen.last))
  dates = if seen.first == seen.last { "on {first}" } else { "from {first} to {last}" }
  "{seen.count.with_noun("reading")} {kind}, {dates}"
}

// A share of a life as it's printed, in percent.
type ShownShare = Decimal(1)

// Rounds to the nearest tenth, but keeps 100% for a life that's spent.
fn percent_used(life: Life) -> ShownShare {
  claim (result == 100) == life.is_spent()
  claim (result.units * (whole_life / 1000) - life.used).abs() < whole_life / 1000

  tenth = whole_life / 1000
  if life.is_spent() { 100 } else { ShownShare.units(min((life.used + tenth / 2) / tenth, 999)) }
}

// Rounds down, so that a forecast never promises time that isn't there.
fn whole_tenths(minutes: Size) -> Days {
  claim result.units * minutes_per_day <= minutes * 10 < (result.units + 1) * minutes_per_day

  Days.units(minutes / (minutes_per_day / 10))
}

fn days_text(minutes: Size) -> Text {
  days = whole_tenths(minutes)
  if days == 0 { "<0.1" } else { "{days}" }
}

fn end_date(outlook: Outlook) -> Text {
  if WallTime.of(outlook.runs_out) is some(moment) {
    "{wall_time.date(moment)}"
  } else {
    "after 9999"
  }
}

pub proof fn the_shown_share_never_falls(earlier: Life, later: Life) {
  require earlier.used <= later.used

  claim percent_used(earlier) <= percent_used(later)
}
