// Puts a bin's outlook into words.
import printf
import unicode
import ./assessment { Assessment }
import ./bin { Outlook, Outlooks }
import ./cells { plain }
import ./life { Life, minutes_per_day, whole_life }
import ./storage_table { Days, GapCharge }
import ./wall_time { WallTime }
import ./warnings { Concern, Sighting, Warning }

type Percent = Decimal(1)

pub fn text(found: Assessment) -> Text {
  // Every warning is printed, however many there are.
  claim result.bytes.ends_with(found.warnings.flat_map(warning => warning_line(warning).bytes))

  var out = "Safe storage life as of {wall_time.show(found.now)}\n\n"
  out.add("{layer_table(found.outlooks)}\n{verdict(found.worst())}\n")
  if not found.warnings.is_empty() { out.add("\nWarnings\n") }
  spec above = out
  for at, warning in found.warnings {
    invariant out.bytes
      == above.bytes + found.warnings[..at].flat_map(one => warning_line(one).bytes)

    out.add(warning_line(warning))
  }

  out
}

fn warning_line(warning: Warning) -> Text {
  // `text`'s claim leans on this function, so it would hold even if a warning came out blank.
  claim result.bytes.starts_with("- ") and result.bytes.ends_with("\n")

  "- {printf.replace_control_chars(warning.layer)}: {describe(warning.concern)}\n"
}

fn layer_table(outlooks: Outlooks) -> Text {
  var rows: List<List<Text>> = [
    ["Layer", "Life used", "Days left", "Runs out", "Temp", "Moisture", "Last read"],
  ]
  for outlook in outlooks {
    latest = outlook.layer.latest()
    rows.push([
      outlook.layer.name,
      "{percent_used(outlook.life)}%",
      if outlook.life.is_spent() { "spent" } else { days_text(outlook.minutes_left) },
      end_date(outlook),
      plain(latest.conditions.temperature),
      "{plain(latest.conditions.moisture)}%",
      wall_time.show(latest.time.start),
    ])
  }

  unicode.format_table(rows, [:left, :right, :right, :left, :right, :right, :left])
}

fn verdict(worst: Outlook) -> Text {
  name = printf.replace_control_chars(worst.layer.name)
  if worst.life.is_spent() {
    "The bin's safe storage life is SPENT. First to run out: {name} ({end_date(worst)})."
  } else {
    "The bin has {days_text(worst.minutes_left)} days left if the latest conditions hold. "
      + "First to run out: {name} ({end_date(worst)})."
  }
}

fn describe(concern: Concern) -> Text {
  match concern {
    :beyond_table(edge, seen) => {
      charge = if edge.is_above {
        "Charged at the table's shortest life. The REAL LOSS MAY BE FASTER."
      } else {
        "Charged as if at the table's edge."
      }

      "{readings_text(seen, "{edge.name} than the table")}. {charge}"
    }
    :gap(gap, charge) =>
      "gap in the log from {wall_time.show(gap.from.start)} to {wall_time.show(gap.to.start)} "
        + "({days_text(gap.minutes())} days). {charge_text(charge)}"
    :overdue(gap, charge) =>
      "NO READING since {wall_time.show(gap.from.start)} ({days_text(gap.minutes())} days). "
        + "{charge_text(charge)} Check this layer."
    :late_start(gap) => "first read on {wall_time.show(gap.to.start)}, but the bin's log starts on {wall_time.show(gap.from.start)}. "
      + "If this grain was in the bin sooner, it has used more than is shown."
    :after_report(seen) => "{readings_text(seen, "later than this report")}. Not counted."
  }
}

table charge_text(charge: GapCharge) -> Str {
  :next_step     => "The overdue time is charged one step warmer and wetter."
  :shortest_life => "The overdue time is charged at the table's shortest life."
}

fn readings_text(seen: Sighting, kind: Str) -> Text {
  (first, last) = (wall_time.show(seen.first), wall_time.show(seen.last))
  dates = if seen.first == seen.last { "on {first}" } else { "from {first} to {last}" }
  "{seen.count.with_noun("reading")} {kind}, {dates}"
}

// Rounds to the nearest tenth, but keeps 100% for a life that's spent.
fn percent_used(life: Life) -> Percent {
  claim (result == 100) == life.is_spent()
  claim (result.units * (whole_life / 1000) - life.used).abs() < whole_life / 1000

  tenth = whole_life / 1000
  if life.is_spent() { 100 } else { Percent.units(min((life.used + tenth / 2) / tenth, 999)) }
}

pub proof fn the_shown_share_never_falls(earlier: Life, later: Life) {
  require earlier.used <= later.used

  claim percent_used(earlier) <= percent_used(later)
}

// Rounds down, so that a forecast never promises time that isn't there.
fn whole_tenths(minutes: Size) -> Days {
  claim result.units * minutes_per_day <= minutes * 10 < (result.units + 1) * minutes_per_day

  Days.units(minutes / (minutes_per_day / 10))
}

fn days_text(minutes: Size) -> Text {
  days = whole_tenths(minutes)
  if days == 0 { "<0.1" } else { "{days}" }
}

fn end_date(outlook: Outlook) -> Text {
  if WallTime.of(outlook.runs_out) is some(moment) {
    "{wall_time.date(moment)}"
  } else {
    "after 9999"
  }
}
