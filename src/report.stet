// Puts a bin's outlook into words.
import printf
import unicode
import ./bin { Outlook, Outlooks }
import ./cells { plain }
import ./life { Life, minutes_per_day, whole_life }
import ./storage_table { Days }
import ./wall_time { WallTime }

type Percent = Decimal(1)

pub fn text(outlooks: Outlooks, now: WallTime) -> Text {
  "Safe storage life as of {wall_time.show(now)}\n\n{layer_table(outlooks)}\n{verdict(outlooks)}\n"
}

fn layer_table(outlooks: Outlooks) -> Text {
  var rows: List<List<Text>> = [
    ["Layer", "Life used", "Days left", "Runs out", "Temp", "Moisture", "Last read"],
  ]
  for outlook in outlooks {
    latest = outlook.layer.latest()
    rows.push([
      outlook.layer.name,
      "{percent_used(outlook.life)}%",
      if outlook.life.is_spent() { "spent" } else { days_text(outlook.minutes_left) },
      end_date(outlook),
      plain(latest.conditions.temperature),
      "{plain(latest.conditions.moisture)}%",
      wall_time.show(latest.time),
    ])
  }

  unicode.format_table(rows, [:left, :right, :right, :left, :right, :right, :left])
}

fn verdict(outlooks: Outlooks) -> Text {
  worst = bin.worst(outlooks)
  name = printf.replace_control_chars(worst.layer.name)
  if worst.life.is_spent() {
    "The bin's safe storage life is SPENT. First to run out: {name} ({end_date(worst)})."
  } else {
    "The bin has {days_text(worst.minutes_left)} days left if the latest conditions hold. "
      + "First to run out: {name} ({end_date(worst)})."
  }
}

// Rounds to the nearest tenth, but keeps 100% for a life that's spent.
fn percent_used(life: Life) -> Percent {
  claim (result == 100) == life.is_spent()
  claim (result.units * (whole_life / 1000) - life.used).abs() < whole_life / 1000

  tenth = whole_life / 1000
  if life.is_spent() { 100 } else { Percent.units(min((life.used + tenth / 2) / tenth, 999)) }
}

pub proof fn the_shown_share_never_falls(earlier: Life, later: Life) {
  require earlier.used <= later.used

  claim percent_used(earlier) <= percent_used(later)
}

// Rounds down, so that a forecast never promises time that isn't there.
fn whole_tenths(minutes: Size) -> Days {
  claim result.units * minutes_per_day <= minutes * 10 < (result.units + 1) * minutes_per_day

  Days.units(minutes / (minutes_per_day / 10))
}

fn days_text(minutes: Size) -> Text {
  days = whole_tenths(minutes)
  if days == 0 { "<0.1" } else { "{days}" }
}

fn end_date(outlook: Outlook) -> Text {
  if WallTime.of(outlook.runs_out) is some(moment) {
    "{wall_time.date(moment)}"
  } else {
    "after 9999"
  }
}
