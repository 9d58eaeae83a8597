// grainlife --table TABLE LOG...
//
// Reads a storage table and one bin's logs, and reports on the life of each layer.
import cli
import io
import system
import zone
import ./assessment { assess }
import ./cells { BadInput, read_rows }
import ./excerpt { cut_down }
import ./life { minutes_per_day }
import ./logbook { Logbook }
import ./names { name_key }
import ./policy { Policy }
import ./report
import ./table_file
import ./wall_time { WallTime }

// Shows how much safe storage life each layer of a grain bin has used, and the days it has left.
data Options {
  logs: Logs,  // CSV with the columns time, layer, temperature and moisture
  // CSV of safe days, with temperatures down the side and moistures across the top
  storage: cli.File,
  as_of: Text?,           // report on this time instead of now, as 2026-10-31 or "2026-10-31 14:30"
  max_gap: GapDays = 14,  // how many days a reading is good for, before the log has a gap
  interpolate: Bool,      // blend the table's entries around a reading, instead of rounding it up
  layers: List<Text>,     // show only this layer, though the bin is still judged by all of them
}

type Logs = List<cli.File> where it.size > 0
type GapDays = u32 where it >= 1

Options is cli.Cli {
  logs as "LOG",
  storage as "-t --table TABLE",
  as_of as "--as-of TIME",
  max_gap as "--max-gap DAYS",
  layers as "--layer NAME"
}

table Exit     | code: u8 {
  life_remains | 0
  spent        | 1
  bad_input    | 2
  output_lost  | 3
}

data Failure { exit: Exit, message: Text }

fn refusal(take message: Text) -> Failure { Failure { exit: :bad_input, message } }

// Passes a file's text to `parse`, and names the file in any failure.
fn read_file<T: Owned>(file: cli.File, parse: fn(Str) -> T fails BadInput) -> T {
  text = io.read_text(file.path()) catch e { fail refusal("{e.unquoted()}") }
  parse(text) catch e { fail refusal("{file.text()}:{e.line}: {e.message}") }
}

// The default is now, and not the latest reading, because grain keeps aging when a log stops.
fn report_time(as_of: Text?) -> WallTime {
  if as_of is some(text) {
    stamp = wall_time.parse(text) else fail refusal("--as-of needs {wall_time.expected_form}")
    return stamp.start
  }

  place = zone.local(system.time_zone()) catch e { fail refusal("{e}") }
  wall_time.on_clock(place, Clock.now())
}

fn any_of(names: [Text]) -> Text { names.map(name => "\"{name}\"").join(" or ") }

fn no_readings(names: [Text], now: WallTime) -> Failure {
  whose = if names.is_empty() { "" } else { " for {any_of(names)}" }
  refusal("the logs have no readings{whose} up to {wall_time.show(now)}")
}

fn run(options: Options) -> Exit {
  claim before assess(policy, _, _) { policy.gap_limit == options.max_gap * 24 * 60 }
  claim before assess(policy, _, _) { policy.is_interpolated == options.interpolate }
  claim before assess(_, _, moment) {
    any report_time(as_of) returned chosen { as_of == options.as_of and chosen == moment }
  }

  claim before assess(_, _, _) { Logbook.add_file.calls.size == options.logs.size }

  // Rows that name different bins never give a report.
  claim before assess(_, logged, _) {
    every Logbook.add_file(_, text) returned _ {
      read_rows(text) returns file and logged.is_for_bins_in(file.0, file.1)
    }
  }

  // A name that's in none of the logs never gives a report.
  claim before Stdout.write(_) { assess returned _ }
  claim before assess(_, logged, _) {
    every name in options.layers {
      any _, history in logged.by_layer { name_key(history.name) == name_key(name) }
    }
  }

  // It prints the report for the named layers and nothing else, and exits by the whole bin's worst.
  claim if succeeds {
    any assess(_, _, _) returned outcome {
      outcome is some(found)
        and cut_down(found, options.layers) is some(shown)
        and io.printed() == report.text(shown).bytes
        and (shown.hidden_with_warnings.is_empty() or Log.line called)
        and result
          == if found.outlooks.any(one => one.life.is_spent()) { :spent } else { :life_remains }
    }
  }

  now = report_time(options.as_of)
  policy = Policy {
    storage: read_file(options.storage, text => table_file.parse(text)),
    gap_limit: Int(options.max_gap) * minutes_per_day,
    is_interpolated: options.interpolate,
  }

  var book = Logbook.new()
  for file in options.logs { read_file(file, text => book.add_file(text)) }

  unknown = options.layers.filter(name => not book.has_layer(name))
  if not unknown.is_empty() {
    fail refusal("the logs have no layer named {any_of(unknown)}")
  }

  found = assess(policy, book, now) else fail no_readings(options.layers, now)
  shown = cut_down(found, options.layers) else fail no_readings(options.layers, now)
  io.with_stdout(add => add(report.text(shown))) catch e {
    fail Failure { exit: :output_lost, message: "the report is incomplete: {e}" }
  }

  if report.hidden_warnings_note(shown) is some(note) {
    Log.line("grainlife: {system.unquoted_line(note)}")
  }

  if found.worst().life.is_spent() { :spent } else { :life_remains }
}

fn main() -> u8 {
  options = cli.read<Options>("grainlife") catch e { return cli.report(e) }
  exit = run(options) catch failure {
    return io.report(failure.exit.code, "grainlife: {system.unquoted_line(failure.message)}")
  }

  exit.code
}
