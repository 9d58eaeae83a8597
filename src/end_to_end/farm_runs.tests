// Helpers that run the command on a made-up farm, and read its report.
import server/scenarios { CommandResult, run_command }
import ../farms
import ../main { with_files }
import ../model { Expected, Farm }
import ./runs { refused }

// Runs the command once, with this farm's table, log and options. The seed shuffles the table.
pub fn run_farm(farm: Farm, seed: u64) -> CommandResult {
  run_with_logs(farm, [farms.log_text(farm.rows)], seed)
}

// The same, for a test that writes the text of the farm's logs itself.
pub fn run_with_logs(farm: Farm, logs: [Text], seed: u64) -> CommandResult {
  var files: List<(Text, Text)> = [("table", farms.table_text(farm.grid, seed))]
  for i, log in logs { files.push(("log{i}", log)) }

  var outcome: CommandResult? = none
  with_files(files, () => {
    outcome = run_command("-t {files.map(file => file.0).join(" ")} {farm.options()}")
  })

  outcome else panic("the command was run")
}

// The report in the model's form, with its columns one space apart.
pub fn report_in(result: CommandResult) -> Expected {
  Expected {
    exit_code: result.exit_code,
    lines: result.stdout.lines().map(line => line.words().list().join(" ")),
  }
}

pub const no_report = Expected { exit_code: 2, lines: [] }

// A spent layer has -1 days left, so that it compares as worse than any other.
pub data Figures { used: F64, days_left: F64 }

// What the report shows for each layer, by its name and in order.
pub fn figures_in(result: CommandResult) -> Map<Text, Figures> {
  var figures = Map<Text, Figures>()
  for line in result.stdout.lines() {
    [name, share, left, ..] = line.words().list() else continue
    percent = share.strip_suffix("%") else continue
    used = percent.to_float() else panic("that's a percentage")
    days_left = match left {
      "spent" => -1.0
      "<0.1" => 0.0
      else => left.to_float() else panic("that's a number of days")
    }

    expect not figures.has(name)
    figures[name] = Figures { used, days_left }
  }

  figures
}

// Compares all that the command printed for this farm with the model.
pub fn expect_the_models_report(farm: Farm, result: CommandResult) {
  expected = farm.expected() else {
    expect result == refused("the logs have no readings up to {model.moment(farm.now)}")
    return
  }

  expect report_in(result) == expected
  expect result.stderr == ""
}
