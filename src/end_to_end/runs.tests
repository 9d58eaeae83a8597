// Helpers that run the command on logs which a test writes by hand.
import server/scenarios { CommandResult, run_command }
import ../main { with_files }
import ../samples { header, sample_table_text }

// The machine has the sample table in "table", and these rows below a header in "log".
pub fn with_log(rows: Str, scene: fn()) {
  with_files([("table", sample_table_text), ("log", header + rows)], scene)
}

// The figures of examples/table.csv.
pub const example_table = """
  temperature,14,15,16,17,18
  30,1200,700,450,300,200
  40,760,440,270,180,120
  50,340,200,120,80,55
  60,150,90,55,35,25
  70,85,50,30,20,14
  80,45,28,17,11,8
  """

// Like `with_log`, but with the example table.
pub fn with_example_table(rows: Str, scene: fn()) {
  with_files([("table", example_table), ("log", header + rows)], scene)
}

pub fn report_on(as_of: Str) -> CommandResult { run_command("--table table log --as-of '{as_of}'") }

pub fn warnings_on(as_of: Str) -> List<Text> {
  report_on(as_of).stdout.lines().filter(line => line.starts_with("- ")).map(line => Text(line))
}

pub fn refused(message: Str) -> CommandResult {
  CommandResult { exit_code: 2, stderr: "grainlife: {message}\n" }
}
