// These tests run the real main on a simulated machine. The ones here are about the command line
// and its output, and end_to_end/ has a file for each of the other rules.
import time
import server/scenarios { move_clock, run_command, start_command, write_file }
import ./samples { header }
import ./end_to_end/runs { refused, report_on, with_log }

// Runs a test's commands on a machine that has these files, each with its name and its text.
pub fn with_files(files: [(Text, Text)], scene: fn()) {
  disk = files.map(file => (file.0[..], file.1.bytes))
  scenarios.run(main, autostart: false, files: disk, scene)
}

test "several logs are read as one, and --max-gap sets the gap limit" with scenarios {
  with_log("2026-10-11,top,40,16\n", () => {
    write_file("older", "{header}2026-10-01,top,40,16\n")
    expect run_command("-t table log older --as-of 2026-10-11").stdout.contains(" 5.0% ")
    expect run_command("-t table log older --as-of 2026-10-11 --max-gap 5").stdout
      .contains(" 19.0% ")
  })
}

test "without --as-of, the report is for now, on the local clock" with scenarios {
  with_log("2026-10-01,top,60,16\n", () => {
    instant = time.parse("2026-10-11T06:00:30Z") else panic("that's a time")
    move_clock(instant - Clock.now())
    expect run_command("TZ=CST6 -t table log") == report_on("2026-10-11")
    expect run_command("TZ=Nowhere/Land -t table log").exit_code == 2
  })
}

test "the two ends of the calendar" with scenarios {
  with_log("0000-01-01,old,40,14\n9999-12-31,new,40,14\n", () => {
    result = report_on("9999-12-31 23:59")
    expect result.stdout.contains("after 9999")
    expect result.stdout.contains("First to run out: old (0000-02-23).")
  })
}

test "a layer's name can't send commands to the terminal" with scenarios {
  with_log("2026-10-01,a\u{1b}[2Jb,99,16\n", () => {
    expect report_on("2026-10-02").stdout.contains("a\u{fffd}[2Jb")
    expect not report_on("2026-10-02").stdout.contains("\u{1b}")
  })
}

test "bad input gets a message, and no report" with scenarios {
  with_log("2026-10-01,top,60,16\n", () => {
    write_file("bad", "{header}2026-10-01,top,warm,16\n")
    expect run_command("-t table log bad --as-of 2026-10-01")
      == refused("bad:2: expected a temperature, but found \"warm\"")
    expect run_command("-t absent log --as-of 2026-10-01")
      == refused("absent: no such file or folder")
    expect report_on("2026-09-30") == refused("the logs have no readings up to 2026-09-30")
    expect report_on("soon")
      == refused("--as-of needs a time such as 2026-10-31 or 2026-10-31 14:30")
    for arguments in ["log", "-t table", "-t log log", "-t table log --max-gap 0"] {
      expect run_command("{arguments} --as-of 2026-10-01").exit_code == 2
    }
  })
}

test "a reader that goes away ends the tool with 141" with scenarios {
  with_log("2026-10-01,top,60,16\n", () => {
    process = start_command("-t table log --as-of 2026-10-01")
    process.close_output()
    expect process.wait_for_exit(1m) == 141
  })
}
