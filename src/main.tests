// These tests run the real main on a simulated machine. The ones here are about the command line
// and its output, and end_to_end/ has a file for each of the other rules.
import random
import time
import server/scenarios { CommandResult, move_clock, run_command, start_command, write_file }
import ./farms
import ./model { Entry, Farm }
import ./samples { header }
import ./end_to_end/farm_runs {
  expect_the_models_report, no_report, report_in, run_farm, run_with_logs,
}
import ./end_to_end/runs { example_table, refused, report_on, with_example_table, with_log }

// Runs a test's commands on a machine that has these files, each with its name and its text.
pub fn with_files(files: [(Text, Text)], scene: fn()) {
  disk = files.map(file => (file.0[..], file.1.bytes))
  scenarios.run(main, autostart: false, files: disk, scene)
}

test "several logs are read as one, and --max-gap sets the gap limit" with scenarios {
  with_log("2026-10-11,top,40,16\n", () => {
    write_file("older", "{header}2026-10-01,top,40,16\n")
    expect run_command("-t table log older --as-of 2026-10-11").stdout.contains(" 5.0% ")
    expect run_command("-t table log older --as-of 2026-10-11 --max-gap 5").stdout
      .contains(" 19.0% ")
  })
}

test "without --as-of, the report is for now, on the local clock" with scenarios {
  with_log("2026-10-01,top,60,16\n", () => {
    instant = time.parse("2026-10-11T06:00:30Z") else panic("that's a time")
    move_clock(instant - Clock.now())
    expect run_command("TZ=CST6 -t table log") == report_on("2026-10-11")
    expect run_command("TZ=Nowhere/Land -t table log").exit_code == 2
  })
}

test "the two ends of the calendar" with scenarios {
  with_log("0000-01-01,old,40,14\n9999-12-31,new,40,14\n", () => {
    result = report_on("9999-12-31 23:59")
    expect result.stdout.contains("after 9999")
    expect result.stdout.contains("First to run out: old (0000-02-23).")
  })
}

test "a layer's name can't send commands to the terminal" with scenarios {
  with_log("2026-10-01,a\u{1b}[2Jb,99,16\n", () => {
    expect report_on("2026-10-02").stdout.contains("a\u{fffd}[2Jb")
    expect not report_on("2026-10-02").stdout.contains("\u{1b}")
  })
}

test "bad input gets a message, and no report" with scenarios {
  with_log("2026-10-01,top,60,16\n", () => {
    write_file("bad", "{header}2026-10-01,top,warm,16\n")
    expect run_command("-t table log bad --as-of 2026-10-01")
      == refused("bad:2: expected a temperature, but found \"warm\"")
    expect run_command("-t absent log --as-of 2026-10-01")
      == refused("absent: no such file or folder")
    expect report_on("2026-09-30") == refused("the logs have no readings up to 2026-09-30")
    expect report_on("soon")
      == refused("--as-of needs a time such as 2026-10-31 or 2026-10-31 14:30")
    for arguments in ["log", "-t table", "-t log log", "-t table log --max-gap 0"] {
      expect run_command("{arguments} --as-of 2026-10-01").exit_code == 2
    }
  })
}

test "a reader that goes away ends the tool with 141" with scenarios {
  with_log("2026-10-01,top,60,16\n", () => {
    process = start_command("-t table log --as-of 2026-10-01")
    process.close_output()
    expect process.wait_for_exit(1m) == 141
  })
}

test "a failed probe's -999 is refused, and not taken for cold grain" with scenarios {
  with_example_table(
    "2026-10-01,top,80,17\n2026-10-02,top,-999,17\n2026-10-12,top,-999,17\n",
    () => {
      expect report_on("2026-10-20")
        == refused("log:3: expected a temperature of -80 or more, but found \"-999\"")
    },
  )
}

test "a log with only its header is refused, even beside a good one" with scenarios {
  with_example_table("2026-10-01,top,40,14\n", () => {
    write_file("floor.csv", each(header, header.trim(), "{header}\n,,,\n"))
    expect run_command("--table table log floor.csv --as-of 2026-10-03")
      == refused("floor.csv:1: the log has no rows below its header")
  })
}

test "names that look the same are one layer" with scenarios {
  pasted = each("top\u{a0}1", "top  1", "top 1\u{200e}", "t\u{ad}op 1")
  with_example_table("2026-10-01,top 1,60,17\n2026-10-11,{pasted},70,18\n", () => {
    expect report_on("2026-10-16") == CommandResult {
      exit_code: 1,
      stdout: """
        Safe storage life as of 2026-10-16

        Layer  Life used  Days left  Runs out    Temp  Moisture  Last read
        top 1     100.0%      spent  2026-10-15    70       18%  2026-10-11

        The bin's safe storage life is SPENT. First to run out: top 1 (2026-10-15).

        """,
    }
  })
}

test "--layer takes a name that looks the same, but one with no space is another layer"
    with scenarios {
  rows = """
    2026-10-01,top 1,60,17
    2026-10-11,top\u{a0}1,70,18
    2026-10-14,\u{200e}TOP \u{200b} 1,70,17
    2026-10-01,top1,40,14

    """
  with_example_table(rows, () => {
    expect run_command("-t table log --as-of 2026-10-16 --layer 'top  1'") == CommandResult {
      exit_code: 1,
      stdout: """
        Safe storage life as of 2026-10-16

        Layer  Life used  Days left  Runs out    Temp  Moisture  Last read
        top 1     100.0%      spent  2026-10-15    70       17%  2026-10-14

        The bin's safe storage life is SPENT. First to run out: top 1 (2026-10-15).

        """,
    }
  })
}

test "a layer's name with nothing to see is refused like an empty one" with scenarios {
  name = each("", "\u{200b}", "\u{feff} \u{ad}")
  with_example_table("2026-10-01,top,40,14\n2026-10-01,{name},40,14\n", () => {
    expect report_on("2026-10-02") == refused("log:3: the layer has no name")
  })
}

// A report's figures and words, without the spaces or what lookalikes add to a name.
fn printed_ascii(text: Str) -> Text { text.bytes.filter(byte => byte is '!'..='~').utf8_lossy() }

test "invisible characters and spaces in names change no figure and no exit code" (seed: u64)
    with scenarios {
  drawn = farms.farm(seed)

  // "L1 east" and "L 1 east" are two layers.
  entries = drawn.entries.map(entry => {
    Entry { ..entry, layer: "{entry.layer.replace("10", " 1")} east" }
  })

  whole = Farm { ..drawn, entries }
  plain = if each(false, true) { farms.with_names(whole, seed) } else { whole }
  var rng = random.new(seed)
  pasted = Farm {
    ..plain,
    entries: entries.map(entry => {
      Entry { ..entry, layer: "\"{farms.lookalike(edit rng, entry.layer)}\"" }
    }),
    named: plain.named.map(name => farms.lookalike(edit rng, name)),
  }

  found = report_in(run_farm(pasted, seed))
  expected = plain.expected() else no_report
  expect found.exit_code == expected.exit_code
  expect found.lines.map(printed_ascii) == expected.lines.map(printed_ascii)
}

test "two bins in one log are refused" with scenarios {
  log = """
    bin,time,layer,temperature,moisture
    North,2026-10-01 08:00,top,70,17
    South,2026-10-01 10:00,top,40,14
    North,2026-10-11 08:00,top,70,17
    South,2026-10-11 10:00,top,40,14

    """
  with_files([("table", example_table), ("log", log)], () => {
    expect report_on("2026-10-12")
      == refused(`log:3: the logs name more than one bin: "North" and "South"`)
  })
}

test "another log's bin is refused, though its row is too late and --layer leaves it out"
    with scenarios {
  log = "bin,{header}North,2026-10-01,top,70,17\n"
  with_files([("table", example_table), ("log", log)], () => {
    write_file("more", "time,layer,temperature,moisture,BIN\n2026-10-20,floor,40,14,South\n")
    expect run_command("-t table log more --as-of 2026-10-12 --layer top")
      == refused(`more:2: the logs name more than one bin: "North" and "South"`)
  })
}

test "a log with two bin columns is refused, and a silo column is ignored" with scenarios {
  with_example_table("2026-10-01,top,70,17\n2026-10-02,top,40,14\n", () => {
    unnamed = report_on("2026-10-12")
    write_file("log", "silo,{header}North,2026-10-01,top,70,17\nSouth,2026-10-02,top,40,14\n")
    expect report_on("2026-10-12") == unnamed
    write_file("log", "bin,Bin,{header}North,North,2026-10-01,top,70,17\n")
    expect report_on("2026-10-12") == refused(`log:1: there's more than one "bin" column`)
  })
}

test "one bin may be spelled two ways, or left unnamed" with scenarios {
  log = """
    Bin,time,layer,temperature,moisture,note
    North 2,2026-10-01 00:00,top,60,16,"fan on, hatch open,
    no crust, no smell"
    ,2026-10-06 00:00,top,60,16,
    NORTH\u{a0}2,2026-10-11 00:00,top,60,16,"dry, level, clean, cool, quiet"

    """
  with_files([("table", example_table), ("log", log)], () => {
    write_file("more", "{header}2026-10-01 00:00,floor,50,1\n")
    expect run_command("-t table log more --as-of 2026-10-12") == CommandResult {
      stdout: """
        Safe storage life as of 2026-10-12

        Layer  Life used  Days left  Runs out    Temp  Moisture  Last read
        top        20.0%       44.0  2026-11-25    60       16%  2026-10-11
        floor       3.2%      329.0  2027-09-06    50        1%  2026-10-01

        The bin has 44.0 days left if the latest conditions hold. First to run out: top (2026-11-25).

        Warnings
        - floor: 1 reading drier than the table, on 2026-10-01. Charged as if at the table's edge.

        """,
    }
  })
}

// A log's line, with one more cell at this position.
fn with_cell(line: Str, position: Size, cell: Str) -> Text {
  var cells = line.trim().split(',').map(other => Text(other))
  cells.insert(position, cell)
  "{cells.join(",")}\n"
}

test "logs give their usual report if their rows name one bin or none, and else no report" (
  seed: u64,
) with scenarios {
  farm = farms.farm(seed)
  var rng = random.new(seed), named = Set<Text>()
  bins = ["North 2", "NORTH 2", "", " ", "North2", "South"]
  (log_count, share_of_others) = (rng.between(1, 3), [0.0, 0.05, 0.5][rng.below(3)])
  var logs = List<Text>()
  for entries in farm.entries.chunks(farm.entries.size.ceil_div(log_count)) {
    (heading, position) = (["bin", "Bin", "BIN", "silo"][rng.below(4)], rng.below(5))
    var text = with_cell(header, position, heading)
    for entry in entries {
      choice = rng.below(if rng.chance(share_of_others) { bins.size } else { 4 })
      written = farms.lookalike(edit rng, bins[choice])
      text.add(with_cell(entry.row(), position, "\"{written}\""))
      if heading != "silo" and not bins[choice].is_blank() { named.add(bins[choice].lower_ascii()) }
    }

    logs.push(text)
  }

  result = run_with_logs(farm, logs, seed)
  if named.size <= 1 {
    expect_the_models_report(farm, result)
  } else {
    expect result.exit_code == 2 and result.stdout == ""
    expect result.stderr.contains("more than one bin")
  }
}

test "a moisture of 0.18 is refused, and not taken for dry grain" with scenarios {
  with_example_table("2026-10-01,top,70,0.18\n", () => {
    expect report_on("2026-10-16")
      == refused(`log:2: expected a moisture of 1 or more, but found "0.18" (write 18 for 18%)`)
  })
}

test "ditto marks don't swallow a row that's a cell short, or that follows a lone CR"
    with scenarios {
  hot = each("\n2026-10-11,top,80,18,\"\n", "\r2026-10-11,top,80,18,on,\"\n")
  log = "time,layer,temperature,moisture,fan,note\n2026-10-01,top,40,14,on,\"{hot}"
  with_files([("table", example_table), ("log", log)], () => {
    expect report_on("2026-10-12")
      == refused(`log:2: a quote (") runs on to a later line, and could hide the rows in between`)
  })
}
