// --layer chooses what's shown. The bin is still judged whole, and no warning goes unmentioned.
import server/scenarios { CommandResult, run_command, write_file }
import ../farms
import ../model { Expected, Farm }
import ../samples { header }
import ./farm_runs { no_report, report_in, run_farm }
import ./runs { refused, with_example_table, with_log }

test "--layer shows just that layer, in columns that fit it" with scenarios {
  rows = """
    2026-10-01 00:00,top,60,16
    2026-10-01 00:00,middle north,50,15
    2026-10-01 00:00,Floor,40,14

    """
  with_example_table(rows, () => {
    result = run_command("-t table log --as-of 2026-10-12 --layer top")
    expect result == CommandResult {
      stdout: """
        Safe storage life as of 2026-10-12

        Layer  Life used  Days left  Runs out    Temp  Moisture  Last read
        top        20.0%       44.0  2026-11-25    60       16%  2026-10-01

        The bin has 44.0 days left if the latest conditions hold. First to run out: top (2026-11-25).

        """,
    }
  })
}

test "--layer keeps the report's order and spelling, and takes whole names in any case"
    with scenarios {
  rows = """
    2026-10-01 00:00,top,60,16
    2026-10-01 00:00,middle north,50,15
    2026-10-01 00:00,Floor,40,14
    2026-10-01 00:00,top 2,50,14

    """
  with_example_table(rows, () => {
    result = run_command("-t table log --as-of 2026-10-12 --layer floor --layer TOP --layer top")
    expect result == CommandResult {
      stdout: """
        Safe storage life as of 2026-10-12

        Layer  Life used  Days left  Runs out    Temp  Moisture  Last read
        top        20.0%       44.0  2026-11-25    60       16%  2026-10-01
        Floor       1.4%      749.0  2028-10-30    40       14%  2026-10-01

        The bin has 44.0 days left if the latest conditions hold. First to run out: top (2026-11-25).

        """,
    }
  })
}

test "--layer takes a name with a comma, beside several logs and --interpolate" with scenarios {
  rows = """
    2026-10-01 00:00,floor,40,14
    2026-10-01 00:00,core,50,14

    """
  with_example_table(rows, () => {
    write_file("east", "{header}2026-10-01 00:00,\"core, east\",55,15\n")
    result = run_command("-t table log east --as-of 2026-10-11 --interpolate --layer 'core, east'")
    expect result == CommandResult {
      stdout: """
        Safe storage life as of 2026-10-11 (interpolated)

        Layer       Life used  Days left  Runs out    Temp  Moisture  Safe days  Last read
        core, east       8.1%      114.1  2027-02-02    55       15%      124.1  2026-10-01

        The bin has 114.1 days left if the latest conditions hold. First to run out: core, east (2027-02-02).

        """,
    }
  })
}

test "--layer only takes out the other layers' lines, with --interpolate or without" (seed: u64)
    with scenarios {
  whole = Farm { ..farms.farm(seed), is_interpolated: each(false, true) }
  farm = farms.with_names(whole, seed)
  others = whole.rows
    .map(row => row.layer)
    .filter(layer => not farm.named.any(name => name.equals_no_case_ascii(layer)))
  full = report_in(run_farm(whole, seed))
  var lines = full.lines.filter(line => {
    not others.any(name => line.starts_with("{name} ") or line.starts_with("- {name}: "))
  })

  // As in any report, there's no heading if there are no warnings.
  if lines is [.., "", "Warnings"] { lines.truncate(lines.size - 2) }

  if whole.rows.any(row => row.minute <= whole.now and not others.has(row.layer)) {
    expect report_in(run_farm(farm, seed)) == Expected { ..full, lines }
  } else {
    expect report_in(run_farm(farm, seed)) == no_report
  }
}

test "any farm's report for some layers matches the model" (seed: u64) with scenarios {
  farm = farms.with_names(farms.farm(seed), seed)
  expected = farm.expected() else no_report
  result = run_farm(farm, seed)
  expect report_in(result) == expected

  note = result.stderr
  names = farm.hidden_with_warnings().map(name => "\"{name}\"").join(", ")
  if expected.exit_code == 2 {
    expect note.contains("no readings")
  } else if names.is_empty() {
    expect note == ""
  } else {
    expect note.contains(" for {names}. ")
  }
}

const three_layers = """
  2026-10-01 00:00,top,60,16
  2026-10-01 00:00,middle north,50,15
  2026-10-01 00:00,Floor,40,14

  """

test "a --layer that's in no log is refused, even beside a good one" with scenarios {
  command = "-t table log --as-of 2026-10-12"
  with_example_table(three_layers, () => {
    name = each("Flor", "middle", "top,Floor", "")
    expect run_command("{command} --layer top --layer '{name}'")
      == refused("the logs have no layer named \"{name}\"")
    expect run_command("{command} --layer Tpo --layer floor --layer Flor")
      == refused(`the logs have no layer named "Tpo" or "Flor"`)
  })
}

test "a bad row stops the run, though --layer leaves its layer out" with scenarios {
  with_example_table("{three_layers}2026-10-05 00:00,Floor,-999,14\n", () => {
    expect run_command("-t table log --as-of 2026-10-12 --layer top")
      == refused("log:5: expected a temperature of -80 or more, but found \"-999\"")
  })
}

test "a spent layer spends the bin, though --layer leaves it out" with scenarios {
  with_log("2026-10-01,floor,40,14\n2026-10-01,top,80,18\n", () => {
    expect run_command("-t table log --as-of 2026-10-13 --layer floor") == CommandResult {
      exit_code: 1,
      stdout: """
        Safe storage life as of 2026-10-13

        Layer  Life used  Days left  Runs out    Temp  Moisture  Last read
        floor       4.0%      288.0  2027-07-28    40       14%  2026-10-01

        The bin's safe storage life is SPENT. First to run out: top (2026-10-11).

        """,
    }
  })
}

test "--layer keeps a late start's warning, though the bin's first layer isn't shown"
    with scenarios {
  rows = """
    2026-10-01 00:00,floor,40,14
    2026-10-06 00:00,floor,40,14
    2026-10-11 00:00,floor,40,14
    2026-10-16 00:00,floor,40,14
    2026-10-21 00:00,floor,40,14
    2026-10-11 00:00,top,60,13

    """
  with_example_table(rows, () => {
    result = run_command("-t table log --as-of 2026-10-21 --max-gap 5 --layer top")
    expect result == CommandResult {
      stdout: """
        Safe storage life as of 2026-10-21

        Layer  Life used  Days left  Runs out    Temp  Moisture  Last read
        top        13.3%      130.0  2027-02-28    60       13%  2026-10-11

        The bin has 130.0 days left if the latest conditions hold. First to run out: top (2027-02-28).

        Warnings
        - top: 1 reading drier than the table, on 2026-10-11. Charged as if at the table's edge.
        - top: first read on 2026-10-11, but the bin's log starts on 2026-10-01. If this grain was in the bin sooner, it has used more than is shown.
        - top: NO READING since 2026-10-11 (10.0 days). The overdue time is charged one step warmer and wetter. Check this layer.

        """,
    }
  })
}

test "--layer warns of a layer that's first read after the report" with scenarios {
  rows = """
    2026-10-01 00:00,floor,50,15
    2026-10-20 00:00,middle,50,15
    2026-10-21 00:00,top,50,15

    """
  with_example_table(rows, () => {
    result = run_command("-t table log --as-of 2026-10-11 --layer top --layer floor")
    expect result == CommandResult {
      stdout: """
        Safe storage life as of 2026-10-11

        Layer  Life used  Days left  Runs out    Temp  Moisture  Last read
        floor       5.0%      190.0  2027-04-19    50       15%  2026-10-01

        The bin has 190.0 days left if the latest conditions hold. First to run out: floor (2027-04-19).

        Warnings
        - top: 1 reading later than this report, on 2026-10-21. Not counted.

        """,
      stderr: "grainlife: not shown: gaps in the log, or readings beyond the table or later than "
        + "this report, for \"middle\". Run without --layer to see them.\n",
    }

    expect run_command("-t table log --as-of 2026-10-11 --layer top")
      == refused(`the logs have no readings for "top" up to 2026-10-11`)
    expect run_command("-t table log --as-of 2026-09-30 --layer top --layer floor")
      == refused(`the logs have no readings for "top" or "floor" up to 2026-09-30`)
  })
}

test "warnings are pointed out, though --layer leaves their layers out, even one with no row"
    with scenarios {
  rows = """
    2026-10-01,top,40,14
    2026-10-10,top,40,14
    2026-10-10,fine,40,14
    2026-10-01,stopped,40,14
    2026-10-15,hot,90,19
    2026-10-17,late,40,14
    2026-10-30,future,40,14

    """
  with_log(rows, () => {
    result = run_command("-t table log --as-of 2026-10-18 --layer top")
    expect result.exit_code == 0 and not result.stdout.contains("Warnings")
    expect result.stderr
      == "grainlife: not shown: gaps in the log, or readings beyond the table or later than this "
        + "report, for \"hot\", \"future\", \"stopped\", \"late\". "
        + "Run without --layer to see them.\n"
  })
}

test "left-out layers are named in the order of their first warnings" with scenarios {
  rows = """
    2026-10-01 00:00,top,40,14
    2026-10-10 00:00,top,40,14
    2026-10-01 00:00,stopped,40,14
    2026-10-17 00:00,late,40,14
    2026-10-15 00:00,hot,90,14

    """
  with_example_table(rows, () => {
    expect run_command("-t table log --as-of 2026-10-18 --layer top") == CommandResult {
      stdout: """
        Safe storage life as of 2026-10-18

        Layer  Life used  Days left  Runs out    Temp  Moisture  Last read
        top         2.2%      743.0  2028-10-30    40       14%  2026-10-10

        The bin has 5.0 days left if the latest conditions hold. First to run out: hot (2026-10-23).

        """,
      stderr: "grainlife: not shown: gaps in the log, or readings beyond the table or later than "
        + "this report, for \"hot\", \"stopped\", \"late\". Run without --layer to see them.\n",
    }
  })
}

test "a reading that wasn't counted is pointed out, though --layer leaves its layer out"
    with scenarios {
  rows = "2026-10-01,top,40,14\n2026-10-01,core,50,14\n2027-10-11,core,80,18\n"
  with_example_table(rows, () => {
    expect run_command("-t table log --as-of 2026-10-12 --layer top") == CommandResult {
      stdout: """
        Safe storage life as of 2026-10-12

        Layer  Life used  Days left  Runs out    Temp  Moisture  Last read
        top         1.4%      749.0  2028-10-30    40       14%  2026-10-01

        The bin has 329.0 days left if the latest conditions hold. First to run out: core (2027-09-06).

        """,
      stderr: "grainlife: not shown: gaps in the log, or readings beyond the table or later than "
        + "this report, for \"core\". Run without --layer to see them.\n",
    }
  })
}

test "with --layer, every warning is shown or has its layer named on standard error" (seed: u64)
    with scenarios {
  whole = Farm { ..farms.farm(seed), is_interpolated: each(false, true) }
  warnings = report_in(run_farm(whole, seed)).lines.filter(line => line.starts_with("- "))
  cut = run_farm(farms.with_names(whole, seed), seed)
  if cut.stderr.contains("the logs have no readings") { return }
  for warning in warnings {
    layer = warning.trim_prefix("- ").cut(':').0
    expect cut.stdout.contains(warning) or cut.stderr.contains("\"{layer}\"")
  }
}

test "the name of a layer that's left out can't send commands to the terminal" with scenarios {
  with_log("2026-10-01,top,40,14\n2026-10-01,a\u{1b}[2Jb,99,16\n", () => {
    note = run_command("-t table log --as-of 2026-10-02 --layer top").stderr
    expect note.contains("[2Jb") and not note.contains("\u{1b}")
  })
}
