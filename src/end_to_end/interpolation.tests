// --interpolate blends the entries around a reading, and never makes a layer look worse.
import server/scenarios { CommandResult, run_command }
import ../farms
import ../main { with_files }
import ../model { LogRow, Farm }
import ../samples { header }
import ./farm_runs { figures_in, no_report, report_in, run_farm }
import ./runs { report_on, with_example_table }
import ./visits { Step }

fn interpolated_on(as_of: Str) -> CommandResult {
  run_command("--table table log --as-of '{as_of}' --interpolate")
}

test "--interpolate blends the entries around a reading, which is otherwise rounded up"
    with scenarios {
  rows = """
    2026-10-01 00:00,top,55,15
    2026-10-01 00:00,middle,50.1,15.1
    2026-10-01 00:00,floor,50,15

    """
  with_example_table(rows, () => {
    expect interpolated_on("2026-10-11") == CommandResult {
      stdout: """
        Safe storage life as of 2026-10-11 (interpolated)

        Layer   Life used  Days left  Runs out    Temp  Moisture  Safe days  Last read
        top          8.1%      114.1  2027-02-02    55       15%      124.1  2026-10-01
        middle       5.4%      175.2  2027-04-04  50.1     15.1%      185.2  2026-10-01
        floor        5.0%      190.0  2027-04-19    50       15%      200.0  2026-10-01

        The bin has 114.1 days left if the latest conditions hold. First to run out: top (2027-02-02).

        """,
    }

    expect report_on("2026-10-11") == CommandResult {
      stdout: """
        Safe storage life as of 2026-10-11

        Layer   Life used  Days left  Runs out    Temp  Moisture  Last read
        top         11.1%       80.0  2026-12-30    55       15%  2026-10-01
        middle      18.2%       45.0  2026-11-25  50.1     15.1%  2026-10-01
        floor        5.0%      190.0  2027-04-19    50       15%  2026-10-01

        The bin has 45.0 days left if the latest conditions hold. First to run out: middle (2026-11-25).

        """,
    }
  })
}

test "--interpolate blends toward the shortest life above the table, and takes its edge below"
    with scenarios {
  rows = """
    2026-10-01 00:00,wet,35,18.1
    2026-10-01 00:00,warm,85,14
    2026-10-01 00:00,hot,90,14
    2026-10-01 00:00,both,85,18.5
    2026-10-01 00:00,cold,20,14.5

    """
  with_example_table(rows, () => {
    expect interpolated_on("2026-10-05") == CommandResult {
      stdout: """
        Safe storage life as of 2026-10-05 (interpolated)

        Layer  Life used  Days left  Runs out    Temp  Moisture  Safe days  Last read
        wet         7.4%       50.0  2026-11-24    35     18.1%       54.0  2026-10-01
        warm       29.4%        9.5  2026-10-14    85       14%       13.5  2026-10-01
        hot        50.0%        4.0  2026-10-09    90       14%        8.0  2026-10-01
        both       50.0%        4.0  2026-10-09    85     18.5%        8.0  2026-10-01
        cold        0.5%      880.2  2029-03-03    20     14.5%      884.2  2026-10-01

        The bin has 4.0 days left if the latest conditions hold. First to run out: hot (2026-10-09).

        Warnings
        - wet: 1 reading wetter than the table, on 2026-10-01. Charged toward the table's shortest life. The REAL LOSS MAY BE FASTER.
        - warm: 1 reading warmer than the table, on 2026-10-01. Charged toward the table's shortest life. The REAL LOSS MAY BE FASTER.
        - hot: 1 reading warmer than the table, on 2026-10-01. Charged toward the table's shortest life. The REAL LOSS MAY BE FASTER.
        - both: 1 reading warmer than the table, on 2026-10-01. Charged toward the table's shortest life. The REAL LOSS MAY BE FASTER.
        - both: 1 reading wetter than the table, on 2026-10-01. Charged toward the table's shortest life. The REAL LOSS MAY BE FASTER.
        - cold: 1 reading cooler than the table, on 2026-10-01. Charged as if at the table's edge.

        """,
    }
  })
}

test "--interpolate moves each entry of a blend a step on for a gap" with scenarios {
  rows = """
    2026-10-01 00:00,top,45,15.5
    2026-10-01 00:00,middle,30,17.5
    2026-10-01 00:00,floor,40,18
    2026-10-01 00:00,core,25,14.5
    2026-10-19 00:00,core,25,14.5

    """
  with_example_table(rows, () => {
    expect interpolated_on("2026-10-19") == CommandResult {
      stdout: """
        Safe storage life as of 2026-10-19 (interpolated)

        Layer   Life used  Days left  Runs out    Temp  Moisture  Safe days  Last read
        top         13.5%      179.1  2027-04-16    45     15.5%      207.1  2026-10-01
        middle      32.5%      162.0  2027-03-30    30     17.5%      240.0  2026-10-01
        floor       61.7%       46.0  2026-12-04    40       18%      120.0  2026-10-01
        core         2.8%      859.6  2029-02-24    25     14.5%      884.2  2026-10-19

        The bin has 46.0 days left if the latest conditions hold. First to run out: floor (2026-12-04).

        Warnings
        - core: 2 readings cooler than the table, from 2026-10-01 to 2026-10-19. Charged as if at the table's edge.
        - top: NO READING since 2026-10-01 (18.0 days). The overdue time is charged one step warmer and wetter. Check this layer.
        - middle: NO READING since 2026-10-01 (18.0 days). The overdue time is charged one step warmer and wetter. Check this layer.
        - floor: NO READING since 2026-10-01 (18.0 days). The overdue time is charged at the table's shortest life. Check this layer.
        - core: gap in the log from 2026-10-01 to 2026-10-19 (18.0 days). The overdue time is charged one step warmer and wetter.

        """,
    }
  })
}

test "--interpolate shows safe days for a spent layer too" with scenarios {
  rows = """
    2026-10-01 00:00,top,75,16.5
    2026-10-11 00:00,top,75,16.5
    2026-10-21 00:00,top,35,14.5
    2026-10-01 00:00,floor,45,14
    2026-10-11 00:00,floor,40,14.5
    2026-10-21 00:00,floor,35,14

    """
  with_example_table(rows, () => {
    expect interpolated_on("2026-10-25") == CommandResult {
      exit_code: 1,
      stdout: """
        Safe storage life as of 2026-10-25 (interpolated)

        Layer  Life used  Days left  Runs out    Temp  Moisture  Safe days  Last read
        top       100.0%      spent  2026-10-18    35     14.5%      683.7  2026-10-21
        floor       5.1%      883.0  2029-03-26    35       14%      930.6  2026-10-21

        The bin's safe storage life is SPENT. First to run out: top (2026-10-18).

        """,
    }
  })
}

test "--interpolate reads the same figures for probes and for a date alone" with scenarios {
  rows = """
    2026-10-01,top,62,16
    2026-10-08,top,55,15.5
    2026-10-01 08:00,floor,45,14
    2026-10-08 08:00,floor,55,14
    2026-10-08 08:20,floor,42,15.5

    """
  with_example_table(rows, () => {
    expect interpolated_on("2026-10-08 12:00") == CommandResult {
      stdout: """
        Safe storage life as of 2026-10-08 12:00 (interpolated)

        Layer  Life used  Days left  Runs out    Temp  Moisture  Safe days  Last read
        top        15.9%       78.4  2026-12-25    55     15.5%       93.8  2026-10-08
        floor       3.5%       90.5  2027-01-07    55     15.5%       93.8  2026-10-08 08:20

        The bin has 78.4 days left if the latest conditions hold. First to run out: top (2026-12-25).

        """,
    }
  })
}

test "--interpolate follows headings that are unevenly spaced" with scenarios {
  rows = """
    2026-10-01 00:00,top,0,15
    2026-10-01 00:00,middle,17.5,14
    2026-10-01 00:00,floor,5,18

    """
  days = "temperature,14,15.5,18\n-5,1000,600,250\n10,400,200,60\n15,200,100,30\n"
  with_files([("table", days), ("log", header + rows)], () => {
    expect run_command("-t table log --as-of 2026-10-08 --max-gap 5 --interpolate")
      == CommandResult {
        stdout: """
          Safe storage life as of 2026-10-08 (interpolated)

          Layer   Life used  Days left  Runs out    Temp  Moisture  Safe days  Last read
          top          4.6%      405.7  2027-11-17     0       15%      425.1  2026-10-01
          middle      16.3%       43.6  2026-11-20  17.5       14%       52.1  2026-10-01
          floor       12.9%       70.0  2026-12-17     5       18%       80.3  2026-10-01

          The bin has 43.6 days left if the latest conditions hold. First to run out: middle (2026-11-20).

          Warnings
          - middle: 1 reading warmer than the table, on 2026-10-01. Charged toward the table's shortest life. The REAL LOSS MAY BE FASTER.
          - top: NO READING since 2026-10-01 (7.0 days). The overdue time is charged one step warmer and wetter. Check this layer.
          - middle: NO READING since 2026-10-01 (7.0 days). The overdue time is charged at the table's shortest life. Check this layer.
          - floor: NO READING since 2026-10-01 (7.0 days). The overdue time is charged at the table's shortest life. Check this layer.

          """,
      }
  })
}

test "--interpolate imagines no more columns for a table that has only one" with scenarios {
  rows = """
    2026-10-01 00:00,top,50,15
    2026-10-01 00:00,middle,50,15.1
    2026-10-01 00:00,floor,50,13

    """
  days = "temperature,15\n40,400\n60,100\n"
  with_files([("table", days), ("log", header + rows)], () => {
    expect interpolated_on("2026-10-11") == CommandResult {
      stdout: """
        Safe storage life as of 2026-10-11 (interpolated)

        Layer   Life used  Days left  Runs out    Temp  Moisture  Safe days  Last read
        top          6.3%      150.0  2027-03-10    50       15%      160.0  2026-10-01
        middle      10.0%       90.0  2027-01-09    50     15.1%      100.0  2026-10-01
        floor        6.3%      150.0  2027-03-10    50       13%      160.0  2026-10-01

        The bin has 90.0 days left if the latest conditions hold. First to run out: middle (2027-01-09).

        Warnings
        - middle: 1 reading wetter than the table, on 2026-10-01. Charged toward the table's shortest life. The REAL LOSS MAY BE FASTER.
        - floor: 1 reading drier than the table, on 2026-10-01. Charged as if at the table's edge.

        """,
    }
  })
}

// An exact blend can end a hair past a minute, which rounding against the grain may take away. Only
// then do the model's two reports differ.
test "any farm's interpolated report matches the model" (seed: u64) with scenarios {
  farm = Farm { ..farms.farm(seed), is_interpolated: true }
  found = report_in(run_farm(farm, seed))
  (some(exact), some(rounded)) = (farm.expected(), farm.expected_at_worst()) else {
    expect found == no_report
    return
  }

  if exact == rounded { expect found == exact }
  expect found.exit_code == exact.exit_code or found.exit_code == rounded.exit_code
  expect found.lines.size == exact.lines.size
  for i, line in found.lines { expect line == exact.lines[i] or line == rounded.lines[i] }
}

fn expect_no_worse(better: CommandResult, worse: CommandResult) {
  (good, bad) = (figures_in(better), figures_in(worse))
  expect good.keys() == bad.keys()
  for name, one in good {
    expect one.used <= bad[name].used and one.days_left >= bad[name].days_left
  }
}

test "--interpolate never shows more used or fewer days left" (seed: u64) with scenarios {
  farm = farms.farm(seed)
  expect_no_worse(run_farm(Farm { ..farm, is_interpolated: true }, seed), run_farm(farm, seed))
}

test "with --interpolate, a warmer or wetter log never gets more days" (
  seed: u64,
  warmer: Step,
  wetter: Step,
) with scenarios {
  mild = Farm { ..farms.farm(seed), is_interpolated: true }
  rows = mild.rows.map(row => {
    LogRow { ..row, temperature: row.temperature + warmer, moisture: row.moisture + wetter }
  })

  expect_no_worse(run_farm(mild, seed), run_farm(Farm { ..mild, rows }, seed))
}
