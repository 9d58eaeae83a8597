// Every stretch uses its share of a layer's life, and the whole report is as the model has it.
import server/scenarios { CommandResult, run_command }
import ../farms
import ../model { Farm, Grid }
import ./farm_runs { expect_the_models_report, run_with_logs }
import ./runs { refused, report_on, with_example_table, with_log }
import ./visits { DayNumber, Visit, midnight, rows_of }

test "ten days in conditions that allow forty use a quarter" with scenarios {
  with_log("2026-10-01,floor,40,16\n2026-10-01,top,60,16\n2026-10-11,top,60,16\n", () => {
    expect report_on("2026-10-11") == CommandResult {
      stdout: """
        Safe storage life as of 2026-10-11

        Layer  Life used  Days left  Runs out    Temp  Moisture  Last read
        floor       5.0%      190.0  2027-04-19    40       16%  2026-10-01
        top        25.0%       30.0  2026-11-10    60       16%  2026-10-11

        The bin has 30.0 days left if the latest conditions hold. First to run out: top (2026-11-10).

        """,
    }
  })
}

test "a layer with a minute left isn't shown as spent" with scenarios {
  rows = """
    2026-10-01 00:00,top,70,18

    """
  with_example_table(rows, () => {
    expect report_on("2026-10-14 23:59") == CommandResult {
      stdout: """
        Safe storage life as of 2026-10-14 23:59

        Layer  Life used  Days left  Runs out    Temp  Moisture  Last read
        top        99.9%       <0.1  2026-10-15    70       18%  2026-10-01

        The bin has <0.1 days left if the latest conditions hold. First to run out: top (2026-10-15).

        """,
    }
  })
}

test "a spent bin names the layer that ran out first, wherever it's listed" with scenarios {
  rows = """
    2026-10-05 00:00,top,80,18
    2026-10-02 00:00,core,80,18
    2026-10-02 00:00,floor,40,14

    """
  with_example_table(rows, () => {
    expect report_on("2026-10-14") == CommandResult {
      exit_code: 1,
      stdout: """
        Safe storage life as of 2026-10-14

        Layer  Life used  Days left  Runs out    Temp  Moisture  Last read
        top       100.0%      spent  2026-10-13    80       18%  2026-10-05
        core      100.0%      spent  2026-10-10    80       18%  2026-10-02
        floor       1.6%      748.0  2028-10-31    40       14%  2026-10-02

        The bin's safe storage life is SPENT. First to run out: core (2026-10-10).

        """,
    }
  })
}

test "any farm's report matches the model, however its logs are split" (seed: u64, split: u8)
    with scenarios {
  farm = farms.farm(seed)
  at = Int(split) % (farm.rows.size + 1)
  parts = [farm.rows[..at], farm.rows[at..]].filter(rows => not rows.is_empty())
  expect_the_models_report(farm, run_with_logs(farm, parts.map(farms.log_text), seed))
}

// A generator that only made spent bins, say, would leave the test above with little to find.
test "the made-up farms reach every kind of verdict and warning" {
  is_interpolated = each(false, true)
  reports = List
    .filled_by(60, i => Farm { ..farms.farm(u64(i)), is_interpolated })
    .filter_map(farm => farm.expected())
  kinds = [
    "SPENT",
    "days left if",
    "warmer than",
    "wetter than",
    "cooler than",
    "drier than",
    "later than",
    "first read on",
    "gap in the log",
    "NO READING",
    "is charged one step",
    "is charged at the table's shortest",
  ]
  for kind in kinds {
    expect reports.count(one => one.lines.any(line => line.contains(kind))) >= 10
  }
}

type ShortGap = Int where 1 <= it <= 14

test "a crowded month's report matches the model" (
  visits: List<Visit>,
  today: DayNumber,
  gap_days: ShortGap,
) with scenarios {
  grid = Grid {
    temperatures: [400, 600, 800],
    moistures: [140, 160, 180],
    days: [[3000, 2000, 900], [1200, 400, 250], [300, 150, 100]],
  }

  farm = Farm { grid, rows: visits.map(visit => visit.row()), now: midnight(today), gap_days }
  with_log(rows_of(visits), () => {
    if visits.is_empty() {
      expect report_on("2026-10-01") == refused("log:1: the log has no rows below its header")
    } else {
      expect_the_models_report(farm, run_command("-t table log {farm.options()}"))
    }
  })
}
