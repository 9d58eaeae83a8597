// Life that's been used stays used, unless a log is corrected.
import server/scenarios { CommandResult, run_command, write_file }
import ../farms
import ../model { Farm }
import ../samples { header }
import ./farm_runs { figures_in, run_farm }
import ./runs { report_on, with_example_table, with_log }
import ./visits { DayNumber, Visit, midnight, rows_of }

test "one spent layer spends the bin, however cool it is now" with scenarios {
  with_log("2026-10-01,floor,40,14\n2026-10-01,top,80,18\n2026-10-12 08:30,top,40,14\n", () => {
    expect report_on("2026-10-13") == CommandResult {
      exit_code: 1,
      stdout: """
        Safe storage life as of 2026-10-13

        Layer  Life used  Days left  Runs out    Temp  Moisture  Last read
        floor       4.0%      288.0  2027-07-28    40       14%  2026-10-01
        top       100.0%      spent  2026-10-11    40       14%  2026-10-12 08:30

        The bin's safe storage life is SPENT. First to run out: top (2026-10-11).

        """,
    }
  })
}

test "a reading with just today's date doesn't bring a spent layer back" with scenarios {
  rows = """
    2026-10-01 12:00,top,80,17
    2026-10-12,top,40,14

    """
  with_example_table(rows, () => {
    expect report_on("2026-10-12 18:00") == CommandResult {
      exit_code: 1,
      stdout: """
        Safe storage life as of 2026-10-12 18:00

        Layer  Life used  Days left  Runs out    Temp  Moisture  Last read
        top       100.0%      spent  2026-10-12    40       14%  2026-10-12

        The bin's safe storage life is SPENT. First to run out: top (2026-10-12).

        """,
    }
  })
}

test "a second reading for the latest minute can raise the share, and can't lower it"
    with scenarios {
  with_log("2026-10-01,top,60,16\n", () => {
    write_file("milder", "{header}2026-10-01 00:00:30,TOP,40,14\n")
    write_file("wetter", "{header}2026-10-01,top,40,18\n")
    expect run_command("-t table log milder --as-of 2026-10-11") == report_on("2026-10-11")
    expect run_command("-t table wetter log --as-of 2026-10-11").stdout.contains(" 40.0% ")
  })
}

test "no new reading lowers the share that was reported, even on the same day" (
  visits: List<Visit>,
  next: Visit,
  then: DayNumber,
  now: DayNumber,
) with scenarios {
  (first, second) = (min(then, now), max(then, now))
  added = Visit { ..next, day: max(next.day, first) }
  with_log(rows_of(visits), () => {
    earlier = figures_in(report_on(model.moment(midnight(first))))
    write_file("log", "{header}{rows_of(visits)}{added.row().line()}")
    later = figures_in(report_on(model.moment(midnight(second))))
    for name, was in earlier { expect later[name].used >= was.used }
  })
}

test "no row that's taken after a report gives life back, with its time or without" (seed: u64)
    with scenarios {
  farm = Farm { ..farms.farm(seed), is_interpolated: each(false, true) }
  (first, second) = (run_farm(farm, seed), run_farm(farms.carried_on(farm, seed), seed))
  (earlier, later) = (figures_in(first), figures_in(second))
  expect earlier.is_empty() == (first.exit_code == 2)
  for name, was in earlier { expect later[name].used >= was.used }
  expect first.exit_code != 1 or second.exit_code == 1
}

test "last month's notebook undoes a gap's charge, though its last line has no end" with scenarios {
  with_log("2026-10-01,top,40,16\n2026-10-25,top,40,16\n", () => {
    write_file("notebook", "{header}2026-10-13,top,40,16")
    expect report_on("2026-10-26").stdout.contains(" 47.5% ")
    expect run_command("-t table log notebook --as-of 2026-10-26").stdout.contains(" 12.5% ")
  })
}
