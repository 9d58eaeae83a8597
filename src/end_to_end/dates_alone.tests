// A row with a date and no time makes one reading of its day, at the day's end.
import server/scenarios { CommandResult }
import ./runs { report_on, with_example_table }

test "a date alone makes one reading of its day's rows" with scenarios {
  rows = """
    2026-10-01 06:00,top,50,15
    2026-10-11 08:00,top,60,15
    2026-10-11,top,40,16

    """
  with_example_table(rows, () => {
    expect report_on("2026-10-16") == CommandResult {
      stdout: """
        Safe storage life as of 2026-10-16

        Layer  Life used  Days left  Runs out    Temp  Moisture  Last read
        top        26.8%       40.2  2026-11-25    60       16%  2026-10-11

        The bin has 40.2 days left if the latest conditions hold. First to run out: top (2026-11-25).

        """,
    }
  })
}

test "a report on a reading's date shows the share so far, and allows for the rest of the day"
    with scenarios {
  rows = """
    2026-10-01,top,60,16
    2026-10-11,top,40,15

    """
  with_example_table(rows, () => {
    expect report_on("2026-10-11 20:00") == CommandResult {
      stdout: """
        Safe storage life as of 2026-10-11 20:00

        Layer  Life used  Days left  Runs out    Temp  Moisture  Last read
        top        19.7%      352.1  2027-09-29    40       15%  2026-10-11

        The bin has 352.1 days left if the latest conditions hold. First to run out: top (2027-09-29).

        """,
    }
  })
}

test "the run-out date stays where it was once that day is over" with scenarios {
  rows = """
    2026-10-01,top,60,16
    2026-10-11,top,40,15

    """
  with_example_table(rows, () => {
    expect report_on("2026-10-21") == CommandResult {
      stdout: """
        Safe storage life as of 2026-10-21

        Layer  Life used  Days left  Runs out    Temp  Moisture  Last read
        top        22.0%      343.0  2027-09-29    40       15%  2026-10-11

        The bin has 343.0 days left if the latest conditions hold. First to run out: top (2027-09-29).

        """,
    }
  })
}

test "waits are measured between the ends of days, and readings are shown by their own dates"
    with scenarios {
  rows = """
    2026-10-01,top,50,15
    2026-10-15,top,50,15
    2026-10-31,top,50,15

    """
  with_example_table(rows, () => {
    expect report_on("2026-11-16") == CommandResult {
      stdout: """
        Safe storage life as of 2026-11-16

        Layer  Life used  Days left  Runs out    Temp  Moisture  Last read
        top        27.0%      146.0  2027-04-11    50       15%  2026-10-31

        The bin has 146.0 days left if the latest conditions hold. First to run out: top (2027-04-11).

        Warnings
        - top: gap in the log from 2026-10-15 to 2026-10-31 (16.0 days). The overdue time is charged one step warmer and wetter.
        - top: NO READING since 2026-10-31 (15.0 days). The overdue time is charged one step warmer and wetter. Check this layer.

        """,
    }
  })
}
