// Gaps, late starts, readings beyond the table and uncounted rows are pointed out.
import server/scenarios { CommandResult }
import ./runs { report_on, warnings_on, with_example_table, with_log }

test "a wait is a gap from the first minute past the limit" with scenarios {
  with_log("2026-10-01,top,40,14\n2026-10-15,top,40,14\n2026-10-30 00:01,top,40,14\n", () => {
    expect warnings_on("2026-11-13 00:01") == [
      "- top: gap in the log from 2026-10-15 to 2026-10-30 00:01 (14.0 days). "
        + "The overdue time is charged one step warmer and wetter.",
    ]
  })
}

test "a log that has stopped is pointed out" with scenarios {
  with_log("2026-10-01,top,40,14\n", () => {
    expect warnings_on("2026-10-16") == []
    expect warnings_on("2026-10-22") == [
      "- top: NO READING since 2026-10-01 (20.0 days). "
        + "The overdue time is charged one step warmer and wetter. Check this layer.",
    ]
  })
}

// One step warmer would allow 25 days, and leave the layer with life to spare.
test "a gap that's charged at the shortest life says so" with scenarios {
  with_log("2026-10-01,top,40,17\n2026-10-24,top,40,17\n", () => {
    expect report_on("2026-10-25").stdout.contains("SPENT")
    expect warnings_on("2026-10-25") == [
      "- top: gap in the log from 2026-10-01 to 2026-10-24 (23.0 days). "
        + "The overdue time is charged at the table's shortest life.",
    ]
  })
}

test "readings beyond each edge of the table are pointed out" with scenarios {
  on_edges = "2026-10-01,a,80,18\n2026-10-02,a,40,14\n"
  beyond = "2026-10-03,b,81,14\n2026-10-01,b,90,19\n2026-10-02,c,39,13\n2026-10-02,c,50,15\n"
  above = "Charged at the table's shortest life. The REAL LOSS MAY BE FASTER."
  below = "Charged as if at the table's edge."
  with_log(on_edges + beyond, () => {
    expect warnings_on("2026-10-03") == [
      "- b: 2 readings warmer than the table, from 2026-10-01 to 2026-10-03. {above}",
      "- b: 1 reading wetter than the table, on 2026-10-01. {above}",
      "- c: 1 reading cooler than the table, on 2026-10-02. {below}",
      "- c: 1 reading drier than the table, on 2026-10-02. {below}",
    ]
  })
}

test "grain above the table, or overdue in its wettest column, is charged at the shortest life"
    with scenarios {
  rows = """
    2026-09-19 00:00,floor,30,18
    2026-10-01 00:00,wet,35,18.1
    2026-10-01 00:00,warm,85,14

    """
  with_example_table(rows, () => {
    expect report_on("2026-10-05") == CommandResult {
      stdout: """
        Safe storage life as of 2026-10-05

        Layer  Life used  Days left  Runs out    Temp  Moisture  Last read
        floor      32.0%      136.0  2027-02-18    30       18%  2026-09-19
        wet        50.0%        4.0  2026-10-09    35     18.1%  2026-10-01
        warm       50.0%        4.0  2026-10-09    85       14%  2026-10-01

        The bin has 4.0 days left if the latest conditions hold. First to run out: wet (2026-10-09).

        Warnings
        - wet: 1 reading wetter than the table, on 2026-10-01. Charged at the table's shortest life. The REAL LOSS MAY BE FASTER.
        - warm: 1 reading warmer than the table, on 2026-10-01. Charged at the table's shortest life. The REAL LOSS MAY BE FASTER.
        - floor: NO READING since 2026-09-19 (16.0 days). The overdue time is charged at the table's shortest life. Check this layer.

        """,
    }
  })
}

test "a late layer and a mistyped year are pointed out" with scenarios {
  rows = "2026-10-01,a,40,14\n2026-10-15,a,40,14\n2026-10-16,b,40,14\n2062-10-16,c,99,14\n"
  with_log(rows, () => {
    expect warnings_on("2026-10-16") == [
      "- c: 1 reading later than this report, on 2062-10-16. Not counted.",
      "- b: first read on 2026-10-16, but the bin's log starts on 2026-10-01. "
        + "If this grain was in the bin sooner, it has used more than is shown.",
    ]
  })
}
