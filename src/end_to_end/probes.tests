// A cooler or drier probe never hides one that was timed under an hour earlier.
import server/scenarios { CommandResult }
import ./runs { report_on, warnings_on, with_example_table, with_log }

test "a cool probe doesn't hide a hot one that was read a minute before, but an hour on it counts"
    with scenarios {
  rows = """
    2026-10-01 08:00,top,40,14
    2026-10-01 08:01,top,80,17
    2026-10-01 08:02,top,40,14
    2026-10-01 08:00,floor,80,17
    2026-10-01 09:00,floor,40,14

    """
  with_example_table(rows, () => {
    expect report_on("2026-10-06 08:00") == CommandResult {
      stdout: """
        Safe storage life as of 2026-10-06 08:00

        Layer  Life used  Days left  Runs out    Temp  Moisture  Last read
        top        45.5%        6.0  2026-10-12    80       17%  2026-10-01 08:02
        floor       1.0%      752.1  2028-10-27    40       14%  2026-10-01 09:00

        The bin has 6.0 days left if the latest conditions hold. First to run out: top (2026-10-12).

        """,
    }
  })
}

test "a layer whose middle probe is hot each morning is spent after eleven days" with scenarios {
  mornings = List.filled_by(12, i => "2026-10-{(i + 1).zero_pad(2)} 08")
  rows = mornings.map(hour => "{hour}:00,top,40,14\n{hour}:01,top,80,17\n{hour}:02,top,40,14\n")
  with_example_table(rows.join(""), () => {
    expect report_on("2026-10-12 08:02").stdout.contains("SPENT")
  })
}

test "a probe that's beyond the table is warned of once, however many rows count it"
    with scenarios {
  with_log("2026-10-01 08:00,top,90,14\n2026-10-01 08:30,top,30,14\n", () => {
    expect warnings_on("2026-10-02").map(line => Text(line.cut('.').0)) == [
      "- top: 1 reading warmer than the table, on 2026-10-01 08:00",
      "- top: 1 reading cooler than the table, on 2026-10-01 08:30",
    ]
  })
}
