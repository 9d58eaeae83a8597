// A spreadsheet's files are read, and a file that could hide spoiling grain is refused.
import server/scenarios { CommandResult, run_command, write_file }
import ../main { with_files }
import ../samples { header }
import ./runs { example_table, refused, report_on, with_example_table }

test "a spreadsheet's table and log are read as they're exported" with scenarios {
  days = "\u{feff}Temp (F),16%,0%,14%\r\n60,40,500,120\r\n,,,\r\n40,200,900,300\r\n"
  log = "\u{feff}Moisture,Note,Layer,Time,Temperature\r\n"
    + "15.99999999%,\"filled, at last\",top,2026-10-01T08:00:50,60.00000000000001\r\n"
    + ",,,,\r\n"
    + "14,, TOP ,2026-10-01T09:00:10,40\r\n"
  with_files([("table", days), ("log", log)], () => {
    expect report_on("2026-10-11 09:00") == CommandResult {
      stdout: """
        Safe storage life as of 2026-10-11 09:00

        Layer  Life used  Days left  Runs out    Temp  Moisture  Last read
        top         3.4%      289.6  2027-07-28    40       14%  2026-10-01 09:00

        The bin has 289.6 days left if the latest conditions hold. First to run out: top (2027-07-28).

        """,
    }
  })
}

test "a table in which wetter grain keeps longer is refused" with scenarios {
  days = "temperature,14,16\n40,300,200\n60,120,250\n"
  with_files([("table", days), ("log", "{header}2026-10-01,top,40,14\n")], () => {
    expect report_on("2026-10-12")
      == refused("table:3: wetter grain can't keep longer, but 16% has 250 days and 14% has 120")
  })
}

test "a failed probe's -999 is refused, and not taken for cold grain" with scenarios {
  with_example_table(
    "2026-10-01,top,80,17\n2026-10-02,top,-999,17\n2026-10-12,top,-999,17\n",
    () => {
      expect report_on("2026-10-20")
        == refused("log:3: expected a temperature of -80 or more, but found \"-999\"")
    },
  )
}

test "a moisture of 0.18 is refused, and not taken for dry grain" with scenarios {
  with_example_table("2026-10-01,top,70,0.18\n", () => {
    expect report_on("2026-10-16")
      == refused(`log:2: expected a moisture of 1 or more, but found "0.18" (write 18 for 18%)`)
  })
}

test "a moisture over 100 is refused" with scenarios {
  with_example_table("2026-10-01,top,60,101\n", () => {
    expect report_on("2026-10-12")
      == refused(`log:2: expected a moisture from 0 to 100, but found "101"`)
  })
}

test "a log with only its header is refused, even beside a good one" with scenarios {
  with_example_table("2026-10-01,top,40,14\n", () => {
    write_file("floor.csv", each(header, header.trim(), "{header}\n,,,\n"))
    expect run_command("--table table log floor.csv --as-of 2026-10-03")
      == refused("floor.csv:1: the log has no rows below its header")
  })
}

test "ditto marks don't swallow a row that's a cell short, or that follows a lone CR"
    with scenarios {
  hot = each("\n2026-10-11,top,80,18,\"\n", "\r2026-10-11,top,80,18,on,\"\n")
  log = "time,layer,temperature,moisture,fan,note\n2026-10-01,top,40,14,on,\"{hot}"
  with_files([("table", example_table), ("log", log)], () => {
    expect report_on("2026-10-12")
      == refused(`log:2: a quote (") runs on to a later line, and could hide the rows in between`)
  })
}

test "ditto marks for the layer don't swallow a row" with scenarios {
  with_example_table("2026-10-01,top,40,14\n2026-10-02,\",80,18\n2026-10-11,\",40,14\n", () => {
    expect report_on("2026-10-12")
      == refused(`log:3: a quote (") runs on to a later line, and could hide the rows in between`)
  })
}
