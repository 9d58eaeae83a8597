// A log that could hide spoiling grain is refused.
import server/scenarios { run_command, write_file }
import ../main { with_files }
import ../samples { header }
import ./runs { example_table, refused, report_on, with_example_table }

test "a failed probe's -999 is refused, and not taken for cold grain" with scenarios {
  with_example_table(
    "2026-10-01,top,80,17\n2026-10-02,top,-999,17\n2026-10-12,top,-999,17\n",
    () => {
      expect report_on("2026-10-20")
        == refused("log:3: expected a temperature of -80 or more, but found \"-999\"")
    },
  )
}

test "a moisture of 0.18 is refused, and not taken for dry grain" with scenarios {
  with_example_table("2026-10-01,top,70,0.18\n", () => {
    expect report_on("2026-10-16")
      == refused(`log:2: expected a moisture of 1 or more, but found "0.18" (write 18 for 18%)`)
  })
}

test "a log with only its header is refused, even beside a good one" with scenarios {
  with_example_table("2026-10-01,top,40,14\n", () => {
    write_file("floor.csv", each(header, header.trim(), "{header}\n,,,\n"))
    expect run_command("--table table log floor.csv --as-of 2026-10-03")
      == refused("floor.csv:1: the log has no rows below its header")
  })
}

test "ditto marks don't swallow a row that's a cell short, or that follows a lone CR"
    with scenarios {
  hot = each("\n2026-10-11,top,80,18,\"\n", "\r2026-10-11,top,80,18,on,\"\n")
  log = "time,layer,temperature,moisture,fan,note\n2026-10-01,top,40,14,on,\"{hot}"
  with_files([("table", example_table), ("log", log)], () => {
    expect report_on("2026-10-12")
      == refused(`log:2: a quote (") runs on to a later line, and could hide the rows in between`)
  })
}
