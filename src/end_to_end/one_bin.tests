// Rows that name different bins never give a report.
import random
import server/scenarios { CommandResult, run_command, write_file }
import ../farms
import ../main { with_files }
import ../samples { header }
import ./farm_runs { expect_the_models_report, run_with_logs }
import ./runs { example_table, refused, report_on, with_example_table }

test "two bins in one log are refused" with scenarios {
  log = """
    bin,time,layer,temperature,moisture
    North,2026-10-01 08:00,top,70,17
    South,2026-10-01 10:00,top,40,14
    North,2026-10-11 08:00,top,70,17
    South,2026-10-11 10:00,top,40,14

    """
  with_files([("table", example_table), ("log", log)], () => {
    expect report_on("2026-10-12")
      == refused(`log:3: the logs name more than one bin: "North" and "South"`)
  })
}

test "another log's bin is refused, though its row is too late and --layer leaves it out"
    with scenarios {
  log = "bin,{header}North,2026-10-01,top,70,17\n"
  with_files([("table", example_table), ("log", log)], () => {
    write_file("more", "time,layer,temperature,moisture,BIN\n2026-10-20,floor,40,14,South\n")
    expect run_command("-t table log more --as-of 2026-10-12 --layer top")
      == refused(`more:2: the logs name more than one bin: "North" and "South"`)
  })
}

test "a log with two bin columns is refused, and a silo column is ignored" with scenarios {
  with_example_table("2026-10-01,top,70,17\n2026-10-02,top,40,14\n", () => {
    unnamed = report_on("2026-10-12")
    write_file("log", "silo,{header}North,2026-10-01,top,70,17\nSouth,2026-10-02,top,40,14\n")
    expect report_on("2026-10-12") == unnamed
    write_file("log", "bin,Bin,{header}North,North,2026-10-01,top,70,17\n")
    expect report_on("2026-10-12") == refused(`log:1: there's more than one "bin" column`)
  })
}

test "one bin may be spelled two ways, or left unnamed" with scenarios {
  log = """
    Bin,time,layer,temperature,moisture,note
    North 2,2026-10-01 00:00,top,60,16,"fan on, hatch open,
    no crust, no smell"
    ,2026-10-06 00:00,top,60,16,
    NORTH\u{a0}2,2026-10-11 00:00,top,60,16,"dry, level, clean, cool, quiet"

    """
  with_files([("table", example_table), ("log", log)], () => {
    write_file("more", "{header}2026-10-01 00:00,floor,50,1\n")
    expect run_command("-t table log more --as-of 2026-10-12") == CommandResult {
      stdout: """
        Safe storage life as of 2026-10-12

        Layer  Life used  Days left  Runs out    Temp  Moisture  Last read
        top        20.0%       44.0  2026-11-25    60       16%  2026-10-11
        floor       3.2%      329.0  2027-09-06    50        1%  2026-10-01

        The bin has 44.0 days left if the latest conditions hold. First to run out: top (2026-11-25).

        Warnings
        - floor: 1 reading drier than the table, on 2026-10-01. Charged as if at the table's edge.

        """,
    }
  })
}

// A log's line, with one more cell at this position.
fn with_cell(line: Str, position: Size, cell: Str) -> Text {
  var cells = line.trim().split(',').map(other => Text(other))
  cells.insert(position, cell)
  "{cells.join(",")}\n"
}

test "logs give their usual report if their rows name one bin or none, and else no report" (
  seed: u64,
) with scenarios {
  farm = farms.farm(seed)
  var rng = random.new(seed), named = Set<Text>()
  bins = ["North 2", "NORTH 2", "", " ", "North2", "South"]
  (log_count, share_of_others) = (rng.between(1, 3), [0.0, 0.05, 0.5][rng.below(3)])
  var logs = List<Text>()
  for rows in farm.rows.chunks(farm.rows.size.ceil_div(log_count)) {
    (heading, position) = (["bin", "Bin", "BIN", "silo"][rng.below(4)], rng.below(5))
    var text = with_cell(header, position, heading)
    for row in rows {
      choice = rng.below(if rng.chance(share_of_others) { bins.size } else { 4 })
      written = farms.lookalike(edit rng, bins[choice])
      text.add(with_cell(row.line(), position, "\"{written}\""))
      if heading != "silo" and not bins[choice].is_blank() { named.add(bins[choice].lower_ascii()) }
    }

    logs.push(text)
  }

  result = run_with_logs(farm, logs, seed)
  if named.size <= 1 {
    expect_the_models_report(farm, result)
  } else {
    expect result.exit_code == 2 and result.stdout == ""
    expect result.stderr.contains("more than one bin")
  }
}
