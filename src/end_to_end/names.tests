// Invisible characters and the spaces in a name change no figure.
import random
import server/scenarios { CommandResult, run_command }
import ../farms
import ../model { LogRow, Farm }
import ./farm_runs { no_report, report_in, run_farm }
import ./runs { refused, report_on, with_example_table }

test "names that look the same are one layer" with scenarios {
  pasted = each("top\u{a0}1", "top  1", "top 1\u{200e}", "t\u{ad}op 1")
  with_example_table("2026-10-01,top 1,60,17\n2026-10-11,{pasted},70,18\n", () => {
    expect report_on("2026-10-16") == CommandResult {
      exit_code: 1,
      stdout: """
        Safe storage life as of 2026-10-16

        Layer  Life used  Days left  Runs out    Temp  Moisture  Last read
        top 1     100.0%      spent  2026-10-15    70       18%  2026-10-11

        The bin's safe storage life is SPENT. First to run out: top 1 (2026-10-15).

        """,
    }
  })
}

test "--layer takes a name that looks the same, but one with no space is another layer"
    with scenarios {
  rows = """
    2026-10-01,top 1,60,17
    2026-10-11,top\u{a0}1,70,18
    2026-10-14,\u{200e}TOP \u{200b} 1,70,17
    2026-10-01,top1,40,14

    """
  with_example_table(rows, () => {
    expect run_command("-t table log --as-of 2026-10-16 --layer 'top  1'") == CommandResult {
      exit_code: 1,
      stdout: """
        Safe storage life as of 2026-10-16

        Layer  Life used  Days left  Runs out    Temp  Moisture  Last read
        top 1     100.0%      spent  2026-10-15    70       17%  2026-10-14

        The bin's safe storage life is SPENT. First to run out: top 1 (2026-10-15).

        """,
    }
  })
}

test "a layer's name with nothing to see is refused like an empty one" with scenarios {
  name = each("", "\u{200b}", "\u{feff} \u{ad}")
  with_example_table("2026-10-01,top,40,14\n2026-10-01,{name},40,14\n", () => {
    expect report_on("2026-10-02") == refused("log:3: the layer has no name")
  })
}

// A report's figures and words, without the spaces or what lookalikes add to a name.
fn printed_ascii(text: Str) -> Text { text.bytes.filter(byte => byte is '!'..='~').utf8_lossy() }

test "invisible characters and spaces in names change no figure and no exit code" (seed: u64)
    with scenarios {
  drawn = farms.farm(seed)

  // "L1 east" and "L 1 east" are two layers.
  rows = drawn.rows.map(row => {
    LogRow { ..row, layer: "{row.layer.replace("10", " 1")} east" }
  })

  whole = Farm { ..drawn, rows }
  plain = if each(false, true) { farms.with_names(whole, seed) } else { whole }
  var rng = random.new(seed)
  pasted = Farm {
    ..plain,
    rows: rows.map(row => {
      LogRow { ..row, layer: "\"{farms.lookalike(edit rng, row.layer)}\"" }
    }),
    named: plain.named.map(name => farms.lookalike(edit rng, name)),
  }

  found = report_in(run_farm(pasted, seed))
  expected = plain.expected() else no_report
  expect found.exit_code == expected.exit_code
  expect found.lines.map(printed_ascii) == expected.lines.map(printed_ascii)
}
