// Runs whose format has {home} or {hops}.
import random
import server/scenarios { read_file, run_command, write_file }
import ../main {
  expect_ending, expect_no_path, expect_options_refused, expect_path, home_network,
  homeless_network, pipe, press, start_at_terminal, with_tool,
}
import ../model { Model, Run, Setup }

test "the help mentions each placeholder" with scenarios {
  with_tool(() => {
    expect run_command("--help").stdout.contains(each(`{path}`, `{home}`, `{hops}`))
  })
}

test "home's callsign is printed in capitals, wherever the format asks for it" with scenarios {
  with_tool(home_network, () => {
    outcome = pipe("hilltop wide2-2\n", `--format '{home}-9>APRS,{path} DE {home}'`)
    expect_path(outcome, "N0CALL-9>APRS,HILLTOP,WIDE2-2 DE N0CALL")
  })
}

test "the hop total is printed, for a path that's typed and for one that's recalled"
    with scenarios {
  with_tool(home_network, () => {
    typed = pipe("hilltop wide2-2\n", `--format '{home}>APRS,{path} ({hops} hops)'`)
    expect_path(typed, "N0CALL>APRS,HILLTOP,WIDE2-2 (3 hops)")
    expect read_file("past") == "HILLTOP WIDE2-2\n"

    recalled = pipe("/recall 1\nw2xyz\n", `--format '{path} = {hops}'`)
    expect_path(recalled, "HILLTOP,WIDE2-2,W2XYZ = 4")
  })
}

test "the total needs no home, and is in plain digits" with scenarios {
  with_tool(homeless_network, () => {
    outcome =
      pipe("k1abc-7 area wide2-9 area-0\n", `--format 'TTL{hops} VIA {path}' --separator ' '`)
    expect_path(outcome, "TTL11 VIA K1ABC-7 AREA WIDE2-9 AREA-0")
  })

  with_tool(homeless_network, () => {
    expect_path(pipe("area-0\n", `--format '{path} ({hops} hops)'`), "AREA-0 (0 hops)")
  })

  most = "{Int.max_value()}"
  with_tool("ceiling {most}\nalias AREA", () => {
    expect_path(pipe("area-{most}", `--format '{hops} {path}'`), "{most} AREA-{most}")
  })
}

test "the total is that of the finished path, after a route and an undo" with scenarios {
  with_tool(home_network, () => {
    outcome = pipe(
      "area-7\n/route g0far\narea-3\n/undo\n",
      `--format '{hops}: {home}-9 VIA {path} DE {home} [{hops}]'`,
    )
    expect_path(outcome, "2: N0CALL-9 VIA HILLTOP,W2XYZ DE N0CALL [2]")
  })
}

test "at a terminal, the question has only the hops, and a no leaves no stale total"
    with scenarios {
  with_tool(home_network, () => {
    app = start_at_terminal(`net --history past --format '{home}>{path} {hops}'`)
    press(app, "hilltop\r\r", "Save and use HILLTOP? [y/n]")
    press(app, "n\r", "hop>")
    press(app, "wide2-2\r\r", "Save and use HILLTOP WIDE2-2? [y/n]")
    expect_ending(app, "y\r", 0, "N0CALL>HILLTOP,WIDE2-2 3\n")
    expect read_file("past") == "HILLTOP WIDE2-2\n"
  })
}

test "the printed total is the last review's, and the format changes nothing else" (run: Run)
    with scenarios {
  with_tool(run.network_file() + "home n0call", () => {
    for name in ["plain", "formatted"] { write_file(name, Model {}.history_file()) }
    var expected = run_command("net --history plain", input: run.input())
    if expected.exit_code == 0 {
      row = expected.stderr.lines().last_where(line => line.starts_with("  Hops:"))
        else panic("a path is reviewed")
      expected.stdout = "{row.words().list()[1]} N0CALL {expected.stdout}"
    }

    expect run_command(
      `net --history formatted --format '{hops} {home} {path}'`,
      input: run.input(),
    ) == expected
    expect read_file("formatted") == read_file("plain")
  })
}

test "other braces, and placeholders in the separator, are printed as they stand" with scenarios {
  with_tool(home_network, () => {
    outcome = pipe(
      "hilltop w2xyz\n",
      `--format '{HOME} {Hops} {to} {home}: {path}' --separator ' {hops}{home} '`,
    )
    expect_path(outcome, `{HOME} {Hops} {to} N0CALL: HILLTOP {hops}{home} W2XYZ`)
  })
}

test "filling in one placeholder never makes another" with scenarios {
  with_tool("{homeless_network}home hops", () => {
    expect_path(pipe("hilltop", `--format '{{home}} {{hops}} {{path}}'`), `{HOPS} {1} {HILLTOP}`)
  })
}

test "what's printed as it stands needs no home" with scenarios {
  with_tool(homeless_network, () => {
    outcome = pipe("hilltop w2xyz\n", `--format '{HOME} {path}' --separator '{home}'`)
    expect_path(outcome, `{HOME} HILLTOP{home}W2XYZ`)
  })
}

test "a format with home and the total still needs its path" with scenarios {
  with_tool(home_network, () => {
    outcome = pipe("hilltop\n", `--format '{home} {hops}'`)
    expect_no_path(outcome, 2)
    expect outcome.stderr.contains(`{path}`)
  })
}

test "a format that asks for home is refused if there's none" with scenarios {
  with_tool(homeless_network, () => {
    expect_options_refused(
      "--format '{each(`{home}>APRS,{path}`, `{path} {home}`, `{home}{path}{path}`)}'",
      `--format: {home} needs a home line in the network file`,
    )
  })
}

test "a placeholder that would run into a hop is refused" with scenarios {
  placeholder = each(`{home}`, `{hops}`)
  with_tool(home_network, () => {
    expect_options_refused(
      each("--format '\{path}{placeholder}'", "--format '{placeholder}\{path}'"),
      `--format: can't have a letter, a digit or a dash next to {path}`,
    )
  })
}

test "a format that home would make into an alias is refused" with scenarios {
  with_tool("{homeless_network}home wide", () => {
    expect_options_refused(
      each(`--format '{home}2-2,{path}'`, `--format '{path},{home}2'`),
      "--format: can't name the alias WIDE2",
    )
  })
}

test "a format that some total would make into an alias is refused" with scenarios {
  (format, alias, total) = each(
    (`WIDE{hops}-2,{path}`, "WIDE2", 2),
    (`WIDE{hops} {path}`, "WIDE2", 2),
    (`{path},wide{hops}`, "WIDE2", 2),
    (`{path} {hops}`, "12", 12),
    (`{path} Z1{hops}0`, "Z1110", 11),
    (`{path} {hops}X{hops}`, "7X7", 7),
    (`{home}{hops} {path}`, "N0CALL3", 3),
  )
  with_tool("{home_network}alias {alias}", () => {
    expect_options_refused(
      "--format '{format}'",
      "--format: can't name the alias {alias}, as it would when \{hops} is {total}",
    )
  })
}

test "of a format's several faults, the same one is always reported" with scenarios {
  (format, message) = each(
    (`area{path}{path}`, `--format: can't have {path} more than once`),
    (`WIDE{hops} {path} area`, "--format: can't name the alias AREA"),
    (`Z{hops} WIDE{hops}{path}`, `--format: can't name the alias Z2, as it would when {hops} is 2`),
    (`{path}x`, "--separator: can't name the alias AREA"),
  )
  with_tool("{homeless_network}alias Z2", () => {
    expect_options_refused("--format '{format}' --separator area", message)
  })
}

test "even the highest total can't make an alias" with scenarios {
  most = Int.max_value()
  with_tool("ceiling {most}\nalias Z{most}", () => {
    expect_options_refused(
      `--format 'Z{hops} {path}'`,
      "--format: can't name the alias Z{most}, as it would when \{hops} is {most}",
    )
  })
}

test "a format is taken if no total within the ceiling makes it an alias" with scenarios {
  with_tool("{homeless_network}alias {each("Z13Z13", "Z02Z02", "Z1Z2", "Z")}", () => {
    expect_path(pipe("area-2", `--format 'Z{hops}Z{hops} {path}'`), "Z2Z2 AREA-2")
  })
}

test "a placeholder's own name isn't taken for an alias" with scenarios {
  with_tool("{home_network}alias HOME\nalias HOPS", () => {
    expect_path(pipe("home-2", `--format '{home} {path} {hops}'`), "N0CALL HOME-2 2")
  })
}

// Together, these may spell an alias of the network below, or something like a placeholder.
const format_parts: List<Text> = [
  `{home}`,
  `{hops}`,
  `{hops}`,
  "z",
  "1",
  "0",
  "-",
  " ",
  "é",
  `{`,
  `}`,
  `{Hops}`,
]

fn draw_parts(edit rng: random.Rng, parts: [Text]) -> Text {
  List.filled_by(rng.below(4), _ => rng.choice(parts) else panic("it isn't empty")).join("")
}

test "formats with home and the total are refused or printed as the model says" (
  ceiling: model.Ceiling,
  seed: u64,
) with scenarios {
  var rng = random.new(seed)
  setup = Setup {
    ceiling,
    aliases: ["AREA"] + List.filled_by(3, _ => {
      "{draw_parts(edit rng, ["Z", "1", "K1H"])}{rng.below(14)}{draw_parts(edit rng, ["", "0"])}"
    }),
    home: if rng.below(4) > 0 { "K1H" } else { none },
  }

  with_tool(setup.network_file(), () => {
    for _ in 0..16 {
      gap = if rng.below(4) > 0 { " " } else { "" }
      format =
        [draw_parts(edit rng, format_parts), `{path}`, draw_parts(edit rng, format_parts)].join(gap)
      total = rng.below(ceiling + 1)
      outcome = run_command("net '--format={format}'", input: "area-{total}")
      if setup.allows_format(format, ",") {
        expect_path(outcome, model.filled(format, "AREA-{total}", setup.home else "", total))
      } else {
        expect_no_path(outcome, 2)
      }
    }
  })
}
