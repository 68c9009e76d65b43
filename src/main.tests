// These tests run the real main on a simulated machine.
import extra/tui
import server/scenarios {
  CommandResult, HostProcess, becomes_true, check_all_or_nothing, check_concurrent, read_file,
  run_command, start_command, write_file,
}

const network_file = """
  ceiling 5
  alias AREA
  alias RELAY
  station K1ABC-7
  station K2ABC
  station W2XYZ
  """

const default_history = "/home/op/.local/state/relay-path/history"

fn with_tool(scene: fn()) {
  scenarios.run(
    main,
    autostart: false,
    settings: ["HOME=/home/op"],
    files: [("net", network_file), ("bad", "hello")],
    scene,
  )
}

test "each entry is reviewed, and only the path goes to standard output" with scenarios {
  with_tool(() => {
    expect run_command("net", input: "k1abc-7\r\nAREA-3") == CommandResult {
      stdout: "K1ABC-7,AREA-3\n",
      stderr: "  Path:        K1ABC-7\n  Hops:        1 of 5\n  Reaches:     K1ABC-7\n"
        + "  Path:        K1ABC-7 AREA-3\n  Hops:        4 of 5\n  Reaches:     K1ABC-7\n",
    }
  })
}

test "a script with a mistake in it gets no path" with scenarios {
  input = each("", "W2XYZ\nARAE-2\nRELAY\n", "AREA-6\n", "AREA-0\nW2XYZ\n", "W2XYZ\n/quit\n")
  with_tool(() => {
    outcome = run_command("net", input: input)
    expect outcome.exit_code == 1 and outcome.stdout == ""
    expect read_file(default_history) is none
  })
}

test "an entry that isn't UTF-8 is a mistake" with scenarios {
  with_tool(() => {
    expect run_command("net", input: ['K', 0xff, '\n']) == CommandResult {
      exit_code: 1,
      stderr: "Can't use K\u{fffd}: a name has only the letters A to Z and digits.\n",
    }
  })
}

table Word | text: Str | hops: Int | is_station: Bool {
  heard    | "K1ABC-7" | 1         | true
  unheard  | "N0NEW"   | 1         | true
  bare     | "RELAY"   | 1         | false
  spent    | "AREA-0"  | 0         | false
  counted  | "AREA-3"  | 3         | false
}

test "matches a simple model of the spec" (words: List<Word>) with scenarios {
  var total = 0, has_run_out = false, is_stranded = false
  for word in words {
    total += word.hops
    if word.is_station and has_run_out { is_stranded = true }
    if word is :spent { has_run_out = true }
  }

  texts = words.map(word => word.text)
  is_good = not words.is_empty() and total <= 5 and not is_stranded
  with_tool(() => {
    outcome = run_command("net", input: texts.join("\n"))
    expect outcome.stdout == if is_good { texts.join(",") + "\n" } else { "" }
    expect outcome.exit_code == if is_good { 0 } else { 1 }
    expect outcome.stderr.contains("UNREACHABLE") == is_stranded
    expect words.is_empty() or outcome.stderr.contains(" {total} of 5")
  })
}

test "a network file that can't be used is reported" with scenarios {
  with_tool(() => {
    expect run_command("gone")
      == CommandResult { exit_code: 2, stderr: "relay-path: gone: no such file or folder\n" }
    expect run_command("bad") == CommandResult {
      exit_code: 2,
      stderr: "relay-path: bad: line 1: expected ceiling NUMBER, alias NAME or station CALLSIGN\n",
    }
  })
}

test "a path that can't be printed is an error" with scenarios {
  with_tool(() => {
    process = start_command("net")
    process.close_output()
    process.type_text("W2XYZ\n\n")
    expect process.wait_for_exit(1m) == 3
  })
}

test "the path is printed in the operator's format" with scenarios {
  with_tool(() => {
    outcome = run_command(`net --format 'C N0CALL V {path}' --separator ' '`, input: "W2XYZ,RELAY")
    expect outcome.stdout == "C N0CALL V W2XYZ RELAY\n"
  })
}

test "a format that would lose the hops, or run them together, is refused" with scenarios {
  with_tool(() => {
    no_hops = run_command("net --format VIA", input: "W2XYZ")
    expect no_hops.exit_code == 2 and no_hops.stderr.contains(`needs {path} where the hops go`)
    no_gap = run_command("net --separator ''", input: "W2XYZ")
    expect no_gap.exit_code == 2 and no_gap.stderr.contains("can't be empty")
  })
}

// Standard output is a pipe, as it is in `path=$(relay-path net)`.
fn start_at_terminal(arguments: Str = "net") -> HostProcess {
  app = start_command(arguments, has_piped_output: true, has_terminal: true)
  press(app, "", "hop>")
  app
}

fn screen(app: HostProcess) -> Text {
  var pane = tui.Pane.new(80, 24, 0)
  _ = pane.push(app.terminal_output().bytes)
  pane.frame(0).text().lines().map(line => line.trim_end()).join("\n").trim_end()
}

// Types the keys, and waits for the text on the screen to end as expected.
fn press(app: HostProcess, keys: Str, expected: Str) {
  app.type_text(keys)
  _ = becomes_true(1s, () => screen(app).ends_with(expected))
  expect screen(app).last_bytes(expected.size) == expected
}

fn expect_ending(app: HostProcess, keys: Str, exit_code: Int, output: Str) {
  app.type_text(keys)
  expect app.wait_for_exit(1s) == exit_code
  expect app.stdout() == output
}

test "at a terminal, a path is printed only once it's confirmed" with scenarios {
  arguments = each("net", "TERM=dumb net")
  with_tool(() => {
    app = start_at_terminal(arguments)
    press(app, "w2xyz\r", "Reaches:     W2XYZ\nhop>")
    press(app, "\r", "Save and use W2XYZ? [y/n]")
    press(app, "n\r", "hop>")
    press(app, "area-2\r", "3 of 5\n  Reaches:     W2XYZ\nhop>")
    press(app, "\r", "Save and use W2XYZ AREA-2? [y/n]")
    app.type_text("\r")
    expect app.wait_for_exit(1s) is none
    expect_ending(app, "y\r", 0, "W2XYZ,AREA-2\n")
    expect read_file(default_history) == "W2XYZ AREA-2\n"
  })
}

test "at a terminal, mistakes can be put right" with scenarios {
  with_tool(() => {
    app = start_at_terminal()
    press(app, "area-0 w2xyz-\r", "with no leading zero.\nhop> area-0 w2xyz-")
    press(app, "\u{7f}\r", "UNREACHABLE: W2XYZ\nhop>")
    press(app, "/done\r", "a station after an alias that has run out.\nhop>")
    press(app, "/clear\rrelay\r\r", "Save and use RELAY? [y/n]")
    expect_ending(app, "y\r", 0, "RELAY\n")
  })
}

test "Ctrl-C and Ctrl-D leave without a path, at either question" with scenarios {
  key = each("\u{3}", "\u{4}")
  is_confirming = each(false, true)
  with_tool(() => {
    app = start_at_terminal()
    press(app, "w2xyz\r", "Reaches:     W2XYZ\nhop>")
    if is_confirming { press(app, "\r", "[y/n]") }
    expect_ending(app, key, 1, "")
    expect read_file(default_history) is none
  })
}

test "Tab completes a hop, or lists the choices" with scenarios {
  with_tool(() => {
    app = start_at_terminal()
    press(app, "xz\t", "hop> W2XYZ")
    press(app, " ar-2\t", "hop> W2XYZ AREA-2")
    press(app, " abc\t", "hop> W2XYZ AREA-2 abc\n     K2ABC    K1ABC-7")
    press(app, "\t\t\r\r", "Reaches:     W2XYZ K1ABC-7\nhop>")
  })
}

test "each path is saved once, with the newest last" with scenarios {
  with_tool(() => {
    write_file("past", "AREA-1\nRELAY")
    for input in ["w2xyz,area-2", "AREA-1"] {
      expect run_command("net --history past", input: input).exit_code == 0
    }

    expect read_file("past") == "RELAY\nW2XYZ AREA-2\nAREA-1\n"
  })
}

test "the network file is never used as the history" with scenarios {
  with_tool(() => {
    expect run_command("net --history ./net", input: "RELAY") == CommandResult {
      exit_code: 2,
      stderr: "relay-path: the history can't be kept in the network file\n",
    }
  })
}

test "a path that can't be saved is still printed, but that's an error" with scenarios {
  with_tool(() => {
    outcome = run_command("net --history nowhere/past", input: "RELAY")
    expect outcome.exit_code == 3 and outcome.stdout == "RELAY\n"
    expect outcome.stderr.contains("the path wasn't saved")
  })
}

test "two runs at once both keep their paths" with scenarios {
  with_tool(() => check_concurrent("net", "net", first_input: "RELAY", second_input: "AREA-2"))
}

test "whatever fails, the history is the old one or the new one" with scenarios {
  with_tool(() => {
    write_file("past", "RELAY\nAREA-1\n")
    check_all_or_nothing("net --history past", input: "RELAY")
  })
}

test "Up recalls the paths of earlier runs, and not this run's entries" with scenarios {
  with_tool(() => {
    expect run_command("net", input: "/history").stderr.starts_with("There are no earlier paths.")
    for input in ["W2XYZ AREA-2", "RELAY"] { _ = run_command("net", input: input) }

    app = start_at_terminal()
    press(app, "k2abc\r", "Reaches:     K2ABC\nhop>")
    press(app, "\u{1b}[A", "hop> RELAY")
    press(app, "\u{1b}[A", "hop> W2XYZ AREA-2")
    press(app, "\r\r", "Save and use K2ABC W2XYZ AREA-2? [y/n]")
    expect_ending(app, "y\r", 0, "K2ABC,W2XYZ,AREA-2\n")
  })
}

test "a history that isn't text is reported, and left alone" with scenarios {
  with_tool(() => {
    write_file("past", [0xff, '\n'])
    outcome = run_command("net --history past", input: "RELAY")
    expect outcome.exit_code == 2 and outcome.stdout == ""
    expect scenarios.read_file_bytes("past") == [0xff, '\n']
  })
}
