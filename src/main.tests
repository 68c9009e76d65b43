// These tests run the real main on a simulated machine.
import server/scenarios { CommandResult, run_command, start_command }

const network_file = "ceiling 5\nalias AREA\nalias RELAY\nstation K1ABC-7\nstation W2XYZ\n"

fn with_tool(scene: fn()) {
  scenarios.run(main, autostart: false, files: [("net", network_file), ("bad", "hello")], scene)
}

test "each entry is reviewed, and only the path goes to standard output" with scenarios {
  with_tool(() => {
    expect run_command("net", input: "k1abc-7\r\nAREA-3") == CommandResult {
      stdout: "K1ABC-7,AREA-3\n",
      stderr: "  Path:        K1ABC-7\n  Hops:        1 of 5\n  Reaches:     K1ABC-7\n"
        + "  Path:        K1ABC-7 AREA-3\n  Hops:        4 of 5\n  Reaches:     K1ABC-7\n",
    }
  })
}

test "a script with a mistake in it gets no path" with scenarios {
  input = each("", "W2XYZ\nARAE-2\nRELAY\n", "AREA-6\n", "AREA-0\nW2XYZ\n", "W2XYZ\n/quit\n")
  with_tool(() => {
    outcome = run_command("net", input: input)
    expect outcome.exit_code == 1 and outcome.stdout == ""
  })
}

test "an entry that isn't UTF-8 is a mistake" with scenarios {
  with_tool(() => {
    expect run_command("net", input: ['K', 0xff, '\n']) == CommandResult {
      exit_code: 1,
      stderr: "Can't use K\u{fffd}: a name has only the letters A to Z and digits.\n",
    }
  })
}

table Word | text: Str | hops: Int | is_station: Bool {
  heard    | "K1ABC-7" | 1         | true
  unheard  | "N0NEW"   | 1         | true
  bare     | "RELAY"   | 1         | false
  spent    | "AREA-0"  | 0         | false
  counted  | "AREA-3"  | 3         | false
}

test "matches a simple model of the spec" (words: List<Word>) with scenarios {
  var total = 0, has_run_out = false, is_stranded = false
  for word in words {
    total += word.hops
    if word.is_station and has_run_out { is_stranded = true }
    if word is :spent { has_run_out = true }
  }

  texts = words.map(word => word.text)
  is_good = not words.is_empty() and total <= 5 and not is_stranded
  with_tool(() => {
    outcome = run_command("net", input: texts.join("\n"))
    expect outcome.stdout == if is_good { texts.join(",") + "\n" } else { "" }
    expect outcome.exit_code == if is_good { 0 } else { 1 }
    expect outcome.stderr.contains("UNREACHABLE") == is_stranded
    expect words.is_empty() or outcome.stderr.contains(" {total} of 5")
  })
}

test "a network file that can't be used is reported" with scenarios {
  with_tool(() => {
    expect run_command("gone")
      == CommandResult { exit_code: 2, stderr: "relay-path: gone: no such file or folder\n" }
    expect run_command("bad") == CommandResult {
      exit_code: 2,
      stderr: "relay-path: bad: line 1: expected ceiling NUMBER, alias NAME or station CALLSIGN\n",
    }
  })
}

test "a path that can't be printed is an error" with scenarios {
  with_tool(() => {
    process = start_command("net")
    process.close_output()
    process.type_text("W2XYZ\n\n")
    expect process.wait_for_exit(1m) == 3
  })
}

test "the path is printed in the operator's format" with scenarios {
  with_tool(() => {
    outcome = run_command(`net --format 'C N0CALL V {path}' --separator ' '`, input: "W2XYZ,RELAY")
    expect outcome.stdout == "C N0CALL V W2XYZ RELAY\n"
  })
}

test "a format that would lose the hops, or run them together, is refused" with scenarios {
  with_tool(() => {
    no_hops = run_command("net --format VIA", input: "W2XYZ")
    expect no_hops.exit_code == 2 and no_hops.stderr.contains(`needs {path} where the hops go`)
    no_gap = run_command("net --separator ''", input: "W2XYZ")
    expect no_gap.exit_code == 2 and no_gap.stderr.contains("can't be empty")
  })
}
