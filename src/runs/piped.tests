// Runs whose entries are piped in.
import server/scenarios { CommandResult, read_file, run_command, start_command, write_file }
import ../main {
  default_history, example_network, expect_last_messages, expect_no_path, expect_path, pipe,
  with_tool,
}
import ../model { Model, Run }

test "each entry is reviewed, and only the path goes to standard output" with scenarios {
  with_tool(() => {
    expect run_command("net", input: "k1abc-7\r\nAREA-3") == CommandResult {
      stdout: "K1ABC-7,AREA-3\n",
      stderr: "  Path:        K1ABC-7\n  Hops:        1 of 5\n  Reaches:     K1ABC-7\n"
        + "  Path:        K1ABC-7 AREA-3\n  Hops:        4 of 5\n  Reaches:     K1ABC-7\n",
    }
  })
}

test "the README's piped example works on the example network" with scenarios {
  with_tool(example_network, () => {
    outcome = run_command(`net --format 'UNPROTO APRS VIA {path}'`, input: "hilltop wide2-2\n")
    expect_path(outcome, "UNPROTO APRS VIA HILLTOP,WIDE2-2")
  })
}

test "a script with a mistake in it gets no path" with scenarios {
  input = each("", "W2XYZ\nARAE-2\nRELAY\n", "AREA-6\n", "AREA-0\nW2XYZ\n", "W2XYZ\n/quit\n")
  with_tool(() => {
    outcome = run_command("net", input: input)
    expect_no_path(outcome, 1)
    expect read_file(default_history) is none
  })
}

test "a path that's over the ceiling is reviewed, and then refused" with scenarios {
  with_tool(example_network, () => {
    outcome = pipe("k1abc-7 n0new area-6\n")
    expect_no_path(outcome, 1)
    expect_last_messages(outcome, [
      "  Hops:        8 of 7, OVER THE CEILING",
      "  Reaches:     K1ABC-7 N0NEW",
      "  Not heard:   N0NEW",
      "The path is refused: it takes 8 hops, and the ceiling is 7.",
    ])
  })
}

test "an entry that isn't UTF-8 is a mistake" with scenarios {
  with_tool(() => {
    expect run_command("net", input: ['K', 0xff, '\n']) == CommandResult {
      exit_code: 1,
      stderr: "Can't use K\u{fffd}: a name has only the letters A to Z and digits.\n",
    }
  })
}

test "a stray empty line in a pipe loses no hops" with scenarios {
  input = each("HILLTOP\n\nWIDE2-2\n", "\nHILLTOP\n\n \t\nWIDE2-2\n\n/done\nAREA-1\n")
  with_tool(example_network, () => {
    outcome = pipe(input)
    expect_path(outcome, "HILLTOP,WIDE2-2")
    expect read_file("past") == "HILLTOP WIDE2-2\n"
  })
}

test "a stray empty line in a pipe hides no unreachable station" with scenarios {
  with_tool(() => {
    outcome = pipe("area-0\n\nw2xyz\n")
    expect_no_path(outcome, 1)
    expect outcome.stderr.contains("UNREACHABLE: W2XYZ") and read_file("past") is none
  })
}

table Blank      | text: Str {
  empty          | ""
  spaces         | "  "
  tab            | " \t"
  crlf           | "\r"
  page_break     | "\u{b}\u{c}"
  unicode_spaces | "\u{a0}\u{3000}"
}

test "blank lines change nothing in a piped run" (run: Run, strays: List<(u8, Blank)>)
    with scenarios {
  lines = run.entries.map(entry => run.line(entry)).filter(line => not line.is_empty())
  var padded = copy lines
  for (place, blank) in strays { padded.insert(Int(place) % (padded.size + 1), blank.text) }

  with_tool(run.network_file(), () => {
    for name in ["plain", "padded"] { write_file(name, Model {}.history_file()) }
    expect run_command("net --history padded", input: padded.join("\n"))
      == run_command("net --history plain", input: lines.join("\n"))
    expect read_file("padded") == read_file("plain")
  })
}

test "a path that can't be printed is an error" with scenarios {
  with_tool(() => {
    process = start_command("net")
    process.close_output()
    process.type_text("W2XYZ\n/done\n")
    expect process.wait_for_exit(1m) == 3
    expect read_file(default_history) is none
  })
}
