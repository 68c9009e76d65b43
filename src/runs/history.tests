// Runs that read, save or go without the history file.
import file_details
import io
import server/scenarios {
  CommandResult, check_all_or_nothing, check_concurrent, read_file, run_command, write_file,
}
import ../main {
  car_network, default_history, example_network, expect_ending, expect_no_path, expect_path, pipe,
  refusal, run_without_entries, start_confirming, with_tool,
}
import ../model { Run }

test "the history is under XDG_STATE_HOME, or else HOME, and one of them is needed" with scenarios {
  with_tool(has_home_variable: false, () => {
    expect run_command("HOME=/home/op XDG_STATE_HOME=/state net", input: "RELAY").exit_code == 0
    expect read_file("/state/relay-path/history") == "RELAY\n"
    expect read_file(default_history) is none

    homeless = run_command("net", input: "RELAY")
    expect homeless.exit_code == 2
      and homeless.stderr.contains("name a history file with --history")
  })
}

test "each path is saved once, with the newest last" with scenarios {
  with_tool(() => {
    write_file("past", "AREA-1\nRELAY")
    for input in ["w2xyz,area-2", "AREA-1"] { expect pipe(input).exit_code == 0 }

    expect read_file("past") == "RELAY\nW2XYZ AREA-2\nAREA-1\n"
  })
}

test "a recalled path becomes the newest" with scenarios {
  with_tool(example_network, () => {
    write_file("past", "AREA-1\nRELAY\nW2XYZ AREA-2\n")
    expect_path(pipe("hilltop\n/recall 3\n"), "AREA-1")

    later = pipe("/history\n/recall 2\n")
    expect_path(later, "W2XYZ,AREA-2")
    expect later.stderr.starts_with("   3  RELAY\n   2  W2XYZ AREA-2\n   1  AREA-1\n")
  })
}

test "a history that was edited by hand keeps its lines, even those that can't be used"
    with scenarios {
  with_tool(() => {
    write_file("past", "\u{feff}w2xyz, area-1\r\nZONE-2\r\n\r\n \nRELAY")
    expect_path(pipe("/recall 3"), "W2XYZ,AREA-1")
    expect read_file("past") == "w2xyz, area-1\nZONE-2\n\n \nRELAY\nW2XYZ AREA-1\n"
  })
}

test "two runs at once both keep their paths" with scenarios {
  with_tool(() => check_concurrent("net", "net", first_input: "RELAY", second_input: "AREA-2"))
}

test "runs that are open at once keep each other's paths" with scenarios {
  with_tool(() => {
    write_file("past", "AREA-1\n")
    first = start_confirming("net --history past", "RELAY")
    second = start_confirming("net --history past", "W2XYZ")
    expect pipe("AREA-2").exit_code == 0
    expect_ending(second, "YES\r", 0, "W2XYZ\n")
    expect_ending(first, "y\r", 0, "RELAY\n")
    expect read_file("past") == "AREA-1\nAREA-2\nW2XYZ\nRELAY\n"
  })
}

test "whatever fails, the history is the old one or the new one" with scenarios {
  with_tool(() => {
    write_file("past", "RELAY\nAREA-1\n")
    check_all_or_nothing("net --history past", input: "RELAY")
  })
}

test "a path that can't be saved is still printed, but that's an error" with scenarios {
  (input, line) = each(("RELAY", "RELAY"), ("hilltop wide2-2\n", "HILLTOP,WIDE2-2"))
  with_tool(example_network, () => {
    outcome = run_command("net --history nowhere/past", input: input)
    expect_path(outcome, line, exit_code: 3)
    expect outcome.stderr.contains("the path wasn't saved")
  })
}

test "a path is still printed if the home folder is read-only" with scenarios {
  with_tool(() => {
    scenarios.main_host().run_function(() => {
      io.make_folders("/home/op")
      file_details.chmod("/home/op", 0o555)
    })

    outcome = run_command("net", input: "RELAY")
    expect_path(outcome, "RELAY", exit_code: 3)
    expect outcome.stderr.contains("the path wasn't saved")
  })
}

test "a history that isn't text is reported, and left alone" with scenarios {
  with_tool(() => {
    write_file("past", [0xff, '\n'])
    outcome = pipe("RELAY")
    expect_no_path(outcome, 2)
    expect scenarios.read_file_bytes("past") == [0xff, '\n']
  })
}

test "a history that's damaged during a run is left alone" with scenarios {
  with_tool(() => {
    app = start_confirming("net --history past", "RELAY")
    write_file("past", [0xff, '\n'])
    expect_ending(app, "y\r", 3, "RELAY\n")
    expect scenarios.read_file_bytes("past") == [0xff, '\n']
  })
}

test "the network file is never used as the history" with scenarios {
  with_tool(() => {
    expect run_command("net --history ./net", input: "RELAY")
      == refusal("the history can't be kept in the network file")
  })
}

test "another network file is refused as the history, and still works" with scenarios {
  (options, name) = each(("--history car", "car"), ("", default_history))
  with_tool(example_network, () => {
    write_file(name, car_network)

    expect run_without_entries("net {options}")
      == refusal("{name}: it looks like a network file, since it has a ceiling line")
    expect read_file(name) == car_network

    outcome = run_command("{name} --history past", input: "k9car wide2-1\n")
    expect_path(outcome, "K9CAR,WIDE2-1")
  })
}

test "a network file whose lines end in a bare CR is refused as the history" with scenarios {
  car = "# The car.\rceiling 3\ralias SS1N\r"
  with_tool(example_network, () => {
    write_file("car", car)
    expect run_command("net --history car", input: "hilltop\n")
      == refusal("car: it looks like a network file, since it has a ceiling line")
    expect read_file("car") == car
  })
}

table TextLine | text: Str                      | is_ceiling: Bool {
  plain        | "ceiling 7"                    | true
  padded       | "\t CeiLing\u{c}007 \r"        | true
  commented    | "ceiling 1#most"               | true
  highest      | "CEILING 9223372036854775807"  | true
  before_cr    | "ceiling 3 # most\ralias SS1N" | true
  after_cr     | "# The car.\rceiling 3"        | true
  across_cr    | "ceiling\r3"                   | false
  zero         | "CEILING 0"                    | false
  too_high     | "CEILING 9223372036854775808"  | false
  signed       | "ceiling +7"                   | false
  longer       | "CEILING 7 W2XYZ"              | false
  later        | "W2XYZ CEILING 7"              | false
  in_comment   | "# ceiling 7"                  | false
  no_number    | "ceiling # 7"                  | false
  other        | "alias AREA"                   | false
  empty        | ""                             | false
}

test "a text file is taken as the history unless it has a ceiling line, and then it's untouched"
    with scenarios {
  lines = [each(TextLine.all), each(TextLine.all)]
  text = each("", "\u{feff}") + lines.map(line => line.text).join("\n")
  with_tool(() => {
    write_file("past", text)
    outcome = pipe("RELAY")
    if lines.any(line => line.is_ceiling) {
      expect_no_path(outcome, 2)
      expect read_file("past") == text
      expect outcome.stderr.contains("past: it looks like a network file")
    } else {
      expect_path(outcome, "RELAY")
    }
  })
}

test "a history that becomes a network file during a run is left alone" with scenarios {
  with_tool(() => {
    app = start_confirming("net --history past", "RELAY")
    write_file("past", car_network)
    expect_ending(app, "y\r", 3, "RELAY\n")
    expect app.terminal_output().contains("wasn't saved: past: it looks like a network file")
    expect read_file("past") == car_network
  })
}

test "a history is refused even if its ceiling line was saved as a path" with scenarios {
  with_tool("ceiling 2\nstation CEILING\nstation 7", () => {
    saved = pipe("ceiling 7")
    expect_path(saved, "CEILING,7")

    later = pipe("7")
    expect later.exit_code == 2 and later.stderr.contains("looks like a network file")
    expect read_file("past") == "CEILING 7\n"
  })
}

test "a history may have paths through a station named CEILING" with scenarios {
  with_tool(concat([example_network, "station CEILING\n"]), () => {
    write_file("past", "CEILING\nCEILING AREA-2\nHILLTOP\n")
    expect_path(pipe("/recall 2\nw2xyz\n"), "CEILING,AREA-2,W2XYZ")
  })
}

test "with /dev/null as the history, a path is printed with no complaint" with scenarios {
  with_tool(example_network, () => {
    expect run_command("net --history /dev/null", input: "hilltop wide2-2\n") == CommandResult {
      stdout: "HILLTOP,WIDE2-2\n",
      stderr: "  Path:        HILLTOP WIDE2-2\n  Hops:        3 of 7\n  Reaches:     HILLTOP\n",
    }
  })
}

test "without a history, a run is like one with an empty history, but saves nothing" (run: Run)
    with scenarios {
  with_tool(run.network_file(), () => {
    write_file(default_history, "RELAY\n")
    expect run_command("net --history /dev/null", input: run.input())
      == run_command("net --history fresh", input: run.input())
    expect read_file(default_history) == "RELAY\n"
  })
}

test "without a history, a terminal still asks" with scenarios {
  with_tool(() => {
    app = start_confirming(each("", "TERM=dumb ") + "net --history /dev/null", "RELAY")
    expect app.stdout() == ""
    expect_ending(app, "y\r", 0, "RELAY\n")
    expect read_file(default_history) is none
  })
}
