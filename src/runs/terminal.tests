// Runs at a terminal: editing, completing, recalling and confirming.
import server/scenarios { read_file, run_command, write_file }
import ../main {
  default_history, example_network, exchange, expect_ending, expect_path, pipe, press,
  start_at_terminal, start_confirming, with_tool,
}

test "the README's first example runs as shown" with scenarios {
  with_tool(example_network, () => {
    app = start_at_terminal()
    press(
      app,
      "k1abc-7 area-3\r\r",
      """
        The ceiling is 7 hops. An empty line finishes the path. /help says more.
        hop> k1abc-7 area-3
          Path:        K1ABC-7 AREA-3
          Hops:        4 of 7
          Reaches:     K1ABC-7
        hop>
        Save and use K1ABC-7 AREA-3? [y/n]
        """,
    )
    expect_ending(app, "y\r", 0, "K1ABC-7,AREA-3\n")
  })
}

test "at a terminal, a path is printed only once it's confirmed" with scenarios {
  arguments = each("net", "TERM=dumb net")
  with_tool(() => {
    app = start_at_terminal(arguments)
    press(app, "w2xyz\r", "Reaches:     W2XYZ\nhop>")
    press(app, "\r", "Save and use W2XYZ? [y/n]")
    press(app, "n\r", "hop>")
    press(app, "area-2\r", "3 of 5\n  Reaches:     W2XYZ\nhop>")
    press(app, "\r", "Save and use W2XYZ AREA-2? [y/n]")
    app.type_text("\r")
    expect app.wait_for_exit(1s) is none
    expect_ending(app, "y\r", 0, "W2XYZ,AREA-2\n")
    expect read_file(default_history) == "W2XYZ AREA-2\n"
  })
}

test "only a yes confirms a path" with scenarios {
  arguments = each("net", "TERM=dumb net")
  answer = each("no", "N", "yy", "yes please", "1", "W2XYZ")
  with_tool(() => {
    app = start_confirming(arguments, "RELAY")
    app.type_text("{answer}\r")
    expect app.wait_for_exit(1s) is none
    expect app.stdout() == "" and read_file(default_history) is none
  })
}

test "Ctrl-C and Ctrl-D leave without a path, at either question" with scenarios {
  key = each("\u{3}", "\u{4}")
  is_confirming = each(false, true)
  with_tool(() => {
    app = start_at_terminal()
    press(app, "w2xyz\r", "Reaches:     W2XYZ\nhop>")
    if is_confirming { press(app, "\r", "[y/n]") }
    expect_ending(app, key, 1, "")
    expect read_file(default_history) is none
  })
}

test "at a terminal, mistakes can be put right" with scenarios {
  with_tool(() => {
    app = start_at_terminal()
    press(app, "area-0 w2xyz-\r", "with no leading zero.\nhop> area-0 w2xyz-")
    press(app, "\u{7f}\r", "UNREACHABLE: W2XYZ\nhop>")
    press(app, "/done\r", "a station after an alias that has run out.\nhop>")
    press(app, "/clear\rrelay\r\r", "Save and use RELAY? [y/n]")
    expect_ending(app, "y\r", 0, "RELAY\n")
  })
}

test "a pasted path of several lines is one entry, and confirms nothing" with scenarios {
  with_tool(() => {
    app = start_at_terminal()
    exchange(
      app,
      "\u{1b}[200~w2xyz\r\rarea-2\r\n\u{1b}[201~",
      "Path:        W2XYZ AREA-2\n",
      "hop>",
    )
    expect_ending(app, "/quit\r", 1, "")
  })
}

test "Tab completes a hop, or lists the choices" with scenarios {
  with_tool(() => {
    app = start_at_terminal()
    press(app, "xz\t", "hop> W2XYZ")
    press(app, " ar-2\t", "hop> W2XYZ AREA-2")
    press(app, " abc\t", "hop> W2XYZ AREA-2 abc\n     K2ABC    K1ABC-7")
    press(app, "\t\t\r\r", "Reaches:     W2XYZ K1ABC-7\nhop>")
  })
}

test "neither /find nor Tab offers an alias with a malformed count" with scenarios {
  with_tool(() => {
    outcome = pipe("/find ar-03\nrelay\n")
    expect_path(outcome, "RELAY")
    expect outcome.stderr.starts_with("Nothing matches.\n") and read_file("past") == "RELAY\n"

    app = start_at_terminal()
    press(app, "ar-03\t ar-\t", "hop> ar-03 AREA-")
  })
}

test "Up recalls the paths of earlier runs, and not this run's entries" with scenarios {
  with_tool(() => {
    expect run_command("net", input: "/history").stderr.starts_with("There are no earlier paths.")
    for input in ["W2XYZ AREA-2", "RELAY"] { _ = run_command("net", input: input) }

    app = start_at_terminal()
    press(app, "k2abc\r", "Reaches:     K2ABC\nhop>")
    press(app, "\u{1b}[A", "hop> RELAY")
    press(app, "\u{1b}[A", "hop> W2XYZ AREA-2")
    press(app, "\r\r", "Save and use K2ABC W2XYZ AREA-2? [y/n]")
    expect_ending(app, "y\r", 0, "K2ABC,W2XYZ,AREA-2\n")
  })
}

test "a path that's longer than the screen is recalled whole" with scenarios {
  hops = List.filled_by(500, number => "K{number}AB")
  with_tool("ceiling 500", () => {
    write_file("past", hops.join(" "))
    app = start_at_terminal("net --history past")
    exchange(app, "\u{1b}[A", "500 of 500\n", "hop>")
    exchange(app, "", "", "[y/n]")
    expect_ending(app, "y\r", 0, hops.join(",") + "\n")
  })
}
