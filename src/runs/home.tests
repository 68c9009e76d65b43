// Runs on a network that has a home: where a message really goes, and /route.
import random
import server/scenarios { CommandResult, run_command, write_file }
import ../home_model { World }
import ../main {
  coverage_network, expect_ending, expect_last_messages, expect_no_path, expect_path, pipe, press,
  start_at_terminal, with_tool,
}

test "with a home, the review shows where an alias really goes" with scenarios {
  with_tool(coverage_network, () => {
    outcome = pipe("wide2-3\n")
    expect_path(outcome, "WIDE2-3")
    expect_last_messages(outcome, [
      "  Path:        WIDE2-3",
      "  Hops:        3 of 3",
      "  Reaches:     HILLTOP K1ABC-7 K9CAR N3QRP-1 VE3AA W2XYZ",
      "  Relayed by:  HILLTOP K1ABC-7 N3QRP-1",
      "  Dies at:     WIDE2-3, as nobody relays hop 3",
    ])
  })
}

test "a path that dies is still accepted" with scenarios {
  with_tool(coverage_network, () => {
    outcome = pipe("k9car ve3aa\n")
    expect_path(outcome, "K9CAR,VE3AA")
    expect_last_messages(outcome, [
      "  Reaches:     HILLTOP K1ABC-7 K9CAR",
      "  Relayed by:  none",
      "  Dies at:     K9CAR, as nobody relays hop 1",
    ])
  })
}

test "a station that's flagged isn't listed as reached, though it hears a relay" with scenarios {
  with_tool(coverage_network, () => {
    outcome = pipe("area area-0 w2xyz\n")
    expect_no_path(outcome, 1)
    expect_last_messages(outcome, [
      "  Reaches:     HILLTOP K1ABC-7 K9CAR",
      "  Relayed by:  HILLTOP",
      "  Stops at:    AREA-0, which has run out",
      "  UNREACHABLE: W2XYZ",
      "The path is refused: it has a station after an alias that has run out.",
    ])
  })
}

test "a home changes just the model's rows, and never the total, the flags or the outcome" (
  seed: u64,
) with scenarios {
  var rng = random.new(seed)
  world = World.draw(edit rng)
  with_tool(world.network_file(edit rng), () => {
    write_file("homeless", world.homeless_lines().join("\n"))
    for _ in 0..8 {
      path = home_model.draw_path(edit rng)
      var expected = run_command("homeless", input: path.join(" "))
      rows = expected.stderr.lines().map(row => "{row}")
      expected.stderr = (rows[..2] + world.rows(path) + rows[3..]).join("\n") + "\n"
      expect run_command("net", input: path.join(" ")) == expected
    }
  })
}

test "a route takes the place of the path" with scenarios {
  with_tool(coverage_network, () => {
    outcome = pipe("area-1\n/route g0far\n")
    expect_path(outcome, "HILLTOP,W2XYZ,VE3AA")
    expect_last_messages(outcome, [
      "  Reaches:     G0FAR HILLTOP K1ABC-7 K9CAR VE3AA W2XYZ",
      "  Relayed by:  HILLTOP W2XYZ VE3AA",
    ])
  })
}

test "of two routes as short, the one whose first hop comes first is taken" with scenarios {
  net = """
    ceiling 3
    home N0CALL
    station K2B
    station K1A
    station K3C
    station K9Z
    station G0FAR
    repeater K2B
    repeater K1A
    repeater K3C
    repeater K9Z
    hears K2B N0CALL
    hears K1A N0CALL
    hears K3C K2B
    hears K9Z K1A
    hears G0FAR K3C K9Z
    hears N0CALL G0FAR
    """
  with_tool(net, () => {
    outcome = pipe("/route g0far\n")
    expect_path(outcome, "K1A,K9Z")
    expect_last_messages(outcome, ["  Reaches:     G0FAR K1A K2B K9Z", "  Relayed by:  K1A K9Z"])
  })
}

test "a route that can't be made ends a piped run" with scenarios {
  (input, message) = each(
    ("/route zl1far\n", "ZL1FAR needs 4 hops, and the ceiling is 3."),
    ("/route w1out\n", "No path reaches W1OUT."),
    ("hilltop\n/route k1abc-7\n", "K1ABC-7 hears you directly."),
  )
  with_tool(coverage_network, () => {
    outcome = pipe(input)
    expect_no_path(outcome, 1)
    expect_last_messages(outcome, [message])
  })
}

test "at a terminal, a route can be completed, edited, saved and recalled" with scenarios {
  with_tool(coverage_network, () => {
    app = start_at_terminal("net --history past")
    press(app, "/route g0\t", "hop> /route G0FAR")
    press(app, "\r", "Relayed by:  HILLTOP W2XYZ VE3AA\nhop>")
    press(app, "/route w1out\r", "No path reaches W1OUT.\nhop>")
    press(app, "/undo\rarea\r\r", "Save and use HILLTOP W2XYZ AREA? [y/n]")
    expect_ending(app, "y\r", 0, "HILLTOP,W2XYZ,AREA\n")
    expect_path(pipe("/recall 1"), "HILLTOP,W2XYZ,AREA")
  })
}

test "a route is the first path that the model finds by trying them all" (seed: u64)
    with scenarios {
  var rng = random.new(seed)
  world = World.draw(edit rng)
  with_tool(world.network_file(edit rng), () => {
    for station in home_model.stations {
      outcome = run_command("net", input: "/route {station}")
      match world.route(station) {
        :path(path) => {
          expect_path(outcome, "{path.join(",")}")
          expect outcome.stderr.lines()[2..].join("\n") == world.rows(path).join("\n")
        }
        :mistake(message) => expect outcome == CommandResult { exit_code: 1, stderr: "{message}\n" }
      }
    }
  })
}
