// Runs that take or refuse a network file. src/network.tests tries the parser itself.
import server/scenarios { run_command, write_file }
import ../main { expect_path, pipe, refusal, with_tool }

test "a network file that can't be used is reported" with scenarios {
  with_tool(() => {
    write_file("bad", "hello")
    expect run_command("gone") == refusal("gone: no such file or folder")
    expect run_command("bad") == refusal(
      "bad: line 1: expected ceiling NUMBER, alias NAME or station CALLSIGN, "
        + "or a home, hears or repeater line"
    )
  })
}

test "a repeater for an alias that isn't listed refuses the file" with scenarios {
  net = "ceiling 7\nhears HILLTOP N0CALL\nrepeater HILLTOP WIDE1\nalias WIDE2\nstation HILLTOP\n"
    + "home N0CALL\n"
  with_tool(net, () => {
    expect pipe("hilltop\n") == refusal("net: line 3: WIDE1 isn't a listed alias")
  })
}

test "a network file with a line after a bare carriage return is refused" with scenarios {
  (net, number) = each(
    ("ceiling 3 # most\ralias SS1N\r", 1),
    ("ceiling 3\r\nstation W2XYZ\r\n# aliases\ralias SS1N\r\n", 3),
  )
  with_tool(net, () => {
    expect pipe("ss1n-7\n") == refusal(
      "net: line {number}: "
        + "there's text after a carriage return, so end each line with LF or CRLF"
    )
  })
}

test "a carriage return may come among the blanks at the end of a line" with scenarios {
  with_tool("ceiling 3 # most\r\nalias SS1N # state\r \r\nstation W2XYZ\r", () => {
    expect_path(pipe("ss1n-2 w2xyz\n", `--format '{path} ({hops})'`), "SS1N-2,W2XYZ (3)")
  })
}
