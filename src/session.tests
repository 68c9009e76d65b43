fn after(lines: [Str]) -> Session {
  var session = Session.new(network.parse("ceiling 4\nalias AREA\nstation K1ABC\nstation W2XYZ"), [
    "ZONE-2", "AREA-5", "K1ABC AREA-2",
  ])
  for line in lines { _ = session.enter(line) }
  session
}

fn Session.path(self) -> Text { @hops.map(each_hop => each_hop.text()).join(" ") }

fn Session.mistake(edit self, line: Str) -> Text {
  _ = @enter(line) catch mistake { return mistake.message }
  "none"
}

test "entries add hops in order, in capitals, split at spaces or commas" {
  expect after(["k1abc", " area-2, W2XYZ,,\tn0new "]).path() == "K1ABC AREA-2 W2XYZ N0NEW"
}

test "each change shows the whole path" {
  var session = after(["K1ABC AREA-1"])
  reply = session.enter(each("AREA-2", "/undo", "/clear"))
  expect reply is :shown(text) and text == review.describe(session.hops, session.net)
}

test "undo removes one hop, and clear removes them all" {
  expect after(["K1ABC AREA-2", "/undo"]).path() == "K1ABC"
  expect after(["/undo", "K1ABC AREA-2", "/clear", "W2XYZ"]).path() == "W2XYZ"
}

test "an entry with a mistake adds nothing" {
  var session = after(["K1ABC"])
  expect session.mistake("W2XYZ AREA-02")
    == "Can't use AREA-02: a dash must be followed by a number, with no leading zero."
  expect session.mistake("W2XYZ ZONE-2")
    == "Can't use ZONE-2: it isn't an honored alias, a heard station or a callsign."
  expect session.mistake(each("/", "/undo 2", "/nope")) == "No such command. Try /help."
  expect session.path() == "K1ABC"
}

test "a refused path can be mended and then finished" {
  finish = each("", "  ", "/done")
  var session = after([])
  expect session.mistake(finish) == "The path is refused: it has no hops."

  _ = session.enter("AREA-0 K1ABC AREA-4")
  expect session.mistake(finish) == "The path is refused: it takes 5 hops, and the ceiling is 4."

  _ = session.enter("/undo")
  expect session.mistake(finish)
    == "The path is refused: it has a station after an alias that has run out."

  _ = session.enter("/undo")
  expect session.enter(finish) is :finished(path) and path.hops == [:alias("AREA", 0)]
}

test "any line is either answered or refused" (line: Text) {
  var session = after(["K1ABC"])
  _ = session.enter(line) catch _ { expect session.path() == "K1ABC" }
}

test "find lists the matches, and leaves the path alone" {
  var session = after(["K1ABC"])
  expect session.enter("/find xy") is :shown("  W2XYZ")
  expect session.enter("/find") is :shown("  AREA\n  K1ABC\n  W2XYZ")
  expect session.enter("/find q") is :shown("Nothing matches.")
  expect session.path() == "K1ABC"
}

test "earlier paths are numbered from the newest, and recalling one replaces the path" {
  var session = after(["W2XYZ"])
  expect session.enter("/history") is :shown("   3  ZONE-2\n   2  AREA-5\n   1  K1ABC AREA-2")
  expect session.mistake("/recall " + each("0", "4", "-1", "x"))
    == "No earlier path has that number. Try /history."
  expect after(["W2XYZ", "/recall 1"]).path() == "K1ABC AREA-2"
}

test "a recalled path is judged by today's network" {
  var session = after(["/recall 2"])
  expect session.mistake("") == "The path is refused: it takes 5 hops, and the ceiling is 4."
  expect session.mistake("/recall 3")
    == "Can't use ZONE-2: it isn't an honored alias, a heard station or a callsign."
}

test "a route needs a home, and help lists the command" {
  var session = after(["K1ABC"])
  expect session.mistake("/route " + each("W2XYZ", "NOBODY")) == "The network file has no home."
  expect session.path() == "K1ABC"
  expect session.enter("/help") is :shown(text) and text.contains("/route CALL")
}

const coverage_network: [u8] = embed "../coverage.example"

test "a route that can't be made says why, and leaves the path as it was" {
  (line, message) = each(
    ("/route n0call", "Can't route to N0CALL."),
    ("/route k9new", "Can't route to K9NEW."),
    ("/route area", "Can't route to AREA."),
    ("/route hilltop", "HILLTOP hears you directly."),
    ("/route w1out", "No path reaches W1OUT."),
    ("/route zl1far", "ZL1FAR needs 4 hops, and the ceiling is 3."),
    ("/route", "No such command. Try /help."),
    ("/route w2xyz ve3aa", "No such command. Try /help."),
  )
  more_lines = each("", "station N0CALL\nhears N0CALL N0CALL")
  var session = Session.new(network.parse(coverage_network.utf8_lossy() + more_lines), [])
  _ = session.enter("AREA-1")
  expect session.mistake(line) == message
  expect session.path() == "AREA-1"
}
