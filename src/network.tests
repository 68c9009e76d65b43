fn problem(text: Str) -> Text {
  _ = parse(text) catch invalid { return invalid.message }
  "none"
}

test "a file may have comments, repeats, lower case, CR LF and a byte-order mark" {
  network = parse(
    "\u{feff}# Our network\r\nceiling 7\r\n\nstation w2xyz  # on the hill\n"
      + "alias AREA\nAlias area\n\tstation K1ABC-7\nstation W2XYZ"
  )
  expect network.ceiling == 7
  expect network.aliases == ["AREA"]
  expect network.heard.keys() == ["W2XYZ", "K1ABC-7"]
}

test "a file has exactly one ceiling" {
  expect problem(each("", "alias AREA")) == "there's no line such as ceiling 7"
  expect problem("ceiling 7\nceiling 7") == "line 2: the ceiling is given twice"
  expect problem("ceiling " + each("0", "-1", "seven", "99999999999999999999"))
    == "line 1: the ceiling must be a whole number, 1 or more"
}

test "a bad line is reported by its number" {
  expect problem("ceiling 7\n" + each("K1ABC", "station", "station K1ABC W2XYZ"))
    == "line 2: expected ceiling NUMBER, alias NAME or station CALLSIGN, "
      + "or a home, hears or repeater line"
  expect problem("ceiling 7\nalias AREA-3")
    == "line 2: an alias is listed as letters and digits, without a count"
  expect problem("ceiling 7\nstation K1/ABC")
    == "line 2: a name has only the letters A to Z and digits"
  expect problem("ceiling 7\nstation AREA-1\nalias AREA")
    == "line 2: AREA is listed as both a station and an alias"
}

// What may follow a line's words. Some of these leave text after a CR, and so spoil the line.
table Tail        | text: Str        | is_good: Bool {
  nothing         | ""               | true
  comment         | " # most"        | true
  crlf            | "\r"             | true
  blanks          | " # most\r \t\r" | true
  page_break      | "\u{c}\r\r"      | true
  late_comment    | "\r# most"       | false
  late_page_break | "\r\u{c}"        | false
  late_wide_space | " #\r\u{a0}"     | false
  late_line       | "\ralias Z"      | false
  hidden_line     | " #\r \ralias Z" | false
}

test "however its lines end, a file is read whole or refused at the first that's spoiled" {
  lines = ["ceiling 3", "", "alias SS1N"]
  tails = lines.map(_ => each(Tail.all))
  text = List.filled_by(lines.size, at => lines[at] + tails[at].text).join("\n") + each("", "\n")
  if tails.find_where(tail => not tail.is_good) is some(at) {
    expect problem(text).starts_with("line {at + 1}: there's text after a carriage return")
  } else {
    expect parse(text) == parse(lines.join("\n"))
  }
}

test "a carriage return can't come before a line's words, or between them" {
  expect problem("alias AREA\n" + each("\rceiling 7", "ceiling\r7", "ceiling 7\ralias AREA"))
    .starts_with("line 2: there's text after a carriage return")
}

test "a name that isn't listed has to look like a callsign" {
  network = parse("ceiling 7\nalias AREA\nstation HILLTOP")
  expect network.parse_hop("AREA-3") == :alias("AREA", 3)
  expect network.parse_hop("HILLTOP") == :station("HILLTOP")
  expect network.parse_hop("2E0XYZ-9") == :station("2E0XYZ-9")
  expect network.parse_hop(each("ARAE-3", "WIDE2-2", "HILLTOP-1", "3")) fails UnknownName {}
}

test "a damaged file never gives a station that can't be typed" (position: u8, byte: u8) {
  var bytes = copy "ceiling 7 # hops\nalias AREA\nstation K1ABC-7\nstation AREB\n".bytes
  bytes[Int(position) % bytes.size] = byte
  network = parse(bytes.utf8_lossy()) catch _ { return }
  for callsign in network.heard { expect network.parse_hop(callsign) == :station(callsign) }
}

test "lines about one station add up, in any order and case" {
  network = parse(
    "hears hilltop base  # on a good day\nRepeater HILLTOP area\nHEARS HILLTOP W2XYZ BASE\n"
      + "repeater hilltop WIDE2\nrepeater hilltop\nrepeater w2xyz\nhears base w2xyz\n"
      + "ceiling 7\nalias AREA\nalias WIDE2\nstation HILLTOP\nstation W2XYZ\nHome base"
  )
  expect network.coverage == Coverage {
    home: "BASE",
    listeners: Map.of_pairs([
      ("BASE", Set.of(["HILLTOP"])),
      ("W2XYZ", Set.of(["HILLTOP", "BASE"])),
    ]),
    repeaters: Map.of_pairs([("HILLTOP", Set.of(["AREA", "WIDE2"])), ("W2XYZ", Set())]),
  }
}

test "a home line doesn't make home a heard station" {
  network = parse("ceiling 7\nhome BASE")
  expect network.heard.is_empty()
  expect network.parse_hop("BASE") fails UnknownName {}
  expect parse("ceiling 7\nhome BASE\nstation BASE").parse_hop("BASE") == :station("BASE")
}

test "home is given once, and written like any station" {
  expect problem("ceiling 7\nhome N0CALL\nhome " + each("N0CALL", "W2XYZ"))
    == "line 3: home is given twice"
  expect problem("ceiling 7\nhome N0/CALL")
    == "line 2: a name has only the letters A to Z and digits"
  expect problem("ceiling 7\nhome N0CALL-07")
    == "line 2: a dash must be followed by a number, with no leading zero"
  expect problem("ceiling 7\nhome AREA-1\nalias AREA")
    == "line 2: AREA is listed as both a station and an alias"
}

test "hears and repeater need a home" {
  line = each("hears W2XYZ W2XYZ", "repeater W2XYZ")
  expect problem("ceiling 7\n{line}\nstation W2XYZ\nrepeater W2XYZ")
    == "line 2: hears and repeater need a line such as home N0CALL"
}

test "a home, hears or repeater line has each name in its proper place" {
  (line, message) = each(
    ("home", "expected home CALLSIGN"),
    ("home N0CALL W2XYZ", "expected home CALLSIGN"),
    ("hears", "expected hears CALLSIGN, and the stations it hears"),
    ("hears W2XYZ # N0CALL", "expected hears CALLSIGN, and the stations it hears"),
    ("repeater", "expected repeater CALLSIGN, and any aliases"),
    ("hears K9NEW W2XYZ", "K9NEW isn't home or a listed station"),
    ("hears W2XYZ N0CALL N0CALL-1", "N0CALL-1 isn't home or a listed station"),
    ("hears W2XYZ AREA", "AREA isn't home or a listed station"),
    ("repeater AREA", "AREA isn't home or a listed station"),
    ("repeater W2XYZ N0CALL", "N0CALL isn't a listed alias"),
    ("repeater W2XYZ AREA AREA-2", "AREA-2 isn't a listed alias"),
  )
  expect problem("ceiling 7\n{line}\nhome N0CALL\nalias AREA\nstation W2XYZ\nhears LATER W2XYZ")
    == "line 2: {message}"
}
