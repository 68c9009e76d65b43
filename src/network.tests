fn problem(text: Str) -> Text {
  _ = parse(text) catch invalid { return invalid.message }
  "none"
}

test "a file may have comments, repeats, lower case, CR LF and a byte-order mark" {
  network = parse(
    "\u{feff}# Our network\r\nceiling 7\r\n\nstation w2xyz  # on the hill\n"
      + "alias AREA\nAlias area\n\tstation K1ABC-7\nstation W2XYZ"
  )
  expect network.ceiling == 7
  expect network.aliases == ["AREA"]
  expect network.heard.keys() == ["W2XYZ", "K1ABC-7"]
}

test "a file has exactly one ceiling" {
  expect problem(each("", "alias AREA")) == "there's no line such as ceiling 7"
  expect problem("ceiling 7\nceiling 7") == "line 2: the ceiling is given twice"
  expect problem("ceiling " + each("0", "-1", "seven", "99999999999999999999"))
    == "line 1: the ceiling must be a whole number, 1 or more"
}

test "a bad line is reported by its number" {
  expect problem("ceiling 7\n" + each("K1ABC", "station", "station K1ABC W2XYZ"))
    == "line 2: expected ceiling NUMBER, alias NAME or station CALLSIGN"
  expect problem("ceiling 7\nalias AREA-3")
    == "line 2: an alias is listed as letters and digits, without a count"
  expect problem("ceiling 7\nstation K1/ABC")
    == "line 2: a name has only the letters A to Z and digits"
  expect problem("ceiling 7\nstation AREA-1\nalias AREA")
    == "line 2: AREA is listed as both a station and an alias"
}

test "a name that isn't listed has to look like a callsign" {
  network = parse("ceiling 7\nalias AREA\nstation HILLTOP")
  expect network.parse_hop("AREA-3") == :alias("AREA", 3)
  expect network.parse_hop("HILLTOP") == :station("HILLTOP")
  expect network.parse_hop("2E0XYZ-9") == :station("2E0XYZ-9")
  expect network.parse_hop(each("ARAE-3", "WIDE2-2", "HILLTOP-1", "3")) fails UnknownName {}
}

test "a damaged file never gives a station that can't be typed" (position: u8, byte: u8) {
  var bytes = copy "ceiling 7 # hops\nalias AREA\nstation K1ABC-7\nstation AREB\n".bytes
  bytes[Int(position) % bytes.size] = byte
  network = parse(bytes.utf8_lossy()) catch _ { return }
  for callsign in network.heard { expect network.parse_hop(callsign) == :station(callsign) }
}
