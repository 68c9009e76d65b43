fn review_of(path: Str, more_lines: Str = "") -> Text {
  net = network.parse("ceiling 7\nalias AREA\nstation K1ABC\nstation W2XYZ\n{more_lines}")
  describe(path.words().map(word => net.parse_hop(word)), net)
}

test "a good path shows its hops and its stations" {
  expect review_of("K1ABC AREA-5 W2XYZ").lines()
    == ["  Path:        K1ABC AREA-5 W2XYZ", "  Hops:        7 of 7", "  Reaches:     K1ABC W2XYZ"]
}

test "every problem with a path is shown at once" {
  expect review_of("N0NEW AREA-6 AREA-0 W2XYZ").lines() == [
    "  Path:        N0NEW AREA-6 AREA-0 W2XYZ",
    "  Hops:        8 of 7, OVER THE CEILING",
    "  Reaches:     N0NEW",
    "  Not heard:   N0NEW",
    "  Stops at:    AREA-0, which has run out",
    "  UNREACHABLE: W2XYZ",
  ]
}

test "a spent alias gets a warning even if no station follows it" {
  expect review_of("AREA-0 AREA-2").lines() == [
    "  Path:        AREA-0 AREA-2",
    "  Hops:        2 of 7",
    "  Reaches:     none",
    "  Stops at:    AREA-0, which has run out",
  ]
}

const line_of_two = """
  home N0CALL
  repeater W2XYZ AREA
  repeater K1ABC AREA
  hears W2XYZ N0CALL
  hears K1ABC W2XYZ
  hears N0CALL W2XYZ
  """

test "with a home, an empty path shows who hears it" {
  expect review_of("", line_of_two).lines()[2..] == ["  Reaches:     W2XYZ", "  Relayed by:  none"]
  expect review_of("", "home N0CALL").lines()[2..] == ["  Reaches:     none", "  Relayed by:  none"]
}

test "steps are numbered along the whole path, and a home's rows come before the warnings" {
  expect review_of("W2XYZ AREA-6 N0CALL AREA-0 K1ABC", line_of_two).lines() == [
    "  Path:        W2XYZ AREA-6 N0CALL AREA-0 K1ABC",
    "  Hops:        9 of 7, OVER THE CEILING",
    "  Reaches:     W2XYZ",
    "  Relayed by:  W2XYZ K1ABC",
    "  Dies at:     AREA-6, as nobody relays hop 3",
    "  Not heard:   N0CALL",
    "  Stops at:    AREA-0, which has run out",
    "  UNREACHABLE: K1ABC",
  ]
}
