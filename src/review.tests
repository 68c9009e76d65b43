fn review_of(path: Str) -> Text {
  net = network.parse("ceiling 7\nalias AREA\nstation K1ABC\nstation W2XYZ")
  describe(path.words().map(word => net.parse_hop(word)), net)
}

test "a good path shows its hops and its stations" {
  expect review_of("K1ABC AREA-5 W2XYZ").lines()
    == ["  Path:        K1ABC AREA-5 W2XYZ", "  Hops:        7 of 7", "  Reaches:     K1ABC W2XYZ"]
}

test "every problem with a path is shown at once" {
  expect review_of("N0NEW AREA-6 AREA-0 W2XYZ").lines() == [
    "  Path:        N0NEW AREA-6 AREA-0 W2XYZ",
    "  Hops:        8 of 7, OVER THE CEILING",
    "  Reaches:     N0NEW",
    "  Not heard:   N0NEW",
    "  Stops at:    AREA-0, which has run out",
    "  UNREACHABLE: W2XYZ",
  ]
}

test "a spent alias gets a warning even if no station follows it" {
  expect review_of("AREA-0 AREA-2").lines() == [
    "  Path:        AREA-0 AREA-2",
    "  Hops:        2 of 7",
    "  Reaches:     none",
    "  Stops at:    AREA-0, which has run out",
  ]
}
