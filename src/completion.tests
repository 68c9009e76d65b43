fn sample() -> Network {
  network.parse(
    "ceiling 7\nalias AREA\nalias RELAY\nstation KA1BXC\nstation K1ABC-7\nstation W2XYZ-3"
  )
}

test "the closest match comes first, in any case" {
  expect matches(each("k1", "K1"), sample()) == ["K1ABC-7", "KA1BXC"]
  expect matches(each("re", "Re"), sample()) == ["RELAY", "AREA"]
  expect matches("q", sample()).is_empty()
}

test "with nothing typed, the aliases come first, and then the stations in the file's order" {
  expect matches("", sample()) == ["AREA", "RELAY", "KA1BXC", "K1ABC-7", "W2XYZ-3"]
}

test "a typed count stays on an alias, and is never put on a station" {
  expect matches("ar-3", sample()) == ["AREA-3"]
  expect matches("w2-3", sample()) == ["W2XYZ-3"]
  expect matches("w2-4", sample()).is_empty()
}

test "a count that would be refused brings up no alias" {
  expect matches(each("ar-03", "ar-00", "ar-9223372036854775808", "ar-x"), sample()).is_empty()
}

test "a dash stays on an alias, ready for its count" {
  expect matches("ar-", sample()) == ["AREA-"]
}

const count_pieces: List<Text> = ["", "0", "3", "-", "+", "x", "9223372036854775807"]

fn is_taken(text: Str, net: Network) -> Bool {
  _ = net.parse_hop(text) catch _ { return false }
  true
}

test "the prompt takes whatever is offered, and each count that it takes is offered" {
  net = sample()
  count = each(count_pieces) + each(count_pieces) + each(count_pieces)
  offers = matches(each("", "a", "Re", "w2") + "-{count}", net)
  for offer in offers {
    expect is_taken(offer, net) or count == "" and is_taken("{offer}1", net)
  }

  if is_taken("AREA-{count}", net) { expect matches("ar-{count}", net) == ["AREA-{count}"] }
}

test "only the last word is completed" {
  expect at_cursor(each("RELAY xy", "RELAY,xy"), sample())
    == term_ui.Completions { start: 6, candidates: ["W2XYZ-3"] }
}

test "any text can be completed" (before: Text) {
  expect at_cursor(before, sample()).start <= before.size
}
