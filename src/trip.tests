import ./network

// A and B hear home, C hears A, and D hears B and C. A also hears C, and home hears A.
const square = """
  ceiling 3
  home HOME
  alias AREA
  alias WIDE
  station HOME
  station A
  station B
  station C
  station D
  repeater HOME WIDE
  repeater B WIDE
  repeater A WIDE AREA
  repeater C WIDE AREA
  hears B HOME
  hears A HOME C
  hears C A
  hears D B C
  hears HOME A
  """

// Each step's relays, then any hop that the message dies at, and then who hears it.
fn outline(path: Str) -> Text {
  net = network.parse(square)
  area = net.coverage else panic("the file has a home")
  sent = follow(path.words().map(word => net.parse_hop(word)), area)
  steps = sent.senders.map(step => step.join(" ")).join(", ")
  ending = if sent.dies_at is some(last) { ", dies at {last.text()}" } else { "" }
  "{steps}{ending}: {sent.reached(area).join(" ")}"
}

test "an empty path reaches those that hear home" { expect outline("") == "HOME: A B" }

test "every repeater that fits and hears the step before relays" {
  expect outline(each("WIDE", "WIDE-1")) == "HOME, A B: A B C D"
  expect outline("AREA") == "HOME, A: A B C"
  expect outline("B") == "HOME, B: A B D"
  expect outline(each("AREA-2", "A C", "A WIDE")) == "HOME, A, C: A B C D"
}

test "it isn't enough to have heard an earlier step" {
  expect outline("A B") == "HOME, A, dies at B: A B C"
}

test "only repeaters relay" {
  expect outline("B D") == "HOME, B, dies at D: A B D"
  expect outline("K9NEW A") == "HOME, dies at K9NEW: A B"
}

test "nobody sends twice, and home never relays" {
  expect outline("A C A") == "HOME, A, C, dies at A: A B C D"
  expect outline("A HOME") == "HOME, A, dies at HOME: A B C"
}

test "the largest count ends as soon as nobody relays" {
  largest = "WIDE-{Int.max_value()}"
  expect outline("{largest} {largest}") == "HOME, A B, C, dies at {largest}: A B C D"
}

test "a spent alias stops the message, and isn't a step" {
  expect outline("A WIDE-0 WIDE-2 D") == "HOME, A: A B C"
  expect outline("WIDE-0 A") == "HOME: A B"
}
