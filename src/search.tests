// Each word, such as HA, says that its second station hears its first. H is home, and a capital
// letter is a repeater.
fn chain_to(station: Str, links: Str) -> Text {
  var area = Coverage { home: "H" }
  for link in links.words() {
    area.add_listener(link[1..], [link[..1]])
    if link[0] is 'A'..='Z' { area.add_repeater(link[..1], []) }
  }

  shortest_chain(station, area).map(chain => chain.join(" ")) else "no way"
}

test "fewer hops beat an earlier callsign" {
  expect chain_to("t", "HA AB Bt HZ Zt") == "Z"
  expect chain_to("t", "HA At Ht") == ""
}

test "a tie is settled from the first hop on, and not from the last" {
  expect chain_to("t", "HB BC Ct HA AZ Zt") == "A Z"
  expect chain_to("t", "HA AC CD Dt AB BZ Zt") == "A B Z"
}

test "an earlier callsign that leads nowhere, or the long way round, is passed over" {
  expect chain_to("t", "HA AB BD HC CD Dt") == "C D"
  expect chain_to("t", "HA AB BA HC CD Dt") == "C D"
}

test "a message goes only the way that it's heard, and only through repeaters" {
  expect chain_to("t", each("AH At", "HA tA", "Ha at", "HA AH AA")) == "no way"
  expect chain_to("t", "Ha at HB BC Ct") == "B C"
}
