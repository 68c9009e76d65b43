// Which hops the prompt takes on a network.
part of network

// A name that's neither listed in the file nor shaped like a callsign.
pub data UnknownName {}

// A callsign has a digit and ends in a letter, which aliases such as AREA and WIDE2 don't.
fn looks_like_callsign(text: Str) -> Bool {
  name = text.cut('-').0.bytes
  name.any(byte => byte.is_digit()) and name.last() is some(last) and last.is_letter()
}

// What the operator may type: an honored alias, a heard station, or something like a callsign.
pub spec fn is_usable(text: [u8], net: Network) -> Bool {
  name = text.cut('-').0
  hop.is_well_formed(text)
    and ((any alias in net.aliases { alias == name })
      or (any callsign in net.heard { callsign == text })
      or (any byte in name { '0' <= byte <= '9' }) and 'A' <= name[name.size - 1] <= 'Z')
}

// A station needn't have been heard. But if any name could be one, a misspelled AREA-3 would
// quietly count as a single hop.
pub fn Network.parse_hop(self, text: Str) -> Hop {
  claim if succeeds { result.text() == text }

  // It's an alias exactly when the network honors its name, and then it has the count as written.
  claim if succeeds { hop.stands_for(text, result, @aliases) }
  claim succeeds == is_usable(text, self)

  parsed = hop.parse(text, @aliases)
  if parsed is :station(_) and not @heard.has(text) and not looks_like_callsign(text) {
    fail UnknownName {}
  }

  parsed
}
