// One hop of a relay path, and how it's written.

// What may come between two hops in an entry.
pub const separators = ascii_set(" \t\r\n,")

pub type Count = Int where it >= 0

pub type Hop =
  | station(callsign: Text)           // K1ABC or K1ABC-7, where the 7 is part of the callsign
  | alias(name: Text, count: Count?)  // RELAY or AREA-3

pub table Problem  | message: Str {
  bad_name         | "a name has only the letters A to Z and digits"
  bad_number       | "a dash must be followed by a number, with no leading zero"
  number_too_large | "the number is too large"
}

pub spec fn capitals(text: [u8]) -> [u8] { text.map(byte => byte.upper_ascii()) }

// How a hop is written.
pub spec fn spelling(hop: Hop) -> [u8] {
  match hop {
    :station(callsign) => callsign.bytes
    :alias(name, none) => name.bytes
    :alias(name, some(count)) => name.bytes + "-" + signed_decimal(count)
  }
}

// Letters and digits, and then perhaps a dash and a number with no leading zero.
pub spec fn is_well_formed(text: [u8]) -> Bool {
  (name, digits) = text.cut('-')
  name.size > 0
    and (every byte in name { 'A' <= byte <= 'Z' or '0' <= byte <= '9' })
    and if digits is some(number) {
      number.parse_digits(10) is not none and (number.size == 1 or number[0] != '0')
    }
}

// Whether the text stands for this hop, on a network with these aliases.
pub spec fn stands_for(text: [u8], hop: Hop, aliases: [Text]) -> Bool {
  name = text.cut('-').0
  is_listed = any alias in aliases { alias == name }
  spelling(hop) == text and match hop {
    :station(_) => not is_listed
    :alias(alias, _) => is_listed and alias == name
  }
}

// Whether the text can be an alias, or the part of a callsign before its dash.
pub fn is_name(text: Str) -> Bool {
  not text.is_empty() and text.bytes.all(byte => byte is 'A'..='Z' | '0'..='9')
}

// Refuses a leading zero, which wouldn't be written back.
pub fn parse_number(digits: Str) -> Count {
  claim if succeeds { "{result}" == digits }

  if digits.is_empty() or not digits.bytes.all(byte => byte.is_digit()) { fail Problem.bad_number }
  if digits.size > 1 and digits[0] == '0' { fail Problem.bad_number }
  proof one_decimal(digits.bytes)
  digits.parse_digits(10) else fail Problem.number_too_large
}

// A text has only one reading, so `stands_for` leaves no doubt about a hop's kind or its count.
pub proof fn has_one_reading(text: [u8], first: Hop, second: Hop, aliases: [Text]) {
  require stands_for(text, first, aliases), stands_for(text, second, aliases)
  claim first == second
}

// AREA-3 and K1ABC-3 have the same shape, so only the network's `aliases` can tell them apart.
pub fn parse(text: Str, aliases: [Text]) -> Hop {
  // A hop is written back as the text that it was parsed from.
  claim if succeeds { result.text() == text }

  // An alias that the network honors is never mistaken for a station, or a station for an alias.
  claim if succeeds { (result is :alias(_, _)) == aliases.has(text.cut('-').0) }

  // With the round trip, this means that an alias's count is the number that was written.
  claim if succeeds and result is :alias(alias, _) { alias == text.cut('-').0 }

  // Every well-formed hop is parsed, and nothing else is.
  claim succeeds == is_well_formed(text)

  (name, digits) = text.cut('-')
  if not is_name(name) { fail Problem.bad_name }
  number: Count? = if digits is some(written) { parse_number(written) } else { none }
  if aliases.has(name) { :alias(name, number) } else { :station(text) }
}

pub fn Hop.text(self) -> Text {
  claim result == spelling(self)

  match self {
    :station(callsign) => callsign
    :alias(name, none) => name
    :alias(name, some(count)) => "{name}-{count}"
  }
}

// How many times this hop has the message relayed.
pub fn Hop.cost(self) -> Count {
  match self {
    :station(_) | :alias(_, none) => 1
    :alias(_, some(count)) => count
  }
}

// No repeater answers to an alias that has run out, so a message stops there.
pub fn Hop.is_spent(self) -> Bool { self is :alias(_, some(0)) }
