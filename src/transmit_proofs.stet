// Why a safe format keeps the path as it is, and why it can be checked without trying every total.
part of transmit

// A format without {home} or {hops} is checked as it's written, and only its {path} is replaced.
pub proof fn plain_format_stands(hops: [Hop], template: [u8], separator: [u8], net: Network) {
  require not template.contains("\{home}"), not template.contains("\{hops}")
  claim if template.cut_bytes("\{path}") is (before, some(after)) {
    is_safe(template, separator, net)
      == (not after.contains("\{path}")
        and not (opens_item(separator) or closes_item(separator))
        and not names_an_alias(separator, net.aliases)
        and may_surround_path(before, after, net.aliases))
  }

  spec path = hops.map(each_hop => hop.spelling(each_hop)).join(separator)
  claim if is_safe(template, separator, net) {
    line_for(hops, template, separator, net) == template.replace("\{path}", path)
  }
}

// What `check` asks of a format is enough for any path within the ceiling.
pub proof fn safe_format_keeps_path(hops: [Hop], template: [u8], separator: [u8], net: Network) {
  require separator.size > 0, is_safe(template, separator, net)
  require path_rules.hops_consumed(hops) <= net.ceiling
  claim reads_as(line_for(hops, template, separator, net), hops, template, separator, net)

  (left, some(right)) = template.cut_bytes("\{path}") else return
  before = filled(left, net, path_rules.hops_consumed(hops))
  after = filled(right, net, path_rules.hops_consumed(hops))
  path = hops.map(each_hop => hop.spelling(each_hop)).join(separator)
  hops_stay_apart(hops, separator)

  // Neither side of the template runs into the path.
  items_stay_apart(before, path)
  items_stay_apart(before + path, after)
}

proof fn hops_stay_apart(hops: [Hop], separator: [u8]) {
  require separator.size > 0, not opens_item(separator), not closes_item(separator)
  claim items(hops.map(each_hop => hop.spelling(each_hop)).join(separator))
    == path_items(hops, separator)

  if hops.size > 1 {
    earlier = hops[..hops.size - 1]
    path = earlier.map(each_hop => hop.spelling(each_hop)).join(separator)
    hops_stay_apart(earlier, separator)
    items_stay_apart(path, separator)
    items_stay_apart(path + separator, hop.spelling(hops[hops.size - 1]))
  }
}

proof fn items_stay_apart(left: [u8], right: [u8]) {
  require not (closes_item(left) and opens_item(right))
  claim items(left + right) == items(left) + items(right)

  if left.size == 0 or right.size == 0 { return }
  if closes_item(left) {
    items_split_at(left, right[0], right[1..])
  } else {
    last = left.size - 1
    items_split_at(left[..last], left[last], right)
    items_split_at(left[..last], left[last], [])
  }
}

spec fn has_digits_of(names: [Text], number: Int) -> Bool {
  any name in names { name.bytes.contains(signed_decimal(number)) }
}

spec fn is_digits(text: [u8]) -> Bool {
  text.size > 0 and every byte in text { '0' <= byte <= '9' }
}

proof fn totals_share_edges(left: [u8], right: [u8], net: Network) {
  claim every total in 0..=net.ceiling {
    closes_item(filled(left, net, total)) == closes_item(filled(left, net, 0))
      and opens_item(filled(right, net, total)) == opens_item(filled(right, net, 0))
  } by {
    edges_ignore_total(with_home(left, net), total)

    // The same reason holds on the other side of {path}.
    edges_ignore_total(with_home(right, net), total)
  }
}

// Every total begins and ends with a digit, so they all touch the same hops.
proof fn edges_ignore_total(text: [u8], total: Int) {
  require total >= 0
  claim opens_item(with_total(text, total)) == opens_item(with_total(text, 0))
  claim closes_item(with_total(text, total)) == closes_item(with_total(text, 0))
  claim (with_total(text, total).size == 0) == (text.size == 0)
  claim (with_total(text, 0).size == 0) == (text.size == 0)
  decreases text.size

  at = text.find_bytes(hops_placeholder) else return
  edges_ignore_total(text[at + hops_placeholder.size..], total)
}

// An alias that's named with one total, and not with 0, has that total's digits.
proof fn new_alias_has_total(text: [u8], total: Int, aliases: [Text]) {
  require total >= 0, not names_an_alias(with_total(text, 0), aliases)
  claim if names_an_alias(with_total(text, total), aliases) { has_digits_of(aliases, total) }

  prove every alias in aliases {
    if words_of(with_total(text, total)).has(alias) { alias.bytes.contains(signed_decimal(total)) }
  } by {
    word_survives_total([], text, total, alias)
  }
}

// `start` is the part that has been filled in already.
proof fn word_survives_total(start: [u8], text: [u8], total: Int, word: [u8]) {
  require total >= 0
  claim if words_of(start + with_total(text, total)).has(word) {
    word.contains(signed_decimal(total)) or words_of(start + with_total(text, 0)).has(word)
  }

  decreases text.size

  at = text.find_bytes(hops_placeholder) else return
  left = start + text[..at]
  rest = text[at + hops_placeholder.size..]
  digits = signed_decimal(total)
  zero = signed_decimal(0)
  prove start + with_total(text, total) == left + digits + with_total(rest, total)
  word_survives_swap(left, digits, zero, with_total(rest, total), word)
  word_survives_total(left + zero, rest, total, word)
}

// Digits are all in one word, so putting something else in their place leaves the other words.
proof fn word_survives_swap(left: [u8], digits: [u8], other: [u8], right: [u8], word: [u8]) {
  require is_digits(digits)
  claim if words_of(left + digits + right).has(word) {
    word.contains(digits) or words_of(left + other + right).has(word)
  }

  decreases left.size + right.size

  if left.find_where(byte => not is_in_word(byte)) is some(at) {
    rest = left[at + 1..]
    words_split_at(left[..at], left[at], rest + digits + right)
    words_split_at(left[..at], left[at], rest + other + right)
    word_survives_swap(rest, digits, other, right, word)
  } else if right.find_where(byte => not is_in_word(byte)) is some(at) {
    rest = right[..at]
    words_split_at(left + digits + rest, right[at], right[at + 1..])
    words_split_at(left + other + rest, right[at], right[at + 1..])
    word_survives_swap(left, digits, other, rest, word)
  } else {
    whole = hop.capitals(left + digits + right)
    prove appears_at(whole, digits, left.size)
  }
}

proof fn items_split_at(left: [u8], gap: u8, right: [u8]) {
  require not is_in_item(gap)
  claim items(left + [gap] + right) == items(left) + items(right)

  parts_split_at(left, gap, right, byte => not is_in_item(byte))
}

proof fn words_split_at(left: [u8], gap: u8, right: [u8]) {
  require not is_in_word(gap)
  claim words_of(left + [gap] + right) == words_of(left) + words_of(right)

  parts_split_at(hop.capitals(left), gap, hop.capitals(right), byte => not is_in_word(byte))
}

proof fn parts_split_at(left: [u8], gap: u8, right: [u8], is_gap: fn(u8) -> Bool) {
  require is_gap(gap)
  claim (left + [gap] + right).split_where(is_gap)
    == left.split_where(is_gap) + right.split_where(is_gap)
  decreases left.size

  whole = left + [gap] + right
  if left.find_where(is_gap) is some(end) {
    find_at(whole, is_gap, end)
    parts_split_at(left[end + 1..], gap, right, is_gap)
  }
}
