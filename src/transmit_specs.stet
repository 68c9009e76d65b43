// What's printed for a path, and which formats can't change it. These call none of the code that
// they judge.
part of transmit

// The template, with all the hops in order where it says {path}, and the rest of it filled in.
pub spec fn line_for(hops: [Hop], template: [u8], separator: [u8], net: Network) -> [u8] {
  (before, some(after)) = template.cut_bytes("\{path}") else return template
  total = path_rules.hops_consumed(hops)
  filled(before, net, total)
    + hops.map(each_hop => hop.spelling(each_hop)).join(separator)
    + filled(after, net, total)
}

spec fn filled(text: [u8], net: Network, total: Int) -> [u8] {
  with_total(with_home(text, net), total)
}

spec fn with_total(text: [u8], total: Int) -> [u8] {
  text.replace("\{hops}", signed_decimal(total))
}

spec fn with_home(text: [u8], net: Network) -> [u8] {
  if net.coverage is some(area) { text.replace("\{home}", area.home) } else { text }
}

// The whole runs of letters, digits and dashes, each of which a radio reads as one name or hop.
spec fn items(text: [u8]) -> [[u8]] {
  text.split_where(byte => not is_in_item(byte)).filter(item => item.size > 0)
}

spec fn is_in_item(byte: u8) -> Bool { is_in_word(byte) or byte == '-' }
spec fn is_in_word(byte: u8) -> Bool { byte is 'A'..='Z' | 'a'..='z' | '0'..='9' }

spec fn words_of(text: [u8]) -> [[u8]] {
  hop.capitals(text).split_where(byte => not is_in_word(byte))
}

spec fn names_an_alias(text: [u8], aliases: [Text]) -> Bool {
  any alias in aliases { words_of(text).has(alias) }
}

spec fn may_name_an_alias(text: [u8], net: Network) -> Bool {
  any total in 0..=net.ceiling { names_an_alias(with_total(text, total), net.aliases) }
}

// The items of each hop in turn, with the separator's between them.
spec fn path_items(hops: [Hop], separator: [u8]) -> [[u8]] {
  last = hops.last() else return []
  if hops.size == 1 { return items(hop.spelling(last)) }
  path_items(hops[..hops.size - 1], separator) + items(separator) + items(hop.spelling(last))
}

// Read back, the line has each hop once, whole and in order. Its other items are the format's own,
// and none of them names an alias.
pub spec fn reads_as(
  line: [u8],
  hops: [Hop],
  template: [u8],
  separator: [u8],
  net: Network,
) -> Bool {
  (left, some(right)) = template.cut_bytes("\{path}") else return false
  before = filled(left, net, path_rules.hops_consumed(hops))
  after = filled(right, net, path_rules.hops_consumed(hops))
  items(line) == items(before) + path_items(hops, separator) + items(after)
    and not names_an_alias(before, net.aliases)
    and not names_an_alias(separator, net.aliases)
    and not names_an_alias(after, net.aliases)
}

spec fn opens_item(text: [u8]) -> Bool { text.size > 0 and is_in_item(text[0]) }
spec fn closes_item(text: [u8]) -> Bool { text.size > 0 and is_in_item(text[text.size - 1]) }

// There's one {path}, and a home if the template asks for it. Whatever total is filled in, no
// letter, digit or dash would touch a hop, and no word is an alias.
pub spec fn is_safe(template: [u8], separator: [u8], net: Network) -> Bool {
  (before, some(after)) = template.cut_bytes("\{path}") else return false
  not after.contains("\{path}")
    and (net.coverage is not none or not template.contains("\{home}"))
    and not (opens_item(separator) or closes_item(separator))
    and not names_an_alias(separator, net.aliases)
    and every total in 0..=net.ceiling {
      may_surround_path(filled(before, net, total), filled(after, net, total), net.aliases)
    }
}

spec fn may_surround_path(before: [u8], after: [u8], aliases: [Text]) -> Bool {
  not (closes_item(before) or opens_item(after))
    and not names_an_alias(before, aliases)
    and not names_an_alias(after, aliases)
}
