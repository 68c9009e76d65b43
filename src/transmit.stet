// The operator's transmit format.
part transmit_proofs

import system
import ./hop { Hop }
import ./network { Network }
import ./route { Accepted }

const path_placeholder = "\{path}"
const home_placeholder = "\{home}"
const hops_placeholder = "\{hops}"

const max_total_size = 20  // A total is within the ceiling, and no Int is longer when it's written.

// In an argument, each byte that isn't UTF-8 arrives as an escape in this range, and so does each
// byte of a character in it. Printing the escapes would print bytes that were never given.
type Verbatim = Text
  where not system.has_escapes(it), "has to be UTF-8, with no character from U+10FE80 to U+10FEFF"

pub type Template = Verbatim where it.contains(path_placeholder), "needs \{path} where the hops go"
pub type Separator = Verbatim where not it.is_empty(), "can't be empty"

pub data Format { template: Template, separator: Separator }

// Why a format or a separator can't be used.
pub data Invalid { message: Text }

// The template, with all the hops in order where it says {path}, and the rest of it filled in.
pub spec fn line_for(hops: [Hop], template: [u8], separator: [u8], net: Network) -> [u8] {
  (before, some(after)) = template.cut_bytes("\{path}") else return template
  total = route.hops_consumed(hops)
  filled(before, net, total)
    + hops.map(each_hop => hop.spelling(each_hop)).join(separator)
    + filled(after, net, total)
}

spec fn filled(text: [u8], net: Network, total: Int) -> [u8] {
  with_total(with_home(text, net), total)
}

spec fn with_total(text: [u8], total: Int) -> [u8] {
  text.replace("\{hops}", signed_decimal(total))
}

spec fn with_home(text: [u8], net: Network) -> [u8] {
  if net.coverage is some(area) { text.replace("\{home}", area.home) } else { text }
}

// The whole runs of letters, digits and dashes, each of which a radio reads as one name or hop.
spec fn items(text: [u8]) -> [[u8]] {
  text.split_where(byte => not is_in_item(byte)).filter(item => item.size > 0)
}

spec fn is_in_item(byte: u8) -> Bool { is_in_word(byte) or byte == '-' }
spec fn is_in_word(byte: u8) -> Bool { byte is 'A'..='Z' | 'a'..='z' | '0'..='9' }

spec fn words_of(text: [u8]) -> [[u8]] {
  hop.capitals(text).split_where(byte => not is_in_word(byte))
}

spec fn names_an_alias(text: [u8], aliases: [Text]) -> Bool {
  any alias in aliases { words_of(text).has(alias) }
}

spec fn may_name_an_alias(text: [u8], net: Network) -> Bool {
  any total in 0..=net.ceiling { names_an_alias(with_total(text, total), net.aliases) }
}

// The items of each hop in turn, with the separator's between them.
spec fn path_items(hops: [Hop], separator: [u8]) -> [[u8]] {
  last = hops.last() else return []
  if hops.size == 1 { return items(hop.spelling(last)) }
  path_items(hops[..hops.size - 1], separator) + items(separator) + items(hop.spelling(last))
}

// Read back, the line has each hop once, whole and in order. Its other items are the format's own,
// and none of them names an alias.
pub spec fn reads_as(
  line: [u8],
  hops: [Hop],
  template: [u8],
  separator: [u8],
  net: Network,
) -> Bool {
  (left, some(right)) = template.cut_bytes("\{path}") else return false
  before = filled(left, net, route.hops_consumed(hops))
  after = filled(right, net, route.hops_consumed(hops))
  items(line) == items(before) + path_items(hops, separator) + items(after)
    and not names_an_alias(before, net.aliases)
    and not names_an_alias(separator, net.aliases)
    and not names_an_alias(after, net.aliases)
}

spec fn opens_item(text: [u8]) -> Bool { text.size > 0 and is_in_item(text[0]) }
spec fn closes_item(text: [u8]) -> Bool { text.size > 0 and is_in_item(text[text.size - 1]) }

// There's one {path}, and a home if the template asks for it. Whatever total is filled in, no
// letter, digit or dash would touch a hop, and no word is an alias.
pub spec fn is_safe(template: [u8], separator: [u8], net: Network) -> Bool {
  (before, some(after)) = template.cut_bytes("\{path}") else return false
  not after.contains("\{path}")
    and (net.coverage is not none or not template.contains("\{home}"))
    and not (opens_item(separator) or closes_item(separator))
    and not names_an_alias(separator, net.aliases)
    and every total in 0..=net.ceiling {
      may_surround_path(filled(before, net, total), filled(after, net, total), net.aliases)
    }
}

spec fn may_surround_path(before: [u8], after: [u8], aliases: [Text]) -> Bool {
  not (closes_item(before) or opens_item(after))
    and not names_an_alias(before, aliases)
    and not names_an_alias(after, aliases)
}

// What comes before and after {path}.
fn Format.sides(self) -> (Str, Str) {
  (before, some(after)) =
    @template.cut_text(path_placeholder) else panic("a Template has a \{path}")
  (before, after)
}

fn fill_home(text: Str, net: Network) -> Text {
  area = net.coverage else return text
  text.replace(home_placeholder, area.home)
}

fn fill_total(text: Str, total: i128) -> Text { text.replace(hops_placeholder, "{total}") }

// Refuses a format that could change the path, whatever its hops turn out to be.
pub fn Format.check(self, net: Network) {
  claim succeeds == is_safe(@template, @separator, net)

  if net.coverage is none and @template.contains(home_placeholder) {
    fail Invalid { message: "--format: \{home} needs a home line in the network file" }
  }

  (left, right) = @sides()
  if right.contains(path_placeholder) {
    fail Invalid { message: "--format: can't have \{path} more than once" }
  }

  // A total is all digits, so it touches a hop just when 0 would.
  before = fill_total(fill_home(left, net), 0)
  after = fill_total(fill_home(right, net), 0)
  prove every total in 0..=net.ceiling {
    closes_item(filled(left, net, total)) == closes_item(before)
      and opens_item(filled(right, net, total)) == opens_item(after)
  } by {
    edges_ignore_total(with_home(left, net), total)
    edges_ignore_total(with_home(right, net), total)
  }

  // An alias is reported even if it also touches a hop, since moving it away wouldn't help.
  refuse_aliases("--format", before, net.aliases)
  refuse_aliases("--format", after, net.aliases)
  refuse_aliases_from_totals(fill_home(left, net), net)
  refuse_aliases_from_totals(fill_home(right, net), net)
  refuse_aliases("--separator", @separator, net.aliases)
  if would_join_hop(before.bytes.last()) or would_join_hop(after.bytes.first()) {
    fail Invalid { message: "--format: can't have a letter, a digit or a dash next to \{path}" }
  }

  if would_join_hop(@separator.bytes.first()) or would_join_hop(@separator.bytes.last()) {
    fail Invalid { message: "--separator: can't begin or end with a letter, a digit or a dash" }
  }
}

fn refuse_aliases(option: Str, text: [u8], aliases: [Text]) {
  claim fails == names_an_alias(text, aliases)

  words = Set.of(text.upper_ascii().split_where(is_between_words))
  for alias in aliases {
    if words.has(alias.bytes) {
      fail Invalid { message: "{option}: can't name the alias {alias}" }
    }
  }
}

// WIDE{hops} would spell WIDE2 for a path of two hops. The ceiling may be too high to try every
// total, but a total can only help to spell an alias that has its digits.
fn refuse_aliases_from_totals(text: Str, net: Network) {
  proved require not names_an_alias(with_total(text, 0), net.aliases)
  claim fails == may_name_an_alias(text, net)

  if not text.contains(hops_placeholder) { return }

  aliases = Set.of(net.aliases.map(alias => copy alias.bytes))
  totals = numbers_in(net.aliases, net.ceiling).keys()
  for at, total in totals {
    invariant every done in totals[..at] { not names_an_alias(with_total(text, done), net.aliases) }

    words = fill_total(text, total).bytes.upper_ascii().split_where(is_between_words)
    prove words == words_of(with_total(text, total))
    if words.first_where(word => aliases.has(word)) is some(alias) {
      prove names_an_alias(with_total(text, total), net.aliases)
      fail Invalid {
        message: "--format: can't name the alias {alias.utf8_lossy()}, "
          + "as it would when \{hops} is {total}",
      }
    }
  }

  prove every total in 0..=net.ceiling {
    not names_an_alias(with_total(text, total), net.aliases)
  } by {
    new_alias_has_total(text, total, net.aliases)
  }
}

// Each number up to the ceiling whose digits are somewhere in a name. WIDE12 has 1, 12 and 2.
fn numbers_in(names: [Text], ceiling: Int) -> Set<Int> {
  claim every number in result { 0 <= number <= ceiling }
  claim every number in 0..=ceiling {
    if has_digits_of(names, number) { result.has(number) }
  }

  var numbers = Set<Int>()
  for at, name in names {
    invariant every number in numbers { 0 <= number <= ceiling }
    invariant every number in 0..=ceiling {
      if has_digits_of(names[..at], number) { numbers.has(number) }
    }

    for start in 0..name.size {
      invariant every number in 0..=ceiling {
        if has_digits_of(names[..at], number)
            or any done in 0..start { appears_at(name, signed_decimal(number), done) } {
          numbers.has(number)
        }
      }

      numbers.extend(leading_numbers(name.bytes[start..], ceiling))
    }
  }

  numbers
}

fn leading_numbers(text: [u8], ceiling: Int) -> List<Int> {
  claim every number in result { 0 <= number <= ceiling }
  claim every number in 0..=ceiling {
    if text.starts_with(signed_decimal(number)) { result.has(number) }
  }

  var numbers = List<Int>()
  for last in 0..min(text.size, max_total_size) {
    if text[..last + 1].parse_digits(10) is some(number) and number <= ceiling {
      numbers.push(number)
    }
  }

  numbers
}

fn is_between_words(byte: u8) -> Bool { not (byte.is_letter() or byte.is_digit()) }

fn would_join_hop(neighbor: u8?) -> Bool {
  neighbor is some(byte) and (byte.is_letter() or byte.is_digit() or byte == '-')
}

pub fn Format.write(self, path: Accepted, net: Network) -> Text {
  claim result == line_for(path.hops, @template, @separator, net)

  // No format can leave the path out.
  claim result.contains(path.hops.map(each_hop => hop.spelling(each_hop)).join(@separator))

  (left, right) = @sides()
  hops = path.hops.map(each_hop => each_hop.text()).join(@separator)
  total = route.total(path.hops)
  fill_total(fill_home(left, net), total) + hops + fill_total(fill_home(right, net), total)
}

// A format without {home} or {hops} is checked as it's written, and only its {path} is replaced.
pub proof fn plain_format_stands(hops: [Hop], template: [u8], separator: [u8], net: Network) {
  require not template.contains("\{home}"), not template.contains("\{hops}")
  claim if template.cut_bytes("\{path}") is (before, some(after)) {
    is_safe(template, separator, net)
      == (not after.contains("\{path}")
        and not (opens_item(separator) or closes_item(separator))
        and not names_an_alias(separator, net.aliases)
        and may_surround_path(before, after, net.aliases))
  }

  spec path = hops.map(each_hop => hop.spelling(each_hop)).join(separator)
  claim if is_safe(template, separator, net) {
    line_for(hops, template, separator, net) == template.replace("\{path}", path)
  }
}

// What `check` asks of a format is enough for any path within the ceiling.
pub proof fn safe_format_keeps_path(hops: [Hop], template: [u8], separator: [u8], net: Network) {
  require separator.size > 0, is_safe(template, separator, net)
  require route.hops_consumed(hops) <= net.ceiling
  claim reads_as(line_for(hops, template, separator, net), hops, template, separator, net)

  (left, some(right)) = template.cut_bytes("\{path}") else return
  before = filled(left, net, route.hops_consumed(hops))
  after = filled(right, net, route.hops_consumed(hops))
  path = hops.map(each_hop => hop.spelling(each_hop)).join(separator)
  hops_stay_apart(hops, separator)

  // Neither side of the template runs into the path.
  items_stay_apart(before, path)
  items_stay_apart(before + path, after)
}

proof fn hops_stay_apart(hops: [Hop], separator: [u8]) {
  require separator.size > 0, not opens_item(separator), not closes_item(separator)
  claim items(hops.map(each_hop => hop.spelling(each_hop)).join(separator))
    == path_items(hops, separator)

  if hops.size > 1 {
    earlier = hops[..hops.size - 1]
    path = earlier.map(each_hop => hop.spelling(each_hop)).join(separator)
    hops_stay_apart(earlier, separator)
    items_stay_apart(path, separator)
    items_stay_apart(path + separator, hop.spelling(hops[hops.size - 1]))
  }
}

proof fn items_stay_apart(left: [u8], right: [u8]) {
  require not (closes_item(left) and opens_item(right))
  claim items(left + right) == items(left) + items(right)

  if left.size == 0 or right.size == 0 { return }
  if closes_item(left) {
    items_split_at(left, right[0], right[1..])
  } else {
    last = left.size - 1
    items_split_at(left[..last], left[last], right)
    items_split_at(left[..last], left[last], [])
  }
}

proof fn items_split_at(left: [u8], gap: u8, right: [u8]) {
  require not is_in_item(gap)
  claim items(left + [gap] + right) == items(left) + items(right)

  parts_split_at(left, gap, right, byte => not is_in_item(byte))
}
