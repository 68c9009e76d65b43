// The operator's transmit format.
import ./hop { Hop }
import ./network { Network }
import ./route { Accepted }

const path_placeholder = "\{path}"
const home_placeholder = "\{home}"

pub type Template = Text where it.contains(path_placeholder), "needs \{path} where the hops go"
pub type Separator = Text where not it.is_empty(), "can't be empty"

pub data Format { template: Template, separator: Separator }

// Why a format or a separator can't be used.
pub data Invalid { message: Text }

// The template, with all the hops in order where it says {path}, and the rest of it filled in.
pub spec fn line_for(hops: [Hop], template: [u8], separator: [u8], net: Network) -> [u8] {
  (before, some(after)) = template.cut_bytes("\{path}") else return template
  with_home(before, net)
    + hops.map(each_hop => hop.spelling(each_hop)).join(separator)
    + with_home(after, net)
}

spec fn with_home(text: [u8], net: Network) -> [u8] {
  if net.coverage is some(area) { text.replace("\{home}", area.home) } else { text }
}

// The whole runs of letters, digits and dashes, each of which a radio reads as one name or hop.
spec fn items(text: [u8]) -> [[u8]] {
  text.split_where(byte => not is_in_item(byte)).filter(item => item.size > 0)
}

spec fn is_in_item(byte: u8) -> Bool { is_in_word(byte) or byte == '-' }
spec fn is_in_word(byte: u8) -> Bool { byte is 'A'..='Z' | 'a'..='z' | '0'..='9' }

spec fn names_an_alias(text: [u8], aliases: [Text]) -> Bool {
  words = hop.capitals(text).split_where(byte => not is_in_word(byte))
  any alias in aliases { words.has(alias) }
}

// The items of each hop in turn, with the separator's between them.
spec fn path_items(hops: [Hop], separator: [u8]) -> [[u8]] {
  last = hops.last() else return []
  if hops.size == 1 { return items(hop.spelling(last)) }
  path_items(hops[..hops.size - 1], separator) + items(separator) + items(hop.spelling(last))
}

// Read back, the line has each hop once, whole and in order. Its other items are the format's own,
// and none of them names an alias.
pub spec fn reads_as(
  line: [u8],
  hops: [Hop],
  template: [u8],
  separator: [u8],
  net: Network,
) -> Bool {
  (left, some(right)) = template.cut_bytes("\{path}") else return false
  before = with_home(left, net)
  after = with_home(right, net)
  items(line) == items(before) + path_items(hops, separator) + items(after)
    and not names_an_alias(before, net.aliases)
    and not names_an_alias(separator, net.aliases)
    and not names_an_alias(after, net.aliases)
}

spec fn opens_item(text: [u8]) -> Bool { text.size > 0 and is_in_item(text[0]) }
spec fn closes_item(text: [u8]) -> Bool { text.size > 0 and is_in_item(text[text.size - 1]) }

// There's one {path}, and a home if the template asks for it. Once it's filled in, no letter, digit
// or dash would touch a hop, and no word is an alias.
pub spec fn is_safe(template: [u8], separator: [u8], net: Network) -> Bool {
  (before, some(after)) = template.cut_bytes("\{path}") else return false
  not after.contains("\{path}")
    and (net.coverage is not none or not template.contains("\{home}"))
    and not (opens_item(separator) or closes_item(separator))
    and not names_an_alias(separator, net.aliases)
    and may_surround_path(with_home(before, net), with_home(after, net), net.aliases)
}

spec fn may_surround_path(before: [u8], after: [u8], aliases: [Text]) -> Bool {
  not (closes_item(before) or opens_item(after))
    and not names_an_alias(before, aliases)
    and not names_an_alias(after, aliases)
}

// What comes before and after {path}.
fn Format.sides(self) -> (Str, Str) {
  (before, some(after)) =
    @template.cut_text(path_placeholder) else panic("a Template has a \{path}")
  (before, after)
}

fn fill_home(text: Str, net: Network) -> Text {
  area = net.coverage else return text
  text.replace(home_placeholder, area.home)
}

// Refuses a format that could change the path, whatever its hops turn out to be.
pub fn Format.check(self, net: Network) {
  claim succeeds == is_safe(@template, @separator, net)

  if net.coverage is none and @template.contains(home_placeholder) {
    fail Invalid { message: "--format: \{home} needs a home line in the network file" }
  }

  (left, right) = @sides()
  if right.contains(path_placeholder) {
    fail Invalid { message: "--format: can't have \{path} more than once" }
  }

  // An alias is reported even if it also touches a hop, since moving it away wouldn't help.
  before = fill_home(left, net)
  after = fill_home(right, net)
  refuse_aliases("--format", before, net.aliases)
  refuse_aliases("--format", after, net.aliases)
  refuse_aliases("--separator", @separator, net.aliases)
  if would_join_hop(before.bytes.last()) or would_join_hop(after.bytes.first()) {
    fail Invalid { message: "--format: can't have a letter, a digit or a dash next to \{path}" }
  }

  if would_join_hop(@separator.bytes.first()) or would_join_hop(@separator.bytes.last()) {
    fail Invalid { message: "--separator: can't begin or end with a letter, a digit or a dash" }
  }
}

fn refuse_aliases(option: Str, text: [u8], aliases: [Text]) {
  claim fails == names_an_alias(text, aliases)

  words = Set.of(text.upper_ascii().split_where(byte => not (byte.is_letter() or byte.is_digit())))
  for alias in aliases {
    if words.has(alias.bytes) {
      fail Invalid { message: "{option}: can't name the alias {alias}" }
    }
  }
}

fn would_join_hop(neighbor: u8?) -> Bool {
  neighbor is some(byte) and (byte.is_letter() or byte.is_digit() or byte == '-')
}

pub fn Format.write(self, path: Accepted, net: Network) -> Text {
  claim result == line_for(path.hops, @template, @separator, net)

  // No format can leave the path out.
  claim result.contains(path.hops.map(each_hop => hop.spelling(each_hop)).join(@separator))

  (left, right) = @sides()
  hops = path.hops.map(each_hop => each_hop.text()).join(@separator)
  fill_home(left, net) + hops + fill_home(right, net)
}

// What `check` asks of a format is enough for any path.
pub proof fn safe_format_keeps_path(hops: [Hop], template: [u8], separator: [u8], net: Network) {
  require separator.size > 0, is_safe(template, separator, net)
  claim reads_as(line_for(hops, template, separator, net), hops, template, separator, net)

  (left, some(right)) = template.cut_bytes("\{path}") else return
  before = with_home(left, net)
  after = with_home(right, net)
  path = hops.map(each_hop => hop.spelling(each_hop)).join(separator)
  hops_stay_apart(hops, separator)

  // Neither side of the template runs into the path.
  items_stay_apart(before, path)
  items_stay_apart(before + path, after)
}

proof fn hops_stay_apart(hops: [Hop], separator: [u8]) {
  require separator.size > 0, not opens_item(separator), not closes_item(separator)
  claim items(hops.map(each_hop => hop.spelling(each_hop)).join(separator))
    == path_items(hops, separator)

  if hops.size > 1 {
    earlier = hops[..hops.size - 1]
    path = earlier.map(each_hop => hop.spelling(each_hop)).join(separator)
    hops_stay_apart(earlier, separator)
    items_stay_apart(path, separator)
    items_stay_apart(path + separator, hop.spelling(hops[hops.size - 1]))
  }
}

proof fn items_stay_apart(left: [u8], right: [u8]) {
  require not (closes_item(left) and opens_item(right))
  claim items(left + right) == items(left) + items(right)

  if left.size == 0 or right.size == 0 { return }
  if closes_item(left) {
    prove left + right == left + [right[0]] + right[1..]
    prove right == [] + [right[0]] + right[1..]
    items_split_at(left, right[0], right[1..])
    items_split_at([], right[0], right[1..])
  } else {
    last = left.size - 1
    prove left + right == left[..last] + [left[last]] + right
    prove left == left[..last] + [left[last]] + []
    items_split_at(left[..last], left[last], right)
    items_split_at(left[..last], left[last], [])
  }
}

proof fn items_split_at(left: [u8], gap: u8, right: [u8]) {
  require not is_in_item(gap)
  claim items(left + [gap] + right) == items(left) + items(right)
  decreases left.size

  whole = left + [gap] + right
  if left.find_where(byte => not is_in_item(byte)) is some(end) {
    find_at(whole, byte => not is_in_item(byte), end)
    prove whole[..end] == left[..end]
    prove whole[end + 1..] == left[end + 1..] + [gap] + right
    items_split_at(left[end + 1..], gap, right)
  } else {
    find_at(whole, byte => not is_in_item(byte), left.size)
    prove whole[..left.size] == left
    prove whole[left.size + 1..] == right
  }
}
