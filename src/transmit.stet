// The operator's transmit format.
import ./hop { Hop }
import ./route { Accepted }

const placeholder = "\{path}"

pub type Template = Text where it.contains(placeholder), "needs \{path} where the hops go"
pub type Separator = Text where not it.is_empty(), "can't be empty"

pub data Format { template: Template, separator: Separator }

// The template, with all the hops in order wherever it says {path}.
pub spec fn line_for(hops: [Hop], template: [u8], separator: [u8]) -> [u8] {
  template.replace("\{path}", hops.map(each_hop => hop.spelling(each_hop)).join(separator))
}

// The whole runs of letters, digits and dashes, each of which a radio reads as one name or hop.
spec fn items(text: [u8]) -> [[u8]] {
  text.split_where(byte => not is_in_item(byte)).filter(item => item.size > 0)
}

spec fn is_in_item(byte: u8) -> Bool { is_in_word(byte) or byte == '-' }
spec fn is_in_word(byte: u8) -> Bool { byte is 'A'..='Z' | 'a'..='z' | '0'..='9' }

spec fn names_an_alias(text: [u8], aliases: [Text]) -> Bool {
  words = hop.capitals(text).split_where(byte => not is_in_word(byte))
  any alias in aliases { words.has(alias) }
}

// The items of each hop in turn, with the separator's between them.
spec fn path_items(hops: [Hop], separator: [u8]) -> [[u8]] {
  last = hops.last() else return []
  if hops.size == 1 { return items(hop.spelling(last)) }
  path_items(hops[..hops.size - 1], separator) + items(separator) + items(hop.spelling(last))
}

// Read back, the line has each hop once, whole and in order. Its other items are the format's own,
// and none of them names an alias.
pub spec fn reads_as(
  line: [u8],
  hops: [Hop],
  template: [u8],
  separator: [u8],
  aliases: [Text],
) -> Bool {
  (before, some(after)) = template.cut_bytes("\{path}") else return false
  items(line) == items(before) + path_items(hops, separator) + items(after)
    and not names_an_alias(before, aliases)
    and not names_an_alias(separator, aliases)
    and not names_an_alias(after, aliases)
}

pub fn Format.write(self, path: Accepted) -> Text {
  claim result == line_for(path.hops, @template, @separator)

  // No format can leave the path out.
  claim result.contains(path.hops.map(each_hop => hop.spelling(each_hop)).join(@separator))

  @template.replace(placeholder, path.hops.map(each_hop => each_hop.text()).join(@separator))
}
