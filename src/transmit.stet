// The operator's transmit format.
import ./hop { Hop }
import ./route { Accepted }

const placeholder = "\{path}"

pub type Template = Text where it.contains(placeholder), "needs \{path} where the hops go"
pub type Separator = Text where not it.is_empty(), "can't be empty"

pub data Format { template: Template, separator: Separator }

// The template, with all the hops in order wherever it says {path}.
pub spec fn line_for(hops: [Hop], template: [u8], separator: [u8]) -> [u8] {
  template.replace("\{path}", hops.map(each_hop => hop.spelling(each_hop)).join(separator))
}

pub fn Format.write(self, path: Accepted) -> Text {
  claim result == line_for(path.hops, @template, @separator)

  // No format can leave the path out.
  claim result.contains(path.hops.map(each_hop => hop.spelling(each_hop)).join(@separator))

  @template.replace(placeholder, path.hops.map(each_hop => each_hop.text()).join(@separator))
}
