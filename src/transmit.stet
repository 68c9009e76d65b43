// The operator's transmit format.
import ./route { Accepted }

const placeholder = "\{path}"

pub type Template = Text where it.contains(placeholder), "needs \{path} where the hops go"
pub type Separator = Text where not it.is_empty(), "can't be empty"

pub data Format { template: Template, separator: Separator }

pub fn Format.write(self, path: Accepted) -> Text {
  @template.replace(placeholder, path.hops.map(hop => hop.text()).join(@separator))
}
