// One line of a network file: its words, whether it gives a ceiling, and where it may have a
// carriage return.
part of network

// A line's words, in capitals and without its comment.
spec fn fields(line: [u8]) -> [[u8]] { hop.capitals(line.cut('#').0).word_list() }

// The text that has those words.
fn content(line: Str) -> Text {
  claim result == hop.capitals(line.cut('#').0)

  line.cut('#').0.upper_ascii()
}

fn invalid_line(number: Int, message: Str) -> Invalid {
  Invalid { message: "line {number}: {message}" }
}

fn parse_ceiling(digits: Str) -> Ceiling? { Ceiling.of(try digits.parse_digits(10)) }

pub spec fn gives_a_ceiling(line: [u8]) -> Bool {
  fields(line) is ["CEILING", digits] and digits.parse_digits(10) is some(most) and most >= 1
}

pub fn is_ceiling_line(line: Str) -> Bool {
  claim result == gives_a_ceiling(line)

  content(line).words().list() is ["CEILING", digits] and parse_ceiling(digits) is not none
}

// An editor may show a CR as the end of a line. Read that way, this line says just the same: all
// its words come first, and the lines after them are empty.
spec fn hides_no_line(line: [u8]) -> Bool {
  (first, some(later)) = line.cut('\r') else return true
  fields(first) == fields(line) and later.word_list().size == 0
}

fn refuse_text_after_cr(number: Int, line: Str) {
  claim if succeeds { hides_no_line(line) }

  if line.cut('\r').1 is some(rest) and rest.bytes.any(byte => byte is not ' ' | '\t' | '\r') {
    fail invalid_line(
      number,
      "there's text after a carriage return, so end each line with LF or CRLF",
    )
  }

  proof blank_end_hides_nothing(line)
}

spec fn is_spaces(text: [u8]) -> Bool {
  every byte in text { byte.is_space() }
}

proof fn blank_end_hides_nothing(line: [u8]) {
  require if line.cut('\r').1 is some(rest) { is_spaces(rest) }
  claim hides_no_line(line)

  // A comment has the blanks in it. Without one, they follow the last word.
  at = line.find('\r') else return
  if not line[..at].has('#') { spaces_add_no_word(hop.capitals(line[..at]), line[at..]) }
}

proof fn spaces_add_no_word(text: [u8], spaces: [u8]) {
  require is_spaces(spaces)
  claim (text + spaces).word_list() == text.word_list()
  decreases text.size

  start = text.word_start(0)
  if start == text.size { return }
  end = text.word_end(start + 1)
  spaces_add_no_word(text[end..], spaces)
}
