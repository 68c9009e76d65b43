// Runs with a format or a separator. Those with {home} or {hops} are in placeholders.tests.
import random
import system
import server/scenarios { read_file, run_command }
import ../main {
  example_network, expect_no_path, expect_options_refused, expect_path, homeless_network, pipe,
  refusal, with_tool,
}
import ../model { Setup }

test "the path is printed in the operator's format" with scenarios {
  with_tool(() => {
    outcome = run_command(`net --format 'C N0CALL V {path}' --separator ' '`, input: "W2XYZ,RELAY")
    expect_path(outcome, "C N0CALL V W2XYZ RELAY")
  })
}

test "a format may have callsigns, and words that only resemble an alias" with scenarios {
  with_tool(concat([example_network, "alias PATH\n"]), () => {
    outcome = pipe("hilltop path-2\n", `--format 'N0CALL-9>APRS,{path}:AREAS' --separator ' via '`)
    expect_path(outcome, "N0CALL-9>APRS,HILLTOP via PATH-2:AREAS")
    expect read_file("past") == "HILLTOP PATH-2\n"
  })
}

test "a format that would lose the hops, or run them together, is refused" with scenarios {
  with_tool(() => {
    no_hops = run_command("net --format VIA", input: "W2XYZ")
    expect no_hops.exit_code == 2 and no_hops.stderr.contains(`needs {path} where the hops go`)
    no_gap = run_command("net --separator ''", input: "W2XYZ")
    expect no_gap.exit_code == 2 and no_gap.stderr.contains("can't be empty")
  })
}

test "a format that would repeat the hops is refused" with scenarios {
  format = each(`{path},{path}`, `{path}{path}`, `{path} {path} {path}`)
  with_tool(example_network, () => {
    expect_options_refused("--format '{format}'", `--format: can't have {path} more than once`)
  })
}

test "a format that would run into a hop is refused" with scenarios {
  edge = each("0", "x", "Z", "-")
  with_tool(example_network, () => {
    expect_options_refused(
      each("--format '\{path}{edge}'", "--format ' {edge}\{path}'"),
      `--format: can't have a letter, a digit or a dash next to {path}`,
    )
  })
}

test "a separator that would run into a hop is refused" with scenarios {
  edge = each("0", "x", "Z", "-")
  with_tool(example_network, () => {
    expect_options_refused(
      each("--separator={edge},", "--separator=,{edge}", "--separator={edge}"),
      "--separator: can't begin or end with a letter, a digit or a dash",
    )
  })
}

test "a format or separator that names an alias is refused" with scenarios {
  (option, text, alias) = each(
    ("--format", `{path},AREA-7`, "AREA"),
    ("--format", `AREA-0,{path}`, "AREA"),
    ("--format", `area-0,{path}`, "AREA"),
    ("--format", `relay,area{path}`, "AREA"),  // The first in the network file is reported.
    ("--format", `{path}:éWide2_`, "WIDE2"),
    ("--separator", ",N0CALL-relay,", "RELAY"),
    ("--separator", "relay", "RELAY"),
  )
  with_tool(example_network, () => {
    expect_options_refused("{option} '{text}'", "{option}: can't name the alias {alias}")
  })
}

// None of these spells a station of the path, so any that's in the line came from the path.
table Piece   | text: Str {
  comma       | ","
  space       | " "
  accent      | "é"
  dash        | "-"
  digit       | "0"
  letter      | "s"
  callsign    | "N0CALL"
  alias       | "AREA"
  small_alias | "relay"
  placeholder | `{path}`
}

type Pieces = List<Piece> where it.size <= 3

fn spelled(pieces: [Piece]) -> Text { pieces.map(piece => piece.text).join("") }

// What a radio would take for hops, among the runs of letters, digits and dashes.
fn hops_in(line: Str) -> List<Text> {
  spaced = line.upper_ascii().bytes
    .map(byte => if byte is 'A'..='Z' | '0'..='9' | '-' { byte } else { u8(' ') })
  spaced.utf8_lossy()
    .words()
    .list()
    .filter(item => item.contains("W2XYZ") or item.split('-').any(word => word is "AREA" | "RELAY"))
    .map(item => copy item)
}

test "whatever the format, a printed line reads back as the path" (
  before: Pieces,
  after: Pieces,
  between: Pieces,
) with scenarios {
  setup = Setup { ceiling: 5, aliases: ["AREA", "RELAY"], home: none }
  format = spelled(before + [:placeholder] + after)
  separator = if between.is_empty() { "," } else { spelled(between) }
  with_tool(() => {
    outcome =
      run_command("net '--format={format}' '--separator={separator}'", input: "area-3 w2xyz relay")
    if setup.allows_format(format, separator) {
      expect outcome.exit_code == 0
      expect hops_in(outcome.stdout) == ["AREA-3", "W2XYZ", "RELAY"]
    } else {
      expect_no_path(outcome, 2)
    }
  })
}

test "a format and separator in UTF-8 are printed as they were given" with scenarios {
  with_tool(homeless_network, () => {
    outcome = pipe("hilltop w2xyz\n", `--format 'Grüße via {path}' --separator ·`)
    expect_path(outcome, "Grüße via HILLTOP·W2XYZ")
  })
}

// How these bytes are written in a test's command line.
fn argument(bytes: [u8]) -> Text { system.decode_file_name(bytes) }

const not_utf8 = "has to be UTF-8, with no character from U+10FE80 to U+10FEFF (see --help)"

test "a format or separator that isn't UTF-8, or is read as if it weren't, is refused"
    with scenarios {
  (option, text) = each(
    ("--separator", argument([0xb7])),
    ("--separator", argument("\u{10feb7}")),
    ("--format", argument(concat(["Gr", [0xfc, 0xdf], `e via {path}`]))),
    ("--format", argument(concat(["Gr", [0xfc, 0xdf], "e"]))),
  )
  with_tool(example_network, () => {
    expect_options_refused("{option} '{text}'", "{option}: {not_utf8}")
  })
}

// Good UTF-8, up to each end of the range that's refused.
const good_characters: List<Text> = [
  "·",
  "\u{feff}",
  "\u{fffd}",
  "\u{e000}",
  "\u{10fe7f}",
  "\u{10ff00}",
  "\u{10ffff}",
]

const refused_characters: List<Text> = ["\u{10fe80}", "\u{10feff}"]

fn is_refused_character(character: Char) -> Bool { 0x10fe80 <= Int(character) <= 0x10feff }

fn draw_bytes(edit rng: random.Rng) -> List<u8> {
  characters = good_characters + refused_characters
  character = rng.choice(characters) else panic("it isn't empty")
  match rng.below(6) {
    0 => [u8(0x80 + rng.below(0x80))]
    1 => copy character.bytes[..character.size - 1]
    else => copy character.bytes
  }
}

test "whatever bytes a format or separator has, they're printed exactly or refused" (seed: u64)
    with scenarios {
  var rng = random.new(seed)
  with_tool(
    () => for _ in 0..8 {
      given = draw_bytes(edit rng) + draw_bytes(edit rng)
      (option, value, line) = match rng.below(3) {
        0 => ("--separator", given, concat(["W2XYZ", given, "RELAY\n"]))
        1 => ("--format", concat([given, `{path}`]), concat([given, "W2XYZ,RELAY\n"]))
        else => ("--format", concat([`{path}`, given]), concat(["W2XYZ,RELAY", given, "\n"]))
      }

      outcome = run_command("net {option} '{argument(value)}'", input: "w2xyz relay")
      if given.utf8() is some(text) and not text.char_list().any(is_refused_character) {
        expect outcome.exit_code == 0 and outcome.stdout.bytes == line
      } else {
        expect outcome == refusal("{option}: {not_utf8}")
      }
    }
  )
}
