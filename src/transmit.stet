// The operator's transmit format. The terms of its claims are in transmit_specs.stet, and its
// lemmas in transmit_proofs.stet.
part transmit_specs, transmit_proofs

import system
import ./hop { Hop }
import ./network { Network }
import ./path_rules { Accepted }

const path_placeholder = "\{path}"
const home_placeholder = "\{home}"
const hops_placeholder = "\{hops}"

const max_total_size = 20  // A total is within the ceiling, and no Int is longer when it's written.

// In an argument, each byte that isn't UTF-8 arrives as an escape in this range, and so does each
// byte of a character in it. Printing the escapes would print bytes that were never given.
type Verbatim = Text
  where not system.has_escapes(it), "has to be UTF-8, with no character from U+10FE80 to U+10FEFF"

pub type Template = Verbatim where it.contains(path_placeholder), "needs \{path} where the hops go"
pub type Separator = Verbatim where not it.is_empty(), "can't be empty"

pub data Format { template: Template, separator: Separator }

// Why a format or a separator can't be used.
pub data Invalid { message: Text }

// What comes before and after {path}.
fn Format.sides(self) -> (Str, Str) {
  (before, some(after)) =
    @template.cut_text(path_placeholder) else panic("a Template has a \{path}")
  (before, after)
}

fn fill_home(text: Str, net: Network) -> Text {
  area = net.coverage else return text
  text.replace(home_placeholder, area.home)
}

fn fill_total(text: Str, total: i128) -> Text { text.replace(hops_placeholder, "{total}") }

fn fill(text: Str, net: Network, total: i128) -> Text { fill_total(fill_home(text, net), total) }

pub fn Format.write(self, path: Accepted, net: Network) -> Text {
  claim result == line_for(path.hops, @template, @separator, net)

  (left, right) = @sides()
  hops = path.hops.map(each_hop => each_hop.text()).join(@separator)
  total = path_rules.total(path.hops)
  fill(left, net, total) + hops + fill(right, net, total)
}

// Refuses a format that could change the path, whatever its hops turn out to be.
pub fn Format.check(self, net: Network) {
  claim succeeds == is_safe(@template, @separator, net)

  @check_placeholders(net)

  // An alias is reported even if it also touches a hop, since moving it away wouldn't help.
  @check_words(net)
  @check_edges(net)
}

fn Format.check_placeholders(self, net: Network) {
  if net.coverage is none and @template.contains(home_placeholder) {
    fail Invalid { message: "--format: \{home} needs a home line in the network file" }
  }

  (_, right) = @sides()
  if right.contains(path_placeholder) {
    fail Invalid { message: "--format: can't have \{path} more than once" }
  }
}

// No word may be an alias, whatever total is filled in.
fn Format.check_words(self, net: Network) {
  (left, right) = @sides()
  refuse_aliases("--format", fill(left, net, 0), net.aliases)
  refuse_aliases("--format", fill(right, net, 0), net.aliases)
  refuse_aliases_from_totals(fill_home(left, net), net)
  refuse_aliases_from_totals(fill_home(right, net), net)
  refuse_aliases("--separator", @separator, net.aliases)
}

// Nothing may run into a hop. A total is all digits, so it touches a hop just when 0 would.
fn Format.check_edges(self, net: Network) {
  (left, right) = @sides()
  proof totals_share_edges(left, right, net)
  before = fill(left, net, 0)
  after = fill(right, net, 0)
  if would_join_hop(before.bytes.last()) or would_join_hop(after.bytes.first()) {
    fail Invalid { message: "--format: can't have a letter, a digit or a dash next to \{path}" }
  }

  if would_join_hop(@separator.bytes.first()) or would_join_hop(@separator.bytes.last()) {
    fail Invalid { message: "--separator: can't begin or end with a letter, a digit or a dash" }
  }
}

fn would_join_hop(neighbor: u8?) -> Bool {
  neighbor is some(byte) and (byte.is_letter() or byte.is_digit() or byte == '-')
}

// The runs of letters and digits. They borrow from the text, so the caller puts it in capitals.
fn split_words(capitals: [u8]) -> List<[u8]> {
  capitals.split_where(byte => not (byte.is_letter() or byte.is_digit()))
}

fn alias_refusal(option: Str, alias: Str, total: Int? = none) -> Invalid {
  when = if total is some(hops) { ", as it would when \{hops} is {hops}" } else { "" }
  Invalid { message: "{option}: can't name the alias {alias}{when}" }
}

// Of several aliases, this reports the first in the network file.
fn refuse_aliases(option: Str, text: [u8], aliases: [Text]) {
  claim fails == names_an_alias(text, aliases)

  words = Set.of(split_words(text.upper_ascii()))
  for alias in aliases {
    if words.has(alias.bytes) { fail alias_refusal(option, alias) }
  }
}

// WIDE{hops} would spell WIDE2 for a path of two hops. The ceiling may be too high to try every
// total, but a total can only help to spell an alias that has its digits.
fn refuse_aliases_from_totals(text: Str, net: Network) {
  proved require not names_an_alias(with_total(text, 0), net.aliases)
  claim fails == may_name_an_alias(text, net)

  if not text.contains(hops_placeholder) { return }

  aliases = Set.of(net.aliases.map(alias => copy alias.bytes))
  totals = numbers_in(net.aliases, net.ceiling).keys()
  for at, total in totals {
    invariant every done in totals[..at] { not names_an_alias(with_total(text, done), net.aliases) }

    words = split_words(fill_total(text, total).bytes.upper_ascii())
    prove words == words_of(with_total(text, total))
    if words.first_where(word => aliases.has(word)) is some(alias) {
      prove names_an_alias(with_total(text, total), net.aliases)
      fail alias_refusal("--format", alias.utf8_lossy(), total)
    }
  }

  prove every total in 0..=net.ceiling {
    not names_an_alias(with_total(text, total), net.aliases)
  } by {
    new_alias_has_total(text, total, net.aliases)
  }
}

// Each number up to the ceiling whose digits are somewhere in a name. WIDE12 has 1, 12 and 2.
fn numbers_in(names: [Text], ceiling: Int) -> Set<Int> {
  claim every number in result { 0 <= number <= ceiling }
  claim every number in 0..=ceiling {
    if has_digits_of(names, number) { result.has(number) }
  }

  var numbers = Set<Int>()
  for at, name in names {
    invariant every number in numbers { 0 <= number <= ceiling }
    invariant every number in 0..=ceiling {
      if has_digits_of(names[..at], number) { numbers.has(number) }
    }

    for start in 0..name.size {
      invariant every number in 0..=ceiling {
        if has_digits_of(names[..at], number)
            or any done in 0..start { appears_at(name, signed_decimal(number), done) } {
          numbers.has(number)
        }
      }

      numbers.extend(leading_numbers(name.bytes[start..], ceiling))
    }
  }

  numbers
}

fn leading_numbers(text: [u8], ceiling: Int) -> List<Int> {
  claim every number in result { 0 <= number <= ceiling }
  claim every number in 0..=ceiling {
    if text.starts_with(signed_decimal(number)) { result.has(number) }
  }

  var numbers = List<Int>()
  for last in 0..min(text.size, max_total_size) {
    if text[..last + 1].parse_digits(10) is some(number) and number <= ceiling {
      numbers.push(number)
    }
  }

  numbers
}
