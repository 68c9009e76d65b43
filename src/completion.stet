// Completes a partly typed hop from the network's aliases and heard stations.
import extra/fuzzy
import extra/term_ui
import ./hop
import ./network { Network }

// The known hops that have the typed characters in order, best first. A count that's been typed
// stays on an alias, so ar-3 gives AREA-3.
pub fn matches(typed: Str, net: Network) -> List<Text> {
  names = with_typed_count(net.aliases, typed) + net.heard.keys()

  // A capital letter would make the search case-sensitive.
  fuzzy.query(typed.lower_ascii()).best_match_indexes(names, names.size).map(index => names[index])
}

// A count that the prompt would refuse leaves no aliases. A dash alone is kept, ready for its
// count.
fn with_typed_count(aliases: [Text], typed: Str) -> List<Text> {
  digits = typed.cut('-').1 else return aliases
  if not digits.is_empty() {
    _ = hop.parse_number(digits) catch _ { return [] }
  }

  aliases.map(name => "{name}-{digits}")
}

// What Tab offers for the word before the cursor.
pub fn at_cursor(before: Str, net: Network) -> term_ui.Completions {
  start = (before.bytes.find_last_where(byte => hop.separators.has(byte)) else -1) + 1
  term_ui.Completions { start, candidates: matches(before[start..], net) }
}
