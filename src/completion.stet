// Completes a partly typed hop from the network's aliases and heard stations.
import extra/fuzzy
import extra/term_ui
import ./hop
import ./network { Network }

// The known hops that have the typed characters in order, best first. A count that's been typed
// stays on an alias, so ar-3 gives AREA-3.
pub fn matches(typed: Str, net: Network) -> List<Text> {
  suffix = count_suffix(typed)
  names = net.aliases.map(name => name + suffix) + net.heard.keys()

  // A capital letter would make the search case-sensitive.
  fuzzy.query(typed.lower_ascii()).best_match_indexes(names, names.size).map(index => names[index])
}

fn count_suffix(typed: Str) -> Text {
  if typed.cut('-').1 is some(digits) and digits.bytes.all(byte => byte.is_digit()) {
    "-{digits}"
  } else {
    ""
  }
}

// What Tab offers for the word before the cursor.
pub fn at_cursor(before: Str, net: Network) -> term_ui.Completions {
  start = (before.bytes.find_last_where(byte => hop.separators.has(byte)) else -1) + 1
  term_ui.Completions { start, candidates: matches(before[start..], net) }
}
