// The exchange with the operator. It all goes to standard error, so that standard output has only
// the finished path.
import io
import ./ask
import ./hop
import ./review
import ./path_rules { Accepted }
import ./session { Session }

// Returns the finished path, or none if the run ended without one.
pub fn build_path(edit draft: Session, is_attended: Bool) -> Accepted? {
  claim if succeeds and result is some(path) {
    path_rules.hops_consumed(path.hops) <= (old draft).net.ceiling
  }

  claim if is_attended and succeeds and result is not none {
    last ask.confirmation(_) returned some(true)
  }

  // The question names the path that's then returned.
  claim before ask.confirmation(question) {
    last Session.enter returned :finished(path)
      and question == "Save and use " + review.hop_list(path.hops) + "?"
  }

  claim if succeeds and result is some(path) { last Session.enter returned :finished(path) }

  // Nothing is entered after a yes, so it can't be used for another path.
  claim before Session.enter(_, _) { ask.confirmation never returned some(true) }

  // A script never gets a path after a mistake.
  claim if not is_attended and succeeds and result is not none { Session.enter never failed }

  // Nor does it get one that stops short: only /done or the end of the input finishes it.
  claim if not is_attended and succeeds and result is not none {
    last ask.plain_line returned typed
      and if typed is some(line) { hop.capitals(line).word_list() is ["/DONE"] }
  }

  // Each entry starts from the path that the last good entry left, so no hop is lost between them.
  claim before Session.enter(current, _) {
    (Session.enter returned _ or current.hops == (old draft).hops)
      and after Session.enter(left, _) returned _ {
        Session.enter returned _ or current.hops == left.hops
      }
  }

  // Every reply is shown.
  claim after Session.enter(_, _) returned :shown(text) { io.print_error(text) called }

  if is_attended { converse(edit draft) } else { follow_script(edit draft) }
}

fn converse(edit draft: Session) -> Accepted? {
  // Each line is entered once, as it was typed.
  claim before Session.enter(_, line) {
    last ask.entry returned some(line) and ask.entry.calls.size == Session.enter.calls.size + 1
  }

  claim if succeeds and last ask.entry returned some(_) {
    ask.entry.calls.size == Session.enter.calls.size
  }

  // A yes always gives the path.
  claim if succeeds and ask.confirmation returned some(true) { result is not none }

  ceiling = draft.net.ceiling.with_noun("hop", "hops")
  io.print_error("The ceiling is {ceiling}. An empty line finishes the path. /help says more.")

  var to_mend = ""
  loop {
    line = try ask.entry(to_mend, draft)
    to_mend = ""
    reply = draft.enter(line) catch mistake {
      io.print_error(mistake.message)

      // Refused hops come back on the next line, so they needn't be typed again.
      if not line.trim().starts_with("/") { to_mend = line.trim() }
      continue
    }

    match reply {
      :shown(text) => io.print_error(text)
      :finished(path) => if try ask.confirmation("Save and use {review.listed(path.hops)}?") {
        return path
      }
      :quit => return none
    }
  }
}

// Whether a call that read a line gave a blank one.
spec fn gave_blank(outcome: Text??) -> Bool { outcome is some(some(line)) and line.is_blank() }

// Takes entries from a pipe or a file, whose end finishes the path. Nobody is there to put a
// mistake right, so the first one ends the run. Skipping it would give a path with a hop missing.
fn follow_script(edit draft: Session) -> Accepted? {
  // Each line that isn't blank is entered once, as it was read.
  claim before Session.enter(_, line) {
    last ask.plain_line returned typed
      and line == (typed else "/done")
      and not line.is_blank()
      and ask.plain_line.calls.count(call => not gave_blank(call.result))
        == Session.enter.calls.size + 1
  }

  claim if succeeds {
    ask.plain_line.calls.count(call => not gave_blank(call.result)) == Session.enter.calls.size
  }

  // A script gets its path exactly when it finishes one.
  claim if succeeds {
    (result is not none) == (Session.enter returned :finished(_))
  }

  loop {
    line = ask.plain_line() else "/done"
    if line.is_blank() { continue }

    proof has_a_word(line)
    reply = draft.enter(line) catch mistake {
      io.print_error(mistake.message)
      return none
    }

    match reply {
      :shown(text) => io.print_error(text)
      :finished(path) => return path
      :quit => return none
    }
  }
}

// The session finishes the path at a line with no words, and each of those is blank.
proof fn has_a_word(line: Str) {
  require not line.is_blank()
  claim hop.capitals(line).word_list().size > 0

  if hop.capitals(line).word_list().size == 0 { spaces_are_blank(line) }
}

proof fn spaces_are_blank(bytes: [u8]) {
  require every byte in bytes { byte.is_space() }
  claim every code in utf8_chars(bytes) { is_blank_char(code) }

  if bytes.size > 0 { spaces_are_blank(bytes[1..]) }
}
