// The exchange with the operator. It all goes to standard error, so that standard output has only
// the finished path.
import io
import ./ask
import ./review
import ./route { Accepted }
import ./session { Session }

// Returns the finished path, or none if the run ended without one.
pub fn build_path(edit draft: Session, is_attended: Bool) -> Accepted? {
  claim if succeeds and result is some(path) {
    route.hops_consumed(path.hops) <= (old draft).net.ceiling
  }

  claim if is_attended and succeeds and result is not none {
    last ask.confirmation(_) returned some(true)
  }

  if is_attended { converse(edit draft) } else { follow_script(edit draft) }
}

fn converse(edit draft: Session) -> Accepted? {
  ceiling = draft.net.ceiling.with_noun("hop", "hops")
  io.print_error("The ceiling is {ceiling}. An empty line finishes the path. /help says more.")

  var to_mend = ""
  loop {
    line = try ask.entry(to_mend, draft)
    to_mend = ""
    reply = draft.enter(line) catch mistake {
      io.print_error(mistake.message)

      // Refused hops come back on the next line, so they needn't be typed again.
      if not line.trim().starts_with("/") { to_mend = line.trim() }
      continue
    }

    match reply {
      :shown(text) => io.print_error(text)
      :finished(path) => if try ask.confirmation("Save and use {review.listed(path.hops)}?") {
        return path
      }
      :quit => return none
    }
  }
}

// Takes entries from a pipe or a file, whose end finishes the path. Nobody is there to put a
// mistake right, so the first one ends the run. Skipping it would give a path with a hop missing.
fn follow_script(edit draft: Session) -> Accepted? {
  loop {
    line = ask.plain_line() else "/done"
    reply = draft.enter(line) catch mistake {
      io.print_error(mistake.message)
      return none
    }

    match reply {
      :shown(text) => io.print_error(text)
      :finished(path) => return path
      :quit => return none
    }
  }
}
