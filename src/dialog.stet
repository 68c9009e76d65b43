// The exchange with the operator. It all goes to standard error, so that standard output has only
// the finished path.
import io
import system
import ./route { Accepted }
import ./session { Session }

fn read_plain_line() -> Text? {
  line = try io.read_stdin_line(system.no_limit)
  line.utf8_lossy()
}

// Takes entries from a pipe or a file, whose end finishes the path. Nobody is there to put a
// mistake right, so the first one ends the run. Skipping it would give a path with a hop missing.
pub fn follow_script(edit draft: Session) -> Accepted? {
  claim if succeeds and result is some(path) {
    route.hops_consumed(path.hops) <= (old draft).net.ceiling
  }

  loop {
    line = read_plain_line() else "/done"
    reply = draft.enter(line) catch mistake {
      io.print_error(mistake.message)
      return none
    }

    match reply {
      :shown(text) => io.print_error(text)
      :finished(path) => return path
      :quit => return none
    }
  }
}
