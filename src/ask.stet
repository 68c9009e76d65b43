// Questions at a terminal. One that can't edit a line, as with TERM=dumb, is read plainly instead.
import io
import screen_io
import system
import terminal
import extra/prompt
import ./completion
import ./session { Session }

const entry_label = "hop> "

// Returns none when the input has ended.
pub fn plain_line() -> Text? {
  line = try io.read_stdin_line(system.no_limit)
  line.utf8_lossy()
}

fn plain_answer(label: Str) -> Text? {
  _ = Stderr.write(label.bytes)
  plain_line()
}

// The line starts out holding `initial`. Returns none at Ctrl-C or Ctrl-D.
pub fn entry(initial: Str, draft: Session) -> Text? {
  edited_entry(initial, draft) catch e {
    match e {
      terminal.NoTerminal(_) => plain_answer(entry_label)
      screen_io.Interrupted(_) => none
      system.FsError(failure) => fail failure
    }
  }
}

fn edited_entry(initial: Str, draft: Session) -> Text? {
  // A new editor for each entry keeps commands and single hops out of what Up recalls.
  var editor = prompt.Input.new(entry_label, draft.earlier)
  editor.set_text(initial)
  answer = terminal.prompt(screen => with screen_io.ScreenIo = screen {
    editor.read(complete: before => completion.at_cursor(before, draft.net))
  })

  match answer {
    :text(line) => line
    :interrupted | :eof => none
  }
}

// Enter alone isn't an answer, so pressing it twice can't confirm a path. Returns none at Ctrl-C or
// Ctrl-D.
pub fn confirmation(question: Str) -> Bool? {
  edited_confirmation(question) catch e {
    match e {
      terminal.NoTerminal(_) => plain_confirmation(question)
      screen_io.Interrupted(_) => none
      system.FsError(failure) => fail failure
    }
  }
}

fn edited_confirmation(question: Str) -> Bool? {
  terminal.prompt(screen => with screen_io.ScreenIo = screen { prompt.confirm(question, none) })
}

fn plain_confirmation(question: Str) -> Bool? {
  loop {
    answer = try plain_answer("{question} [y/n] ")
    match answer.trim().lower_ascii() {
      "y" | "yes" => return true
      "n" | "no" => return false
      else => {}
    }
  }
}
