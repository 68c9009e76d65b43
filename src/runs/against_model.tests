// Runs through a pipe and at a terminal, compared with src/model.tests.
import server/scenarios { CommandResult, read_file, write_file }
import ../main { exchange, expect_ending, pipe, start_at_terminal, with_tool }
import ../model { Model, Run, Runs }

// The runs share a history, and each has its own ceiling.
fn check_runs(runs: [Run], check_run: fn(Run, edit Model)) {
  var operator = Model {}
  write_file("past", operator.history_file())
  for run in runs {
    write_file("net", run.network_file())
    operator.path = []
    check_run(run, edit operator)
    expect read_file("past") == operator.history_file()
  }
}

// Gives a run its entries through a pipe, and compares all that it writes with the model.
fn check_piped_run(run: Run, edit operator: Model) {
  var expected = CommandResult { exit_code: 1 }

  // Empty lines are skipped, and the end of the input finishes the path.
  for entry in run.entries.filter(entry => entry is not :empty_line) + [:done] {
    match operator.enter(entry, run.ceiling) {
      :shown(text) => expected.stderr.add("{text}\n")
      :refused(why) => {
        expected.stderr.add("{why}\n")
        break
      }
      :finished => {
        expected.exit_code = 0
        expected.stdout = "{model.joined(operator.path, ",")}\n"
        operator.save()
        break
      }
    }
  }

  expect pipe(run.input()) == expected
}

test "piped runs match a simple model of the spec" (runs: Runs) with scenarios {
  with_tool(() => check_runs(runs, check_piped_run))
}

fn check_attended_run(run: Run, edit operator: Model, has_editor: Bool) {
  app = start_at_terminal("{if has_editor { "" } else { "TERM=dumb " }}net --history past")
  for index, entry in run.entries + [:empty_line] {
    match operator.enter(entry, run.ceiling) {
      :shown(text) => exchange(app, run.line(entry), "{text}\n", "hop>")
      :refused(why) => {
        exchange(app, run.line(entry), "{why}\n", "hop>")
        if has_editor { app.type_text("\u{15}") }  // Ctrl-U erases the hops that came back.
      }
      :finished => {
        exchange(app, run.line(entry), "", "Save and use {model.joined(operator.path, " ")}?")
        expect read_file("past") == operator.history_file() and app.stdout() == ""
        if index == run.entries.size {
          expect_ending(app, "y\r", 0, "{model.joined(operator.path, ",")}\n")
          operator.save()
          return
        }

        exchange(app, "n", "", "hop>")
      }
    }
  }

  expect_ending(app, "/quit\r", 1, "")
}

test "runs at a terminal match the model" (runs: Runs, has_editor: Bool) with scenarios {
  with_tool(() => check_runs(runs, (run, edit operator) => {
    check_attended_run(run, edit operator, has_editor)
  }))
}

// Generated runs seldom strand two stations, or go on after a no.
const menu: List<model.Entry> = [
  :hops([:heard, :counted], :comma),
  :hops([:also_heard, :unheard], :space),
  :hops([:spent], :space),
  :misspelled([:bare]),
  :undo,
  :clear,
  :recall(3),
  :done,
  :empty_line,
]

test "every run of three entries from a menu matches the model" with scenarios {
  set_time_limit(120s)
  run = Run { ceiling: 6, entries: [each(menu), each(menu), each(menu)], is_lower_case: true }
  with_tool(() => {
    check_runs([run], check_piped_run)
    check_runs([run], (same, edit operator) => check_attended_run(same, edit operator, true))
  })
}
