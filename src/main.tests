// The sample networks and the helpers for whole runs of the real main, on a simulated machine. The
// tests that use them are in runs/, with a file for each subject.
import extra/tui
import server/scenarios {
  CommandResult, HostProcess, becomes_true, read_file, run_command, start_command, write_file,
}
import ./model { Model, Run, Runs }

pub const example_network: [u8] = embed "../network.example"
pub const coverage_network: [u8] = embed "../coverage.example"

const small_network = """
  ceiling 5
  alias AREA
  alias RELAY
  station K1ABC-7
  station K2ABC
  station W2XYZ
  """

pub const homeless_network = """
  ceiling 12
  alias AREA
  alias WIDE2
  station K1ABC-7
  station HILLTOP
  station W2XYZ
  station G0FAR

  """

// The same, with a home.
pub const home_network: Text = homeless_network + """
  home n0call
  repeater HILLTOP WIDE2
  repeater W2XYZ
  hears HILLTOP N0CALL
  hears W2XYZ HILLTOP
  hears G0FAR W2XYZ

  """

// Another network's file, to name as the history by mistake.
pub const car_network = "# The car.\nstation K9CAR\n  Ceiling 2 # most\nalias WIDE2\n"

pub const default_history = "/home/op/.local/state/relay-path/history"

// Runs the scene on a machine that has this network in the file `net`.
pub fn with_tool(net: [u8] = small_network, has_home_variable: Bool = true, scene: fn()) {
  settings: List<Str> = if has_home_variable { ["HOME=/home/op"] } else { [] }
  scenarios.run(main, autostart: false, settings: settings, files: [("net", net)], scene)
}

// Pipes the input in, with the file `past` as the history.
pub fn pipe(input: [u8], options: Str = "") -> CommandResult {
  run_command("net --history past {options}", input: input)
}

// The input stays open and empty, so the run has to end before any entry is read.
pub fn run_without_entries(arguments: Str) -> CommandResult {
  process = start_command(arguments)
  exit_code = process.wait_for_exit(1m) else panic("the run is waiting for an entry")
  CommandResult { exit_code, stdout: process.stdout(), stderr: process.stderr() }
}

// How a run ends if an option or a file can't be used.
pub fn refusal(message: Str) -> CommandResult {
  CommandResult { exit_code: 2, stderr: "relay-path: {message}\n" }
}

pub fn expect_path(outcome: CommandResult, line: Str, exit_code: Int = 0) {
  expect outcome.exit_code == exit_code and outcome.stdout == "{line}\n"
}

pub fn expect_no_path(outcome: CommandResult, exit_code: Int) {
  expect outcome.exit_code == exit_code and outcome.stdout == ""
}

pub fn expect_last_messages(outcome: CommandResult, lines: [Str]) {
  expect outcome.stderr.lines().last_items(lines.size) == lines
}

pub fn expect_options_refused(options: Str, message: Str) {
  expect run_without_entries("net --history past {options}") == refusal(message)
  expect read_file("past") is none
}

// Standard output is a pipe, as it is in `path=$(relay-path net)`.
pub fn start_at_terminal(arguments: Str = "net") -> HostProcess {
  app = start_command(arguments, has_piped_output: true, has_terminal: true)
  press(app, "", "hop>")
  app
}

fn screen(app: HostProcess) -> Text {
  var pane = tui.Pane.new(80, 24, 0)
  _ = pane.push(app.terminal_output().bytes)
  pane.frame(0).text().lines().map(line => line.trim_end()).join("\n").trim_end()
}

// Types the keys, and waits for the text on the screen to end as expected.
pub fn press(app: HostProcess, keys: Str, expected: Str) {
  app.type_text(keys)
  _ = becomes_true(1s, () => screen(app).ends_with(expected))
  expect screen(app).last_bytes(expected.size) == expected
}

// Types a line, and waits for the reply and the next question.
pub fn exchange(app: HostProcess, line: Str, reply: Str, question: Str) {
  start = app.terminal_output().size
  app.type_text("{line}\r")
  expect becomes_true(1s, () => {
    fresh = app.terminal_output()[start..].replace("\r\n", "\n")
    fresh.find_last_bytes(question) is some(at) and fresh[..at].contains(reply)
  })
}

pub fn start_confirming(arguments: Str, path: Str) -> HostProcess {
  app = start_at_terminal(arguments)
  exchange(app, path, "Reaches:", "hop>")
  exchange(app, "", "", "[y/n]")
  app
}

pub fn expect_ending(app: HostProcess, keys: Str, exit_code: Int, output: Str) {
  app.type_text(keys)
  expect app.wait_for_exit(1s) == exit_code
  expect app.stdout() == output
}

test "each entry is reviewed, and only the path goes to standard output" with scenarios {
  with_tool(() => {
    expect run_command("net", input: "k1abc-7\r\nAREA-3") == CommandResult {
      stdout: "K1ABC-7,AREA-3\n",
      stderr: "  Path:        K1ABC-7\n  Hops:        1 of 5\n  Reaches:     K1ABC-7\n"
        + "  Path:        K1ABC-7 AREA-3\n  Hops:        4 of 5\n  Reaches:     K1ABC-7\n",
    }
  })
}

test "the README's piped example works on the example network" with scenarios {
  with_tool(example_network, () => {
    outcome = run_command(`net --format 'UNPROTO APRS VIA {path}'`, input: "hilltop wide2-2\n")
    expect_path(outcome, "UNPROTO APRS VIA HILLTOP,WIDE2-2")
  })
}

test "a script with a mistake in it gets no path" with scenarios {
  input = each("", "W2XYZ\nARAE-2\nRELAY\n", "AREA-6\n", "AREA-0\nW2XYZ\n", "W2XYZ\n/quit\n")
  with_tool(() => {
    outcome = run_command("net", input: input)
    expect_no_path(outcome, 1)
    expect read_file(default_history) is none
  })
}

test "a stray empty line in a pipe loses no hops" with scenarios {
  input = each("HILLTOP\n\nWIDE2-2\n", "\nHILLTOP\n\n \t\nWIDE2-2\n\n/done\nAREA-1\n")
  with_tool(example_network, () => {
    outcome = pipe(input)
    expect_path(outcome, "HILLTOP,WIDE2-2")
    expect read_file("past") == "HILLTOP WIDE2-2\n"
  })
}

test "a stray empty line in a pipe hides no unreachable station" with scenarios {
  with_tool(() => {
    outcome = pipe("area-0\n\nw2xyz\n")
    expect_no_path(outcome, 1)
    expect outcome.stderr.contains("UNREACHABLE: W2XYZ") and read_file("past") is none
  })
}

test "an entry that isn't UTF-8 is a mistake" with scenarios {
  with_tool(() => {
    expect run_command("net", input: ['K', 0xff, '\n']) == CommandResult {
      exit_code: 1,
      stderr: "Can't use K\u{fffd}: a name has only the letters A to Z and digits.\n",
    }
  })
}

// Gives a run its entries through a pipe, and compares all that it writes with the model.
fn check_piped_run(run: Run, edit operator: Model) {
  var expected = CommandResult { exit_code: 1 }

  // Empty lines are skipped, and the end of the input finishes the path.
  for entry in run.entries.filter(entry => entry is not :empty_line) + [:done] {
    match operator.enter(entry, run.ceiling) {
      :shown(text) => expected.stderr.add("{text}\n")
      :refused(why) => {
        expected.stderr.add("{why}\n")
        break
      }
      :finished => {
        expected.exit_code = 0
        expected.stdout = "{model.joined(operator.path, ",")}\n"
        operator.save()
        break
      }
    }
  }

  expect pipe(run.input()) == expected
}

// The runs share a history, and each has its own ceiling.
fn check_runs(runs: [Run], check_run: fn(Run, edit Model)) {
  var operator = Model {}
  write_file("past", operator.history_file())
  for run in runs {
    write_file("net", run.network_file())
    operator.path = []
    check_run(run, edit operator)
    expect read_file("past") == operator.history_file()
  }
}

test "piped runs match a simple model of the spec" (runs: Runs) with scenarios {
  with_tool(() => check_runs(runs, check_piped_run))
}

table Blank      | text: Str {
  empty          | ""
  spaces         | "  "
  tab            | " \t"
  crlf           | "\r"
  page_break     | "\u{b}\u{c}"
  unicode_spaces | "\u{a0}\u{3000}"
}

test "blank lines change nothing in a piped run" (run: Run, strays: List<(u8, Blank)>)
    with scenarios {
  lines = run.entries.map(entry => run.line(entry)).filter(line => not line.is_empty())
  var padded = copy lines
  for (place, blank) in strays { padded.insert(Int(place) % (padded.size + 1), blank.text) }

  with_tool(run.network_file(), () => {
    for name in ["plain", "padded"] { write_file(name, Model {}.history_file()) }
    expect run_command("net --history padded", input: padded.join("\n"))
      == run_command("net --history plain", input: lines.join("\n"))
    expect read_file("padded") == read_file("plain")
  })
}

test "a path that can't be printed is an error" with scenarios {
  with_tool(() => {
    process = start_command("net")
    process.close_output()
    process.type_text("W2XYZ\n/done\n")
    expect process.wait_for_exit(1m) == 3
    expect read_file(default_history) is none
  })
}

fn check_attended_run(run: Run, edit operator: Model, has_editor: Bool) {
  app = start_at_terminal("{if has_editor { "" } else { "TERM=dumb " }}net --history past")
  for index, entry in run.entries + [:empty_line] {
    match operator.enter(entry, run.ceiling) {
      :shown(text) => exchange(app, run.line(entry), "{text}\n", "hop>")
      :refused(why) => {
        exchange(app, run.line(entry), "{why}\n", "hop>")
        if has_editor { app.type_text("\u{15}") }  // Ctrl-U erases the hops that came back.
      }
      :finished => {
        exchange(app, run.line(entry), "", "Save and use {model.joined(operator.path, " ")}?")
        expect read_file("past") == operator.history_file() and app.stdout() == ""
        if index == run.entries.size {
          expect_ending(app, "y\r", 0, "{model.joined(operator.path, ",")}\n")
          operator.save()
          return
        }

        exchange(app, "n", "", "hop>")
      }
    }
  }

  expect_ending(app, "/quit\r", 1, "")
}

test "runs at a terminal match the model" (runs: Runs, has_editor: Bool) with scenarios {
  with_tool(() => check_runs(runs, (run, edit operator) => {
    check_attended_run(run, edit operator, has_editor)
  }))
}

// Generated runs seldom strand two stations, or go on after a no.
const menu: List<model.Entry> = [
  :hops([:heard, :counted], :comma),
  :hops([:also_heard, :unheard], :space),
  :hops([:spent], :space),
  :misspelled([:bare]),
  :undo,
  :clear,
  :recall(3),
  :done,
  :empty_line,
]

test "every run of three entries from a menu matches the model" with scenarios {
  set_time_limit(120s)
  run = Run { ceiling: 6, entries: [each(menu), each(menu), each(menu)], is_lower_case: true }
  with_tool(() => {
    check_runs([run], check_piped_run)
    check_runs([run], (same, edit operator) => check_attended_run(same, edit operator, true))
  })
}
