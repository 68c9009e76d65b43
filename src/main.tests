// The sample networks and the helpers for whole runs of the real main, on a simulated machine. The
// tests that use them are in runs/, with a file for each subject.
import extra/tui
import server/scenarios {
  CommandResult, HostProcess, becomes_true, read_file, run_command, start_command,
}

pub const example_network: [u8] = embed "../network.example"
pub const coverage_network: [u8] = embed "../coverage.example"

const small_network = """
  ceiling 5
  alias AREA
  alias RELAY
  station K1ABC-7
  station K2ABC
  station W2XYZ
  """

pub const homeless_network = """
  ceiling 12
  alias AREA
  alias WIDE2
  station K1ABC-7
  station HILLTOP
  station W2XYZ
  station G0FAR

  """

// The same, with a home.
pub const home_network: Text = homeless_network + """
  home n0call
  repeater HILLTOP WIDE2
  repeater W2XYZ
  hears HILLTOP N0CALL
  hears W2XYZ HILLTOP
  hears G0FAR W2XYZ

  """

// Another network's file, to name as the history by mistake.
pub const car_network = "# The car.\nstation K9CAR\n  Ceiling 2 # most\nalias WIDE2\n"

pub const default_history = "/home/op/.local/state/relay-path/history"

// Runs the scene on a machine that has this network in the file `net`.
pub fn with_tool(net: [u8] = small_network, has_home_variable: Bool = true, scene: fn()) {
  settings: List<Str> = if has_home_variable { ["HOME=/home/op"] } else { [] }
  scenarios.run(main, autostart: false, settings: settings, files: [("net", net)], scene)
}

// Pipes the input in, with the file `past` as the history.
pub fn pipe(input: [u8], options: Str = "") -> CommandResult {
  run_command("net --history past {options}", input: input)
}

// The input stays open and empty, so the run has to end before any entry is read.
pub fn run_without_entries(arguments: Str) -> CommandResult {
  process = start_command(arguments)
  exit_code = process.wait_for_exit(1m) else panic("the run is waiting for an entry")
  CommandResult { exit_code, stdout: process.stdout(), stderr: process.stderr() }
}

// How a run ends if an option or a file can't be used.
pub fn refusal(message: Str) -> CommandResult {
  CommandResult { exit_code: 2, stderr: "relay-path: {message}\n" }
}

pub fn expect_path(outcome: CommandResult, line: Str, exit_code: Int = 0) {
  expect outcome.exit_code == exit_code and outcome.stdout == "{line}\n"
}

pub fn expect_no_path(outcome: CommandResult, exit_code: Int) {
  expect outcome.exit_code == exit_code and outcome.stdout == ""
}

pub fn expect_last_messages(outcome: CommandResult, lines: [Str]) {
  expect outcome.stderr.lines().last_items(lines.size) == lines
}

pub fn expect_options_refused(options: Str, message: Str) {
  expect run_without_entries("net --history past {options}") == refusal(message)
  expect read_file("past") is none
}

// Standard output is a pipe, as it is in `path=$(relay-path net)`.
pub fn start_at_terminal(arguments: Str = "net") -> HostProcess {
  app = start_command(arguments, has_piped_output: true, has_terminal: true)
  press(app, "", "hop>")
  app
}

fn screen(app: HostProcess) -> Text {
  var pane = tui.Pane.new(80, 24, 0)
  _ = pane.push(app.terminal_output().bytes)
  pane.frame(0).text().lines().map(line => line.trim_end()).join("\n").trim_end()
}

// Types the keys, and waits for the text on the screen to end as expected.
pub fn press(app: HostProcess, keys: Str, expected: Str) {
  app.type_text(keys)
  _ = becomes_true(1s, () => screen(app).ends_with(expected))
  expect screen(app).last_bytes(expected.size) == expected
}

// Types a line, and waits for the reply and the next question.
pub fn exchange(app: HostProcess, line: Str, reply: Str, question: Str) {
  start = app.terminal_output().size
  app.type_text("{line}\r")
  expect becomes_true(1s, () => {
    fresh = app.terminal_output()[start..].replace("\r\n", "\n")
    fresh.find_last_bytes(question) is some(at) and fresh[..at].contains(reply)
  })
}

pub fn start_confirming(arguments: Str, path: Str) -> HostProcess {
  app = start_at_terminal(arguments)
  exchange(app, path, "Reaches:", "hop>")
  exchange(app, "", "", "[y/n]")
  app
}

pub fn expect_ending(app: HostProcess, keys: Str, exit_code: Int, output: Str) {
  app.type_text(keys)
  expect app.wait_for_exit(1s) == exit_code
  expect app.stdout() == output
}
