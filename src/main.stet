// relay-path NETWORK [--format TEMPLATE] [--separator TEXT] [--history FILE]
import cli
import io
import screen_io
import system
import terminal
import ./dialog
import ./history
import ./network { Network }
import ./path_rules { Accepted }
import ./session { Session }
import ./transmit

// Builds a relay path hop by hop, and prints it.
data Options {
  network: cli.File,  // the file of the hop ceiling, honored aliases and heard stations
  // the line to print, with {path} where the hops go, {home} for your callsign, {hops} for the
  // total
  format: transmit.Template = "\{path}",
  separator: transmit.Separator = ",",  // what goes between the hops
  // where earlier paths are kept, in place of ~/.local/state/relay-path/history, or /dev/null to
  // keep none
  history: cli.File?,
}

Options is cli.Cli {
  network as "NETWORK",
  format as "--format TEMPLATE",
  separator as "--separator TEXT",
  history as "--history FILE"
}

// Each holds the message for the operator.
type Failure =
  | bad_input(Text)    // An option or a file was refused, or something couldn't be read.
  | lost_output(Text)  // The finished path wasn't printed, or wasn't saved.

// At most one line is printed: the finished path, in the operator's format. It keeps the spec's
// rules, under the ceiling and with the home that are written in the network file.
claim before io.write_stdout(bytes) {
  not io.write_stdout called and any cli.read<Options>(_, _, _, _, _) returned options {
    any dialog.build_path(_, _) returned some(path) {
      any load_network(_) returned net {
        is_read_from(options.network, net)
          and bytes == transmit.line_for(path.hops, options.format, options.separator, net) + "\n"
          and path_rules.may_be_sent(path.hops, net.ceiling)
      }
    }
  }
}

// That format and separator are the very bytes that the operator gave. An argument's text needn't
// be, since it has an escape for each byte that isn't UTF-8.
claim before io.write_stdout(_) {
  any cli.read<Options>(_, _, _, _, _) returned options {
    system.unescaped_name(options.format) == options.format
      and system.unescaped_name(options.separator) == options.separator
  }
}

// The format and separator don't change that path, for someone who reads the line back.
claim before io.write_stdout(bytes) {
  any cli.read<Options>(_, _, _, _, _) returned options {
    any dialog.build_path(_, _) returned some(path) {
      any load_network(_) returned net {
        is_read_from(options.network, net)
          and bytes.strip_suffix("\n") is some(line)
          and transmit.reads_as(line, path.hops, options.format, options.separator, net)
      }
    }
  }
}

// The others write --help, and the prompt when standard error isn't a terminal.
claim never uses Stdout except [
  io.write_stdout,
  cli.read,
  cli.report,
  terminal.prompt,
  screen_io.ScreenIo,
]

// The history gets only the path that the operator finished, and only once it's been printed.
claim before history.save(_, saved) {
  dialog.build_path returned some(saved)
    and print_path(saved, _, _) returned _
    and io.write_stdout returned _
}

// Nothing else changes the disk, so one that can't be written never costs the operator a path.
claim never uses files except [files.read, history.save]

spec fn is_read_from(file: cli.File, net: Network) -> Bool {
  any io.read_text(name, _) returned text {
    name == file.path() and network.describes(text.lines(), net)
  }
}

spec fn wants_history(options: Options) -> Bool {
  if options.history is some(named) { named.text() != "/dev/null" }
}

fn load_network(file: cli.File) -> Network {
  text = io.read_text(file.path()) catch e { fail Failure.bad_input(e.unquoted()) }
  network.parse(text) catch invalid { fail Failure.bad_input("{file.text()}: {invalid.message}") }
}

fn print_path(path: Accepted, format: transmit.Format, net: Network) {
  claim io.write_stdout called

  line = format.write(path, net)
  io.write_stdout("{line}\n") catch e { fail Failure.lost_output("the path wasn't printed: {e}") }
}

// Returns whether there was a path to print.
fn run(options: Options) -> Bool {
  // The dialog starts with no hops, the network in the operator's file, and any history.
  claim before dialog.build_path(start, _) {
    start.hops.is_empty()
      and is_read_from(options.network, start.net)
      and if wants_history(options) {
        history.load returned start.earlier
      } else {
        start.earlier.is_empty()
      }
  }

  // A run without a history has none to fail on.
  claim if not wants_history(options) { history.load never called and history.save never called }

  // A format that could change the path is refused before any entry is read.
  claim before dialog.build_path(start, _) {
    transmit.is_safe(options.format, options.separator, start.net)
  }

  // The path is saved once, in the history that it could have been recalled from.
  claim before history.save(place, _) { history.load(place.file, _) returned _ }
  claim history.save.calls.size <= 1

  // A terminal is never treated as a pipe, which would skip the confirmation.
  claim before dialog.build_path(_, is_attended) {
    Terminal.is_terminal(:input) returned is_attended
  }

  // A finished path is never dropped.
  claim after dialog.build_path(_, _) returned some(path) { print_path(path, _, _) called }
  claim if succeeds and result {
    io.write_stdout returned _ and if wants_history(options) { history.save returned _ }
  }

  net = load_network(options.network)
  format = transmit.Format { template: options.format, separator: options.separator }
  format.check(net) catch invalid { fail Failure.bad_input(invalid.message) }
  past = history.open(options.history, options.network) catch unusable {
    fail Failure.bad_input(unusable.message)
  }

  var draft = Session.new(net, past.earlier)
  finished = dialog.build_path(edit draft, Terminal.is_terminal(:input)) catch e {
    fail Failure.bad_input("{e}")
  }

  path = finished else return false
  proof transmit.safe_format_keeps_path(path.hops, options.format, options.separator, draft.net)
  print_path(path, format, draft.net)
  history.add(past.place, path) catch unusable { fail Failure.lost_output(unusable.message) }

  true
}

fn report_error(exit_code: u8, message: Str) -> u8 {
  io.report(exit_code, "relay-path: {system.unquoted_line(message)}")
}

fn main() -> u8 {
  options = cli.read<Options>("relay-path") catch e { return cli.report(e) }
  has_path = run(options) catch failure {
    return match failure {
      :bad_input(message) => report_error(2, message)
      :lost_output(message) => report_error(3, message)
    }
  }

  if has_path { 0 } else { 1 }
}
