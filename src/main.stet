// relay-path NETWORK [--format TEMPLATE] [--separator TEXT]
import cli
import io
import system
import ./dialog
import ./network { Network }
import ./route { Accepted }
import ./session { Session }
import ./transmit

// Builds a relay path hop by hop, and prints it.
data Options {
  network: cli.File,  // the file of the hop ceiling, honored aliases and heard stations
  format: transmit.Template = "\{path}",  // the line to print, with {path} where the hops go
  separator: transmit.Separator = ",",  // what goes between the hops
}

Options is cli.Cli {
  network as "NETWORK", format as "--format TEMPLATE", separator as "--separator TEXT"
}

// Each holds the message for the operator.
type Failure = read_failed(Text) | write_failed(Text)

fn load_network(file: cli.File) -> Network {
  text = io.read_text(file.path()) catch e { fail Failure.read_failed(e.unquoted()) }
  network.parse(text) catch invalid { fail Failure.read_failed("{file.text()}: {invalid.message}") }
}

fn print_path(path: Accepted, options: Options) {
  line = transmit.Format { template: options.format, separator: options.separator }.write(path)
  io.write_stdout("{line}\n") catch e { fail Failure.write_failed("the path wasn't printed: {e}") }
}

// Returns whether there was a path to print.
fn run(options: Options) -> Bool {
  var draft = Session.new(load_network(options.network))
  finished = dialog.build_path(edit draft, Terminal.is_terminal(:input)) catch e {
    fail Failure.read_failed("{e}")
  }

  path = finished else return false
  print_path(path, options)
  true
}

fn report_error(exit_code: u8, message: Str) -> u8 {
  io.report(exit_code, "relay-path: {system.unquoted_line(message)}")
}

fn main() -> u8 {
  options = cli.read<Options>("relay-path") catch e { return cli.report(e) }
  has_path = run(options) catch failure {
    return match failure {
      :read_failed(message) => report_error(2, message)
      :write_failed(message) => report_error(3, message)
    }
  }

  if has_path { 0 } else { 1 }
}
