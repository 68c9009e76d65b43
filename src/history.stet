// The history file, which has one earlier path on each line, oldest first.
import cli
import io
import settings
import ./hop { Hop }
import ./network { Network }
import ./path_rules { Accepted }

// Where the history is kept. The program makes its own folder, but not one that the operator names.
pub data Place { file: Path, own_folder: Path? = none }

// The history as a run finds it. It has no place if the operator wants no history.
pub data Opened { place: Place? = none, earlier: List<Text> = [] }

// Why the history can't be read or saved.
pub data Unusable { message: Text }

// `named` is the file that --history names, if it's given.
pub fn open(named: cli.File?, network_file: cli.File) -> Opened {
  place = find_place(named) else return Opened {}
  earlier = load(place.file, network_file.path()) catch io.Error(e) {
    fail Unusable { message: e.unquoted() }
  }

  Opened { place, earlier }
}

// Makes this the newest path, unless there's no history.
pub fn add(place: Place?, path: Accepted) {
  kept = place else return
  save(kept, path) catch e {
    reason = match e {
      io.Error(failure) => failure.unquoted()
      Unusable(unusable) => unusable.message
    }

    fail Unusable { message: "the path wasn't saved: {reason}" }
  }
}

// Returns none if the operator wants no history.
fn find_place(named: cli.File?) -> Place? {
  file = named else return default_place() catch e { fail Unusable { message: "{e}" } }
  if file.text() == "/dev/null" { return none }
  Place { file: file.path() }
}

fn default_place() -> Place {
  folder = settings.path("XDG_STATE_HOME/relay-path")
    else settings.path("HOME/.local/state/relay-path")
    else fail settings.invalid("HOME", "it isn't set, so name a history file with --history")
  Place { file: "{folder}/history", own_folder: folder }
}

// A CR ends a line here, since a file that's refused for its line ends is still someone's network.
fn has_ceiling_line(text: Str) -> Bool {
  claim every net: Network {
    if network.describes(text.lines(), net) { result }
  }

  lines = text.lines()
  for index, line in lines {
    invariant every done in lines[..index] { not network.gives_a_ceiling(done.bytes.cut('\r').0) }

    pieces = line.split('\r').list()
    prove pieces[0] == line.bytes.cut('\r').0
    if pieces.any(network.is_ceiling_line) { return true }
  }

  false
}

fn refuse_network_file(file: Path, text: Str) {
  if has_ceiling_line(text) {
    fail Unusable {
      message: "{file.display()}: it looks like a network file, since it has a ceiling line",
    }
  }
}

fn load(file: Path, network_file: Path) -> List<Text> {
  // A history that can't be read is never taken for an empty one.
  claim if succeeds {
    io.read_text(file) failed io.Error { reason: :missing, .. } and result.is_empty()
      or any io.read_text(name, _) returned text {
        name == file and result == text.lines().filter(line => not line.is_blank())
      }
  }

  if io.is_same_file(file, network_file) {
    fail Unusable { message: "the history can't be kept in the network file" }
  }

  text = io.read_text(file) catch io.Error { reason: :missing, .. } { "" }
  refuse_network_file(file, text)
  text.lines().filter(line => not line.is_blank()).map(line => copy line)
}

// A path as the file holds it. /recall reads the hops as if they were typed.
spec fn stored_line(hops: [Hop]) -> [u8] { hops.map(each_hop => hop.spelling(each_hop)).join(" ") }

fn with_newest(lines: [Str], newest: Str) -> List<Str> {
  // No earlier path is lost, and one that's used again moves to the end.
  claim every line in lines { result.has(line) }
  claim result.last() == some(newest) and result.count(line => line == newest) == 1

  var kept = lines.filter(line => line != newest)
  kept.push(newest)
  kept
}

// This reads the file again, since another run may have saved a path while this one was built.
fn save(place: Place, path: Accepted) {
  claim never uses files except [io.make_private_folders, io.update]
  claim before io.update(name) { name == place.file }
  claim if succeeds { io.update returned _ }

  // There's no second write to undo what's claimed of the first.
  claim io.update.calls.size <= 1

  if place.own_folder is some(folder) { io.make_private_folders(folder) }

  io.update(place.file, saved => {
    // What's replaced is never a network file, of this network or any other.
    claim if succeeds and (saved else []).utf8() is some(had) {
      every net: Network { not network.describes(had.lines(), net) }
    }

    // Every line that the file has now is a line of the text that replaces it.
    claim if succeeds {
      (saved else []).utf8() is some(had)
        and every line in had.lines() { result.parts('\n').has(line) }
    }

    // The new path is a whole line, at the end.
    claim if succeeds {
      ("\n" + result).ends_with("\n" + stored_line(path.hops) + "\n")
    }

    // Nothing else is added, and the other lines keep their order.
    claim if succeeds {
      added = stored_line(path.hops)
      (saved else []).utf8() is some(had)
        and result == (had.lines().filter(line => line != added) + [added]).join("\n") + "\n"
    }

    text = (saved else []).utf8() else fail io.error(place.file, :not_utf8)
    refuse_network_file(place.file, text)
    newest = path.hops.map(each_hop => each_hop.text()).join(" ")
    lines = with_newest(text.lines(), newest)
    proof lines_stay_apart(lines)
    concat([lines.join("\n"), "\n"])
  })
}

// Joining lines and splitting them again loses none.
proof fn lines_stay_apart(lines: [Str]) {
  claim every line in lines { line.has('\n') or lines.join("\n").parts('\n').has(line) }

  if lines.size > 1 { lines_stay_apart(lines[..lines.size - 1]) }
}
