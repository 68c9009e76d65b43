// The history file, which has one earlier path on each line, oldest first.
import io
import settings
import ./review
import ./route { Accepted }

// Makes the file's folder, if it's missing.
pub fn default_file() -> Path {
  folder = settings.path("XDG_STATE_HOME/relay-path")
    else settings.path("HOME/.local/state/relay-path")
    else fail settings.invalid("HOME", "it isn't set, so name a history file with --history")
  io.make_private_folders(folder)
  "{folder}/history"
}

pub fn load(file: Path) -> List<Text> {
  text = io.read_text(file) catch io.Error { reason: :missing, .. } { "" }
  text.lines().filter(line => not line.is_blank()).map(line => copy line)
}

fn with_newest(lines: [Str], newest: Str) -> List<Str> {
  // No earlier path is lost, and one that's used again moves to the end.
  claim every line in lines { result.has(line) }
  claim result.last() == some(newest) and result.count(line => line == newest) == 1

  var kept = lines.filter(line => line != newest)
  kept.push(newest)
  kept
}

// This reads the file again, since another run may have saved a path while this one was built.
pub fn save(file: Path, path: Accepted) {
  newest = review.listed(path.hops)
  io.update(file, saved => {
    text = (saved else []).utf8() else fail io.error(file, :not_utf8)
    concat([with_newest(text.lines(), newest).join("\n"), "\n"])
  })
}
