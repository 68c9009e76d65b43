// A slow, plain model of entries, reviews, the history and formats, for the tests in runs/. It has
// no completion or /find, and leaves /route and a home's rows to home_model.tests. It's written
// from SPEC.md, NOTES.md and README.md, and calls none of the program's code.

pub table Word | text: Str | hops: Int | is_station: Bool {
  heard        | "K1ABC-7" | 1         | true
  also_heard   | "W2XYZ"   | 1         | true
  unheard      | "N0NEW-3" | 1         | true
  bare         | "RELAY"   | 1         | false
  spent        | "AREA-0"  | 0         | false
  also_spent   | "RELAY-0" | 0         | false
  single       | "AREA-1"  | 1         | false
  counted      | "AREA-3"  | 3         | false
}

pub table Gap | text: Str {
  space       | " "
  comma       | ","
  both        | " ,, "
}

pub type Words = List<Word> where 1 <= it.size <= 3
pub type Age = Int where 0 <= it <= 4
pub type Ceiling = Int where 1 <= it <= 12

pub type Entry =
  | hops(Words, Gap)
  | misspelled(Words)  // good hops, and then one that isn't
  | undo
  | clear
  | recall(Age)
  | history
  // At a terminal, the operator answers no if either of these brings a question.
  | done
  | empty_line

pub type Entries = List<Entry> where it.size <= 8

// One run of the program. After its entries, the operator finishes the path and confirms it.
pub data Run { ceiling: Ceiling, entries: Entries, is_lower_case: Bool }

pub type Runs = List<Run> where 1 <= it.size <= 3

pub fn Run.network_file(self) -> Text {
  "alias AREA\nstation K1ABC-7\nceiling {@ceiling}\nstation W2XYZ\nalias RELAY\n"
}

pub fn Run.line(self, entry: Entry) -> Text {
  line: Text = match entry {
    :hops(words, gap) => joined(words, gap.text)
    :misspelled(words) => "{joined(words, " ")} ARAE-2"
    :undo => "/UNDO"
    :clear => "/CLEAR"
    :recall(age) => "/RECALL {age}"
    :history => "/HISTORY"
    :done => "/DONE"
    :empty_line => ""
  }

  if @is_lower_case { line.lower_ascii() } else { line }
}

// All the entries, as they're piped in.
pub fn Run.input(self) -> Text { @entries.map(entry => "{@line(entry)}\n").join("") }

pub fn joined(words: [Word], gap: Str) -> Text { words.map(word => word.text).join(gap) }

pub type Response = shown(Text) | refused(Text) | finished

pub data Model {
  path: List<Word> = [],
  earlier: List<List<Word>> = [[:counted, :heard], [:spent, :unheard], [:bare]],  // oldest first
}

pub fn Model.history_file(self) -> Text { @earlier.map(path => joined(path, " ") + "\n").join("") }

pub fn Model.save(edit self) {
  newest = copy @path
  @earlier.retain(path => path != newest)
  @earlier.push(newest)
}

pub fn Model.enter(edit self, entry: Entry, ceiling: Int) -> Response {
  match entry {
    :hops(words, _) => @path.extend(words)
    :misspelled(_) => {
      return :refused("Can't use ARAE-2: it isn't an honored alias, a heard station or a callsign.")
    }
    :undo => _ = @path.pop()
    :clear => @path = []
    :recall(age) => {
      @path = @earlier.reversed().get(age - 1)
        else return :refused("No earlier path has that number. Try /history.")
    }
    :history => {
      rows =
        List.filled_by(@earlier.size, at => "   {@earlier.size - at}  {joined(@earlier[at], " ")}")
      return :shown(rows.join("\n"))
    }
    :done | :empty_line => return @finish(ceiling)
  }

  :shown(review(trip(@path), ceiling))
}

pub fn Model.finish(self, ceiling: Int) -> Response {
  Trip { total, stranded, .. } = trip(@path)
  if @path.is_empty() { return :refused("The path is refused: it has no hops.") }
  if total > ceiling {
    return :refused("The path is refused: it takes {total} hops, and the ceiling is {ceiling}.")
  }

  if stranded.is_empty() { return :finished }
  :refused("The path is refused: it has a station after an alias that has run out.")
}

data Trip {
  path: List<Word>,
  total: Int = 0,
  reached: List<Word> = [],
  stop: Word? = none,
  stranded: List<Word> = [],
}

fn trip(path: [Word]) -> Trip {
  var so_far = Trip { path }
  for word in path {
    so_far.total += word.hops
    if word.is_station and so_far.stop is none { so_far.reached.push(word) }
    if word.is_station and so_far.stop is not none { so_far.stranded.push(word) }
    if word.hops == 0 and so_far.stop is none { so_far.stop = word }
  }

  so_far
}

fn review(whole: Trip, ceiling: Int) -> Text {
  var text = "  Path:        {listed(whole.path)}\n  Hops:        {whole.total} of {ceiling}"
  if whole.total > ceiling { text.add(", OVER THE CEILING") }
  text.add("\n  Reaches:     {listed(whole.reached)}")

  unheard = whole.path.filter(word => word is :unheard)
  if not unheard.is_empty() { text.add("\n  Not heard:   {listed(unheard)}") }
  if whole.stop is some(word) { text.add("\n  Stops at:    {word.text}, which has run out") }
  if not whole.stranded.is_empty() { text.add("\n  UNREACHABLE: {listed(whole.stranded)}") }
  text
}

fn listed(words: [Word]) -> Text {
  if words.is_empty() { "none" } else { joined(words, " ") }
}

// The format, read once from left to right, with each placeholder filled in.
pub fn filled(format: Str, path: Str, home: Str, total: Int) -> Text {
  values: List<(Text, Text)> = [(`{path}`, path), (`{home}`, home), (`{hops}`, "{total}")]
  var line = List<u8>(), at = 0
  while at < format.size {
    if values.first_where(pair => format.bytes[at..].starts_with(pair.0)) is some((name, value)) {
      line.extend(value)
      at += name.size
    } else {
      line.push(format[at])
      at += 1
    }
  }

  line.utf8_lossy()
}

// What a network file says that bears on a format.
pub data Setup { ceiling: Ceiling, aliases: List<Text>, home: Text? }

pub fn Setup.network_file(self) -> Text {
  var lines = @aliases.map(alias => "alias {alias}") + ["ceiling {@ceiling}"]
  if @home is some(home) { lines.push("home {home}") }
  lines.join("\n").lower_ascii()
}

// Whether the options are taken. It tries every total.
pub fn Setup.allows_format(self, format: Str, separator: Str) -> Bool {
  if format.count(`{path}`) != 1 or @home is none and format.contains(`{home}`) { return false }

  for total in 0..=@ceiling {
    // A star stands for each hop.
    line = filled(format, "*{separator}*", @home else "", total).upper_ascii()
    var words = ""
    for at, byte in line.bytes {
      is_in_word = byte is 'A'..='Z' | '0'..='9'
      is_by_hop = line.get(at - 1) == '*' or line.get(at + 1) == '*'
      if is_by_hop and (is_in_word or byte == '-') { return false }
      words.push_char(if is_in_word { Char(byte) } else { ' ' })
    }

    if words.words().any(word => @aliases.has(word)) { return false }
  }

  true
}
