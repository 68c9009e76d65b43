// The network file: the hop ceiling, the aliases that are honored, the stations heard lately, and
// perhaps who hears whom.
part network_line, network_prompt

import ./coverage { Coverage }
import ./hop { Hop }
import ./path_rules { Ceiling }

pub data Network {
  ceiling: Ceiling,
  aliases: List<Text>,
  heard: Set<Text>,
  coverage: Coverage?,  // none if the file has no home
}

// What's wrong with a network file.
pub data Invalid { message: Text }

// What the lines so far have said. Each station has the number of the first line that named it.
type Parser {
  ceiling: Ceiling? = none,
  aliases: List<Text> = [],
  heard: Map<Text, Int> = Map(),
  home: (Text, Int)? = none,
  first_coverage_line: Int? = none,  // the number of the first `hears` or `repeater` line
}

spec fn lists(lines: [Str], keyword: [u8], value: [u8]) -> Bool {
  any line in lines { fields(line) == [keyword, value] }
}

// The lines have a ceiling, and it's this number.
spec fn sets_ceiling(lines: [Str], ceiling: Int) -> Bool {
  (any line in lines { fields(line) is ["CEILING", _] }) and every line in lines {
    if fields(line) is ["CEILING", digits] { digits.parse_digits(10) == some(ceiling) }
  }
}

// The line has this keyword and then this station.
spec fn is_about(line: [u8], keyword: [u8], station: [u8]) -> Bool {
  words = fields(line)
  words.size >= 2 and words[0] == keyword and words[1] == station
}

// The line has this keyword and this station, and then this name among others.
spec fn links(line: [u8], keyword: [u8], station: [u8], name: [u8]) -> Bool {
  is_about(line, keyword, station) and fields(line)[2..].has(name)
}

// Stations hear and relay just as these lines say.
spec fn describes_coverage(lines: [Str], area: Coverage) -> Bool {
  (every sender: Text, listener: Text {
    coverage.hears(area, listener, sender)
      == any line in lines { links(line, "HEARS", listener, sender) }
  })
    and (every station: Text {
      area.repeaters.has(station) == any line in lines { is_about(line, "REPEATER", station) }
    })
    and every station: Text, alias: Text {
      coverage.relays_for(area, station, alias)
        == any line in lines { links(line, "REPEATER", station, alias) }
    }
}

// The network has the file's ceiling, and just the aliases, stations, home and coverage that the
// file lists, whether or not a CR is taken to end a line.
pub spec fn describes(lines: [Str], net: Network) -> Bool {
  (every line in lines { hides_no_line(line) })
    and sets_ceiling(lines, net.ceiling)
    and (every name: Text { net.aliases.has(name) == lists(lines, "ALIAS", name) })
    and (every callsign: Text { net.heard.has(callsign) == lists(lines, "STATION", callsign) })
    and (every home: Text {
      (net.coverage is some(area) and area.home == home) == lists(lines, "HOME", home)
    })
    and if net.coverage is some(area) { describes_coverage(lines, area) }
}

spec fn Parser.has_home(self, name: Text) -> Bool { @home is some((home, _)) and home == name }

fn Parser.add_line(edit self, number: Int, line: Str) {
  claim if succeeds { hides_no_line(line) }
  claim if succeeds {
    if fields(line) is ["CEILING", digits] {
      old @ceiling is none
        and @ceiling is some(ceiling)
        and digits.parse_digits(10) == some(ceiling)
    } else {
      @ceiling == old @ceiling
    }
  }

  claim if succeeds {
    every name: Text {
      @aliases.has(name) == ((old @aliases).has(name) or fields(line) == ["ALIAS", name])
    }
  }

  claim if succeeds {
    every name: Text {
      @heard.has(name) == ((old @heard).has(name) or fields(line) == ["STATION", name])
    }
  }

  claim if succeeds {
    every name: Text {
      @has_home(name) == ((old self).has_home(name) or fields(line) == ["HOME", name])
    }
  }

  refuse_text_after_cr(number, line)
  match content(line).words().list() {
    [] => {}
    ["CEILING", digits] => {
      if @ceiling is not none { fail invalid_line(number, "the ceiling is given twice") }
      ceiling = parse_ceiling(digits)
        else fail invalid_line(number, "the ceiling must be a whole number, 1 or more")
      @ceiling = ceiling
    }
    ["ALIAS", name] => {
      if not hop.is_name(name) {
        fail invalid_line(number, "an alias is listed as letters and digits, without a count")
      }

      _ = @aliases.push_unique(name)
    }
    ["STATION", callsign] => _ = @heard.get_or_insert(callsign, number)
    ["HOME", callsign] => {
      if @home is not none { fail invalid_line(number, "home is given twice") }
      @home = (callsign, number)
    }

    // These are read later, since they may name what's listed below them.
    ["HEARS", _, _, ..] | ["REPEATER", _, ..] =>
      @first_coverage_line = @first_coverage_line else number
    ["HOME", ..] => fail invalid_line(number, "expected home CALLSIGN")
    ["HEARS", ..] => fail invalid_line(number, "expected hears CALLSIGN, and the stations it hears")
    ["REPEATER"] => fail invalid_line(number, "expected repeater CALLSIGN, and any aliases")
    else => fail invalid_line(
      number,
      "expected ceiling NUMBER, alias NAME or station CALLSIGN, or a home, hears or repeater line",
    )
  }
}

fn Parser.check_callsign(self, number: Int, callsign: Str) {
  parsed = hop.parse(callsign, @aliases) catch problem {
    fail invalid_line(number, problem.message)
  }

  if parsed is :alias(name, _) {
    fail invalid_line(number, "{name} is listed as both a station and an alias")
  }
}

fn Parser.read_coverage(self, lines: [Str]) -> Coverage? {
  claim if succeeds {
    if result is some(area) {
      @has_home(area.home) and describes_coverage(lines, area)
    } else {
      @home is none
    }
  }

  (home, home_line) = @home else {
    number = try @first_coverage_line
    fail invalid_line(number, "hears and repeater need a line such as home N0CALL")
  }

  @check_callsign(home_line, home)
  var area = Coverage { home }
  for index, line in lines { @add_coverage_line(edit area, index + 1, line) }

  area
}

fn Parser.add_coverage_line(self, edit area: Coverage, number: Int, line: Str) {
  claim area.home == (old area).home
  claim if succeeds {
    every sender: Text, listener: Text {
      coverage.hears(area, listener, sender)
        == (coverage.hears(old area, listener, sender) or links(line, "HEARS", listener, sender))
    }
  }

  claim if succeeds {
    every station: Text {
      area.repeaters.has(station)
        == ((old area).repeaters.has(station) or is_about(line, "REPEATER", station))
    }
  }

  claim if succeeds {
    every station: Text, alias: Text {
      coverage.relays_for(area, station, alias)
        == (coverage.relays_for(old area, station, alias)
          or links(line, "REPEATER", station, alias))
    }
  }

  words = content(line).words().list()
  match words {
    ["HEARS", listener, ..] => {
      for callsign in words[1..] { @check_known(number, callsign, area.home) }
      area.add_listener(listener, words[2..])
    }
    ["REPEATER", callsign, ..] => {
      @check_known(number, callsign, area.home)
      for name in words[2..] {
        if not @aliases.has(name) { fail invalid_line(number, "{name} isn't a listed alias") }
      }

      area.add_repeater(callsign, words[2..])
    }
    else => {}
  }
}

fn Parser.check_known(self, number: Int, callsign: Str, home: Str) {
  if callsign != home and not @heard.has(callsign) {
    fail invalid_line(number, "{callsign} isn't home or a listed station")
  }
}

pub fn parse(text: Str) -> Network {
  claim if succeeds { describes(text.lines(), result) }

  var parser = Parser {}
  lines = text.lines()
  for index, line in lines {
    invariant every done in lines[..index] { hides_no_line(done) }
    invariant if parser.ceiling is some(ceiling) {
      sets_ceiling(lines[..index], ceiling)
    } else {
      every done in lines[..index] { fields(done) is not ["CEILING", _] }
    }

    invariant every name: Text {
      parser.aliases.has(name) == lists(lines[..index], "ALIAS", name)
    }

    invariant every name: Text {
      parser.heard.has(name) == lists(lines[..index], "STATION", name)
    }

    invariant every name: Text { parser.has_home(name) == lists(lines[..index], "HOME", name) }

    parser.add_line(index + 1, line)
  }

  // Stations are checked last, since one may clash with an alias that's listed below it.
  for callsign, number in parser.heard { parser.check_callsign(number, callsign) }

  area = parser.read_coverage(lines)
  ceiling = parser.ceiling else fail Invalid { message: "there's no line such as ceiling 7" }
  Network { ceiling, aliases: parser.aliases, heard: Set.of(parser.heard.keys()), coverage: area }
}
