// A slow, plain model of /route and of a home's rows, for runs/home.tests. It's written from the
// rules in README.md, and calls none of the program's code.
import random

const home = "K1H"

// In ASCII order, which isn't the order of their lengths or of their numbers.
pub const stations: List<Text> = ["9Z", "K1A", "K1A-10", "K1A-2", "K1AB", "K1H", "W2X"]

const alias_hops: List<Text> = ["AREA", "AREA-0", "AREA-2", "WIDE-1", "WIDE-2", "WIDE-5"]

pub data World {
  ceiling: Int,
  hearing: List<(Text, Text)> = [],  // the listener, and then the sender
  answers: List<(Text, Text)> = [],  // a repeater, and its own callsign or an alias
}

pub fn World.draw(edit rng: random.Rng) -> World {
  var world = World { ceiling: 1 + rng.below(4) }
  for station in stations {
    for sender in stations {
      if rng.below(10) < 3 { world.hearing.push((station, sender)) }
    }

    if rng.below(8) == 0 { continue }
    world.answers.push((station, station))
    for alias in ["AREA", "WIDE"] {
      if rng.below(4) > 0 { world.answers.push((station, alias)) }
    }
  }

  world
}

pub fn draw_path(edit rng: random.Rng) -> List<Text> {
  List.filled_by(1 + rng.below(3), _ => {
    rng.choice(if rng.below(3) == 0 { stations } else { alias_hops }) else panic("neither is empty")
  })
}

// The network file without its home, hears and repeater lines.
pub fn World.homeless_lines(self) -> List<Text> {
  stations.filter(station => station != home).map(station => "station {station}")
    + ["ceiling {@ceiling}", "alias AREA", "alias WIDE"]
}

pub fn World.network_file(self, edit rng: random.Rng) -> Text {
  var lines = @homeless_lines() + ["home {home}"]
  for (listener, sender) in @hearing { lines.push("hears {listener} {sender}") }
  for (repeater, name) in @answers {
    lines.push("repeater {repeater} {if name == repeater { "" } else { name }}")
  }

  rng.shuffle(edit lines)
  lines.join("\n").lower_ascii()
}

data Flight {
  relays: List<Text> = [],
  death: Text? = none,
  is_stopped: Bool = false,
  flagged: List<Text> = [],
}

fn World.fly(self, path: [Text]) -> Flight {
  var flight = Flight {}, senders: List<Text> = [home], step = 0
  for word in path {
    is_station = stations.has(word)
    (name, count) = if is_station { (word[..], none) } else { word.cut('-') }
    if count == "0" { flight.is_stopped = true }
    if is_station and flight.is_stopped { flight.flagged.push(word) }

    for _ in 0..((count else "1").to_int() else panic("a count is a number")) {
      if flight.is_stopped or flight.death is not none { break }
      step += 1
      senders = stations.filter(
        station => @answers.has((station, name))
          and @hears_any(station, senders)
          and station != home
          and not flight.relays.has(station)
      )
      flight.relays.extend(senders)
      if senders.is_empty() { flight.death = "{word}, as nobody relays hop {step}" }
    }
  }

  flight
}

fn World.hears_any(self, listener: Str, senders: [Text]) -> Bool {
  @hearing.any(pair => pair.0 == listener and senders.has(pair.1))
}

fn World.gets_to(self, station: Str, flight: Flight) -> Bool {
  @hears_any(station, flight.relays + [home])
}

// The rows that a home brings.
pub fn World.rows(self, path: [Text]) -> List<Text> {
  flight = @fly(path)
  reached = stations.filter(
    station => @gets_to(station, flight) and station != home and not flight.flagged.has(station)
  )
  var rows: List<Text> = [
    "  Reaches:     {listed(reached)}",
    "  Relayed by:  {listed(flight.relays)}",
  ]
  if flight.death is some(death) { rows.push("  Dies at:     {death}") }
  rows
}

fn listed(names: [Text]) -> Text {
  if names.is_empty() { "none" } else { names.join(" ") }
}

pub type Answer = path(List<Text>) | mistake(Text)

// Tries every path of named stations that doesn't die, shortest first and in ASCII order.
pub fn World.route(self, station: Str) -> Answer {
  if station == home { return :mistake("Can't route to {station}.") }

  var paths: List<List<Text>> = [[]]
  while not paths.is_empty() {
    if paths.first_where(path => @gets_to(station, @fly(path))) is some(best) {
      if best.is_empty() { return :mistake("{station} hears you directly.") }
      if best.size <= @ceiling { return :path(best) }
      return :mistake("{station} needs {best.size} hops, and the ceiling is {@ceiling}.")
    }

    paths = paths
      .flat_map(path => stations.map(next => path + [next]))
      .filter(path => @fly(path).death is none)
  }

  :mistake("No path reaches {station}.")
}
