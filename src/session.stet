// The path being built, and what each line that the operator enters does to it.
import ./completion
import ./coverage
import ./hop { Hop }
import ./network { Network }
import ./review
import ./path_rules { Accepted }
import ./search
import ./trip

// `earlier` holds the history's paths, oldest first. They stay text until they're recalled, since
// the network may have changed since they were saved.
pub type Session {
  pub readonly net: Network,
  pub readonly earlier: List<Text>,
  pub readonly hops: List<Hop> = [],
}

pub type Reply = shown(Text) | finished(Accepted) | quit

// An entry that was refused, and why.
pub data Mistake { message: Text }

const help = """
  Type hops, such as K1ABC AREA-2, to add them to the end of the path.
    Tab         complete a heard station or an alias
    /find TEXT  list the stations and aliases that match, or all of them
    Up, Ctrl-R  bring an earlier path onto the line
    /history    list the earlier paths
    /recall N   start again from one of them, where 1 is the newest
    /route CALL replace the path with the fewest repeaters that reach that station
    /undo       remove the last hop
    /clear      remove all the hops
    /done       finish the path, as an empty line does at a terminal
    /quit       leave without a path
  """

pub fn Session.new(take net: Network, take earlier: List<Text>) -> Session {
  Session { net, earlier }
}

claim every byte: u8 {
  hop.separators.has(byte) == (byte is ' ' | '\t' | '\r' | '\n' | ',')
}

// The hops that were typed: what's between the spaces and the commas, in capitals.
pub spec fn typed_hops(entry: Str) -> [Str] {
  entry.upper_ascii().split_in(hop.separators).filter(word => word.size > 0)
}

pub spec fn has_no_mistake(entry: Str, net: Network) -> Bool {
  every word in typed_hops(entry) { network.is_usable(word, net) }
}

// These are just the hops that the entry names, in its order.
pub spec fn names_exactly(entry: Str, hops: [Hop], net: Network) -> Bool {
  words = typed_hops(entry)
  hops.size == words.size
    and every at in 0..hops.size { hop.stands_for(words[at], hops[at], net.aliases) }
}

// It's a listed station other than home, it doesn't hear home, and some path within the ceiling
// gets to it.
pub spec fn can_route_to(station: Text, net: Network) -> Bool {
  net.coverage is some(area)
    and net.heard.has(station)
    and station != area.home
    and not coverage.hears(area, station, area.home)
    and any hops: List<Hop> {
      trip.gets_to(hops, area, station) and path_rules.hops_consumed(hops) <= net.ceiling
    }
}

// The path names only stations, may be sent, and gets to this one. No path with fewer hops does,
// and no other of as many names comes before it.
pub spec fn is_route_to(station: Text, hops: [Hop], net: Network) -> Bool {
  net.coverage is some(area)
    and (any chain: List<Text> {
      hops == search.path_of(chain) and search.wins_ties(chain, station, area)
    })
    and path_rules.may_be_sent(hops, net.ceiling)
    and trip.gets_to(hops, area, station)
    and search.needs_at_least(path_rules.hops_consumed(hops), station, area)
}

pub fn Session.enter(edit self, line: Str) -> Reply {
  // A path is finished only as it stands, and only within the network's ceiling.
  claim if succeeds and result is :finished(path) {
    path.hops == old @hops and path_rules.hops_consumed(path.hops) <= @net.ceiling
  }

  // A refused entry adds nothing, not even the hops before its mistake.
  claim if fails { @hops == old @hops }
  claim identical(@net, old @net) and @earlier == old @earlier

  spec words = hop.capitals(line).word_list()
  spec before = old @hops
  spec is_adding = words.size > 0 and not words[0].starts_with("/")
  spec is_editing = is_adding or words is ["/UNDO"] | ["/CLEAR"] | ["/RECALL", _] | ["/ROUTE", _]

  // An entry adds just the hops that were typed, in order, after those that were there.
  claim if is_adding { succeeds == has_no_mistake(line, @net) }
  claim if is_adding and succeeds {
    before.is_prefix_of(@hops) and names_exactly(line, @hops[before.size..], @net)
  }

  claim if words is ["/UNDO"] { succeeds and @hops == before[..max(before.size - 1, 0)] }
  claim if words is ["/CLEAR"] { succeeds and @hops.is_empty() }

  // A recalled path takes the place of the one that was there. 1 is the newest.
  claim if words is ["/RECALL", number] {
    if number.parse_digits(10) is some(age) and 1 <= age <= @earlier.size {
      recalled = @earlier[@earlier.size - age]
      succeeds == has_no_mistake(recalled, @net)
        and if succeeds { names_exactly(recalled, @hops, @net) }
    } else {
      fails
    }
  }

  // So does a route, which is found whenever there is one.
  claim every station: Text {
    if words == ["/ROUTE", station] {
      succeeds == can_route_to(station, @net) and if succeeds { is_route_to(station, @hops, @net) }
    }
  }

  // Each of those shows the path as it now is, and nothing else changes it.
  claim if is_editing and succeeds {
    result is :shown(text) and text == review.describe(@hops, @net)
  }

  claim if not is_editing { @hops == before }

  // A good path is never refused, and the run ends only when the operator says so.
  spec is_finishing = words is [] | ["/DONE"]
  claim if is_finishing { succeeds == path_rules.may_be_sent(before, @net.ceiling) }
  claim if succeeds {
    (result is :finished(_)) == is_finishing and (result is :quit) == (words is ["/QUIT"])
  }

  command = line.upper_ascii()
  prove command == hop.capitals(line)
  match command.words().list() {
    [] | ["/DONE"] => return :finished(@finish())
    ["/QUIT"] => return :quit
    ["/HELP"] => return :shown(help)
    ["/FIND"] => return :shown(@find(""))
    ["/FIND", typed] => return :shown(@find(typed))
    ["/HISTORY"] => return :shown(@list_earlier())
    ["/RECALL", number] => @hops = @recall(number)
    ["/ROUTE", callsign] => @hops = @route_to(callsign)
    ["/UNDO"] => _ = @hops.pop()
    ["/CLEAR"] => @hops.clear()
    [first, ..] if first.starts_with("/") => fail Mistake { message: "No such command. Try /help." }
    else => @hops.append(@parse_hops(line))
  }

  :shown(review.describe(@hops, @net))
}

fn Session.parse_hops(self, entry: Str) -> List<Hop> {
  claim succeeds == has_no_mistake(entry, @net)
  claim if succeeds { names_exactly(entry, result, @net) }

  capitals = entry.upper_ascii()
  words = capitals.split_in(hop.separators).filter(word => not word.is_empty())
  words.map(word => @net.parse_hop(word) catch e {
    why: Text = match e {
      hop.Problem(problem) => problem.message
      network.UnknownName(_) => "it isn't an honored alias, a heard station or a callsign"
    }

    fail Mistake { message: "Can't use {word}: {why}." }
  })
}

fn Session.find(self, typed: Str) -> Text {
  names = completion.matches(typed, @net)
  if names.is_empty() { "Nothing matches." } else { names.map(name => "  {name}").join("\n") }
}

// The newest comes last, where it's next to the prompt.
fn Session.list_earlier(self) -> Text {
  if @earlier.is_empty() { return "There are no earlier paths." }

  var rows = List<Text>()
  for index, path in @earlier {
    rows.push("{@earlier.size - index}".pad_start(4) + "  {path}")
  }

  rows.join("\n")
}

fn Session.recall(self, number: Str) -> List<Hop> {
  if number.parse_digits(10) is some(age) and 1 <= age <= @earlier.size {
    return @parse_hops(@earlier[@earlier.size - age])
  }

  fail Mistake { message: "No earlier path has that number. Try /history." }
}

fn Session.route_to(self, callsign: Str) -> List<Hop> {
  claim succeeds == can_route_to(callsign, @net)
  claim if succeeds { is_route_to(callsign, result, @net) }

  area = @net.coverage else fail Mistake { message: "The network file has no home." }
  if callsign == area.home or not @net.heard.has(callsign) {
    fail Mistake { message: "Can't route to {callsign}." }
  }

  chain = search.shortest_chain(callsign, area)
    else fail Mistake { message: "No path reaches {callsign}." }
  if chain.is_empty() { fail Mistake { message: "{callsign} hears you directly." } }
  if chain.size > @net.ceiling {
    fail Mistake {
      message: "{callsign} needs {chain.size} hops, and the ceiling is {@net.ceiling}.",
    }
  }

  chain.map(repeater => Hop.station(repeater))
}

fn Session.finish(self) -> Accepted {
  path_rules.accept(@hops, @net.ceiling) catch refusal {
    why: Text = match refusal {
      :empty => "it has no hops"
      :over_ceiling => "it takes {path_rules.total(@hops)} hops, and the ceiling is {@net.ceiling}"
      :unreachable_station => "it has a station after an alias that has run out"
    }

    fail Mistake { message: "The path is refused: {why}." }
  }
}
