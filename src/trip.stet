// Where a message really goes, step by step, when it's sent down a path.
import ./coverage { Coverage }
import ./hop { Hop }
import ./path_rules

pub data Trip {
  senders: List<List<Text>>,  // for each step, in ASCII order. Step 0 is home's own.
  dies_at: Hop?,              // the hop of the next step, if there is one and nobody relays it
}

// The hop that a step belongs to, counting from 1. There's none past the end or a spent alias.
pub spec fn hop_at(hops: [Hop], step: Int) -> Hop? {
  claim if result is not none { step <= path_rules.hops_consumed(hops) }

  first = hops.first() else return none
  count = match first {
    :station(_) => 1
    :alias(_, written) => written else 1
  }

  if count == 0 { none } else if step <= count { first } else { hop_at(hops[1..], step - count) }
}

// The rule for relaying, in its own terms. It calls none of the code that it judges.
pub spec fn sends(hops: [Hop], area: Coverage, step: Int, station: Text) -> Bool {
  decreases max(step, 0)

  if step <= 0 { return step == 0 and station == area.home }
  hop_at(hops, step) is some(wanted)
    and coverage.answers_to(area, station, wanted)
    and (any sender: Text {
      sends(hops, area, step - 1, sender) and coverage.hears(area, station, sender)
    })
    and every earlier in 0..step { not sends(hops, area, earlier, station) }
}

// The station hears home or a relay.
pub spec fn gets_to(hops: [Hop], area: Coverage, station: Text) -> Bool {
  any step: Int, sender: Text {
    sends(hops, area, step, sender) and coverage.hears(area, station, sender)
  }
}

// These are just the senders of the first steps, in ASCII order, and each step has one.
spec fn begins_trip(senders: [List<Text>], hops: [Hop], area: Coverage) -> Bool {
  senders.size > 0 and every step in 0..senders.size {
    senders[step].size > 0 and coverage.is_ascending(senders[step]) and every station: Text {
      senders[step].has(station) == sends(hops, area, step, station)
    }
  }
}

// Nobody sends after those steps, and the message dies if the path has another.
pub spec fn is_trip(sent: Trip, hops: [Hop], area: Coverage) -> Bool {
  begins_trip(sent.senders, hops, area)
    and (every step: Int, station: Text {
      if sends(hops, area, step, station) { 0 <= step < sent.senders.size }
    })
    and sent.dies_at == hop_at(hops, sent.senders.size)
}

// No station sends twice, so this ends soon however large an alias's count is.
pub fn follow(hops: [Hop], area: Coverage) -> Trip {
  claim is_trip(result, hops, area)

  var senders: List<List<Text>> = [[area.home]], has_sent = Set.of([area.home])
  for at, each_hop in hops[..path_rules.stop_position(hops)] {
    invariant begins_trip(senders, hops, area) and gathers(has_sent, senders)
    invariant every step: Int {
      if step >= senders.size {
        hop_at(hops, step) == hop_at(hops[at..], step - senders.size + 1)
      }
    }

    spec start = senders.size
    for used in 0..each_hop.cost() {
      invariant begins_trip(senders, hops, area) and gathers(has_sent, senders)
      invariant senders.size == start + used

      prove hop_at(hops, senders.size) == some(each_hop)
      relays = area.audience(senders[senders.size - 1])
        .filter(station => area.fits(station, each_hop) and not has_sent.has(station))
      prove every station: Text {
        relays.has(station) == sends(hops, area, senders.size, station)
      }

      if relays.is_empty() {
        proof silence_is_final(hops, area, senders.size)
        return Trip { senders, dies_at: each_hop }
      }

      has_sent.extend(relays)
      senders.push(relays)
    }
  }

  proof silence_is_final(hops, area, senders.size)
  Trip { senders, dies_at: none }
}

// The set has just the stations that are in some group.
pub spec fn gathers(all: Set<Text>, groups: [List<Text>]) -> Bool {
  every station: Text {
    all.has(station) == any group in groups { group.has(station) }
  }
}

// Once nobody sends at a step, nobody sends at any later one.
proof fn silence_is_final(hops: [Hop], area: Coverage, silent: Int) {
  require silent > 0, is_silent(hops, area, silent)
  claim every step: Int, station: Text {
    if sends(hops, area, step, station) { 0 <= step < silent }
  }

  prove every step: Int {
    if step >= silent { is_silent(hops, area, step) }
  } by {
    if step >= silent { stays_silent(hops, area, silent, step) }
  }
}

spec fn is_silent(hops: [Hop], area: Coverage, step: Int) -> Bool {
  every station: Text { not sends(hops, area, step, station) }
}

proof fn stays_silent(hops: [Hop], area: Coverage, silent: Int, later: Int) {
  require 0 < silent <= later, is_silent(hops, area, silent)
  claim is_silent(hops, area, later)

  if later > silent { stays_silent(hops, area, silent, later - 1) }
}

pub fn Trip.relays(self) -> List<Text> { @senders[1..].flat_map(step => step) }

// The stations other than home that hear the message, in ASCII order.
pub fn Trip.reached(self, area: Coverage) -> List<Text> {
  claim coverage.is_ascending(result)
  claim every station: Text {
    result.has(station)
      == (station != area.home and any step in @senders {
        any sender in step { coverage.hears(area, station, sender) }
      })
  }

  area.audience(@senders.flat_map(step => step)).filter(station => station != area.home)
}
