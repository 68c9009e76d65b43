// The search behind /route. It finds the fewest repeaters that get a message from home to a
// station.
part search_proofs

import ./coverage { Coverage }
import ./hop { Hop }
import ./path_rules
import ./trip

// The path that names these stations.
pub spec fn path_of(chain: [Text]) -> [Hop] { chain.map(callsign => Hop.station(callsign)) }

// No path with fewer hops gets to the station, even with aliases.
pub spec fn needs_at_least(count: Int, station: Text, area: Coverage) -> Bool {
  every hops: List<Hop> {
    if trip.gets_to(hops, area, station) { path_rules.hops_consumed(hops) >= count }
  }
}

pub spec fn is_out_of_reach(station: Text, area: Coverage) -> Bool {
  every hops: List<Hop> { not trip.gets_to(hops, area, station) }
}

// The chain has the earlier callsign at the first hop where the two differ.
pub spec fn comes_first(chain: [Text], other: [Text]) -> Bool {
  chain.size == other.size and every at in 0..chain.size {
    if chain[..at] == other[..at] { chain[at] <= other[at] }
  }
}

// Of the chains of its length that get to the station, it's the first in ASCII order.
pub spec fn wins_ties(chain: [Text], station: Text, area: Coverage) -> Bool {
  every other: List<Text> {
    if other.size == chain.size and trip.gets_to(path_of(other), area, station) {
      comes_first(chain, other)
    }
  }
}

// The repeaters in the order that they relay, which is empty if the station hears home. Among
// equals it's the first in ASCII order, from the first hop on. Returns none if there's no way.
pub fn shortest_chain(station: Str, area: Coverage) -> List<Text>? {
  claim if result is some(chain) {
    trip.gets_to(path_of(chain), area, station)
      and needs_at_least(chain.size, station, area)
      and wins_ties(chain, station, area)
  } else {
    is_out_of_reach(station, area)
  }

  claim (result is some([])) == coverage.hears(area, station, area.home)

  all_rings = try rings_until_heard(station, area)
  spec full = all_rings
  rings = leading_to(station, all_rings, area)

  // Every repeater that's left leads on to the station, so the first that hears is the best.
  var chain: List<Text> = [area.home]
  for at, ring in rings[1..] {
    invariant chain.size == at + 1 and walks(chain, full, area) and is_greedy(chain, rings, area)

    next = ring.first_where(repeater => area.hears(repeater, chain[chain.size - 1]))
      else panic("each repeater that's left is heard in the next ring")
    chain.push(next)
  }

  prove coverage.hears(area, station, chain[chain.size - 1])
  proof walk_is_relayed(chain, full, area, chain.size - 1)
  prove every other: List<Text> {
    if other.size == chain.size - 1 and trip.gets_to(path_of(other), area, station) {
      comes_first(chain[1..], other)
    }
  } by {
    greedy_comes_first(chain, other, rings, full, station, area)
  }

  chain[1..]
}

// Ring 0 is home, and ring n has the repeaters that can relay at step n and no sooner, in ASCII
// order. The last ring is the first in which the station hears someone.
fn rings_until_heard(station: Str, area: Coverage) -> List<List<Text>>? {
  claim if result is some(found) {
    are_rings(found, area)
      and hears_any(station, found[found.size - 1], area)
      and (every at in 0..found.size - 1 { not hears_any(station, found[at], area) })
      and (every ring in found { coverage.is_ascending(ring) })
      and needs_at_least(found.size - 1, station, area)
  } else {
    is_out_of_reach(station, area)
  }

  claim (result is some([_])) == coverage.hears(area, station, area.home)

  var rings: List<List<Text>> = [[area.home]], seen = Set.of([area.home])
  loop {
    invariant every ring in rings { coverage.is_ascending(ring) }
    invariant are_rings(rings, area) and trip.gathers(seen, rings)
    invariant every at in 0..rings.size - 1 { not hears_any(station, rings[at], area) }

    outermost = rings[rings.size - 1]
    if outermost.any(sender => area.hears(station, sender)) {
      proof needs_every_ring(station, rings, area)
      return rings
    }

    next = area.audience(outermost)
      .filter(listener => area.repeaters.has(listener) and not seen.has(listener))
    prove are_rings(rings + [next], area)
    if next.is_empty() {
      proof needs_every_ring(station, rings + [next], area)
      return none
    }

    seen.extend(next)
    rings.push(next)
  }
}

// Drops the dead ends, working inward from the station.
fn leading_to(station: Str, take rings: List<List<Text>>, area: Coverage) -> List<List<Text>> {
  proved require every ring in rings { coverage.is_ascending(ring) }
  claim every ring in result { coverage.is_ascending(ring) }
  claim result.size == (old rings).size
  claim every at in 0..result.size { is_pruned(at, result, old rings, station, area) }

  var onward = Set<Text>()
  onward.add(station)
  for at in reverse 0..rings.size {
    invariant rings.size == (old rings).size
      and every inner in 0..at { rings[inner] == (old rings)[inner] }
    invariant every ring in rings { coverage.is_ascending(ring) }
    invariant every done in at..rings.size { is_pruned(done, rings, old rings, station, area) }
    invariant every name: Text {
      onward.has(name) == if at == rings.size { name == station } else { rings[at].has(name) }
    }

    rings[at].retain(sender => area.audience([sender]).any(listener => onward.has(listener)))
    onward = Set.of(rings[at])
  }

  rings
}
