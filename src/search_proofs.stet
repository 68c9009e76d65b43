// Why the search's chain is relayed, and why no path is shorter or comes before it.
part of search

spec fn hears_any(listener: Text, senders: [Text], area: Coverage) -> Bool {
  any sender in senders { coverage.hears(area, listener, sender) }
}

spec fn is_within(station: Text, rings: [List<Text>], count: Int) -> Bool {
  any at in 0..rings.size { at < count and rings[at].has(station) }
}

// After home's, each ring has the repeaters that hear the one before, and aren't in an earlier one.
spec fn are_rings(rings: [List<Text>], area: Coverage) -> Bool {
  rings.size > 0 and rings[0] == [area.home] and every at in 1..rings.size {
    every station: Text {
      rings[at].has(station)
        == (area.repeaters.has(station)
          and hears_any(station, rings[at - 1], area)
          and not is_within(station, rings, at))
    }
  }
}

// This ring keeps just those that are heard in the next one, or by the station if it's the last.
spec fn is_pruned(
  at: Int,
  kept: [List<Text>],
  rings: [List<Text>],
  station: Text,
  area: Coverage,
) -> Bool {
  0 <= at < kept.size and kept.size == rings.size and every sender: Text {
    kept[at].has(sender)
      == (rings[at].has(sender)
        and if at + 1 == kept.size {
          coverage.hears(area, station, sender)
        } else {
          any listener in kept[at + 1] { coverage.hears(area, listener, sender) }
        })
  }
}

// The chain has a station from each ring in turn, and each hears the one before.
spec fn walks(chain: [Text], rings: [List<Text>], area: Coverage) -> Bool {
  0 < chain.size <= rings.size
    and (every at in 0..chain.size { rings[at].has(chain[at]) })
    and every at in 1..chain.size { coverage.hears(area, chain[at], chain[at - 1]) }
}

// No path moves a message outward by more than one ring at a step.
proof fn stays_within(hops: [Hop], rings: [List<Text>], area: Coverage, step: Int) {
  require are_rings(rings, area), 0 <= step, step < rings.size or rings[rings.size - 1].is_empty()
  claim every sender: Text {
    if trip.sends(hops, area, step, sender) { is_within(sender, rings, step + 1) }
  }

  if step > 0 { stays_within(hops, rings, area, step - 1) }
}

proof fn needs_every_ring(station: Text, rings: [List<Text>], area: Coverage) {
  require are_rings(rings, area),
    every at in 0..rings.size - 1 { not hears_any(station, rings[at], area) }
  claim needs_at_least(rings.size - 1, station, area)
  claim if rings[rings.size - 1].is_empty() { is_out_of_reach(station, area) }

  prove every hops: List<Hop>, step: Int, sender: Text {
    if trip.sends(hops, area, step, sender)
        and (step < rings.size or rings[rings.size - 1].is_empty()) {
      is_within(sender, rings, step + 1)
    }
  } by {
    stays_within(hops, rings, area, step)
  }
}

proof fn each_name_is_a_step(chain: [Text], step: Int) {
  require 1 <= step <= chain.size
  claim trip.hop_at(path_of(chain), step) is some(:station(callsign))
    and callsign == chain[step - 1]

  if step > 1 { each_name_is_a_step(chain[1..], step - 1) }
}

// A message on such a chain is sent by each of its stations in turn, and by nobody else.
proof fn walk_is_relayed(chain: [Text], rings: [List<Text>], area: Coverage, last: Int) {
  require are_rings(rings, area), walks(chain, rings, area), 0 <= last < chain.size
  claim every step in 0..=last {
    every sender: Text {
      trip.sends(path_of(chain[1..]), area, step, sender) == (sender == chain[step])
    }
  }

  if last > 0 {
    walk_is_relayed(chain, rings, area, last - 1)
    each_name_is_a_step(chain[1..], last)
  }
}

// Each station of the chain is the first in its ring that hears the one before.
spec fn is_greedy(chain: [Text], kept: [List<Text>], area: Coverage) -> Bool {
  chain.size <= kept.size and every at in 1..chain.size {
    every rival in kept[at] {
      if coverage.hears(area, rival, chain[at - 1]) { chain[at] <= rival }
    }
  }
}

// The message is sent at this step by someone who's left in that ring.
spec fn is_on_course(hops: [Hop], kept: [List<Text>], area: Coverage, step: Int) -> Bool {
  0 <= step < kept.size and any sender in kept[step] { trip.sends(hops, area, step, sender) }
}

// A path that's as short as can be never goes through a dead end.
proof fn stays_on_course(
  hops: [Hop],
  kept: [List<Text>],
  rings: [List<Text>],
  station: Text,
  area: Coverage,
  step: Int,
) {
  require are_rings(rings, area), 0 <= step < rings.size, kept.size == rings.size
  require every at in 0..kept.size { is_pruned(at, kept, rings, station, area) }
  require every at in 0..rings.size - 1 { not hears_any(station, rings[at], area) }
  require trip.gets_to(hops, area, station), path_rules.hops_consumed(hops) < rings.size
  claim is_on_course(hops, kept, area, step)
  decreases rings.size - step

  stays_within(hops, rings, area, step)
  prove is_pruned(step, kept, rings, station, area)
  if step + 1 < rings.size {
    stays_on_course(hops, kept, rings, station, area, step + 1)
    prove is_pruned(step + 1, kept, rings, station, area)
  } else {
    prove every at in 0..rings.size {
      every sender: Text {
        if trip.sends(hops, area, at, sender) { is_within(sender, rings, at + 1) }
      }
    } by {
      stays_within(hops, rings, area, at)
    }
  }
}

proof fn greedy_comes_first(
  chain: [Text],
  other: [Text],
  kept: [List<Text>],
  rings: [List<Text>],
  station: Text,
  area: Coverage,
) {
  require are_rings(rings, area), kept.size == rings.size == chain.size == other.size + 1
  require every at in 0..kept.size { is_pruned(at, kept, rings, station, area) }
  require every at in 0..rings.size - 1 { not hears_any(station, rings[at], area) }
  require trip.gets_to(path_of(other), area, station),
    is_greedy(chain, kept, area),
    chain[0] == area.home
  claim comes_first(chain[1..], other)

  prove every at in 0..other.size {
    if chain[1..][..at] == other[..at] { chain[at + 1] <= other[at] }
  } by {
    stays_on_course(path_of(other), kept, rings, station, area, at + 1)
    each_name_is_a_step(other, at + 1)
    if at > 0 { each_name_is_a_step(other, at) }
    prove kept[at + 1].has(other[at]) and coverage.hears(area, other[at], chain[at])
  }
}
