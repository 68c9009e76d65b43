// Finds the fewest repeaters that get a message from home to a station.
import ./coverage { Coverage }

// The repeaters in the order that they relay, which is empty if the station hears home. Among
// equals it's the first in ASCII order, from the first hop on. Returns none if there's no way.
pub fn shortest_chain(station: Str, area: Coverage) -> List<Text>? {
  rings = leading_to(station, try rings_until_heard(station, area), area)

  // Every repeater that's left leads on to the station, so the first that hears is the best.
  var chain: List<Text> = [area.home]
  for ring in rings[1..] {
    next = ring.first_where(repeater => area.hears(repeater, chain[chain.size - 1]))
      else panic("each repeater that's left is heard in the next ring")
    chain.push(next)
  }

  chain[1..]
}

// Ring 0 is home, and ring n has the repeaters that can relay at step n and no sooner, in ASCII
// order. The last ring is the first in which the station hears someone.
fn rings_until_heard(station: Str, area: Coverage) -> List<List<Text>>? {
  var rings: List<List<Text>> = [[area.home]], seen = Set.of([area.home])
  loop {
    outermost = rings[rings.size - 1]
    if outermost.any(sender => area.hears(station, sender)) { return rings }

    next = area.audience(outermost)
      .filter(listener => area.repeaters.has(listener) and not seen.has(listener))
    if next.is_empty() { return none }

    seen.extend(next)
    rings.push(next)
  }
}

// Drops the dead ends, working inward from the station.
fn leading_to(station: Str, take rings: List<List<Text>>, area: Coverage) -> List<List<Text>> {
  var onward = Set<Text>()
  onward.add(station)
  for at in reverse 0..rings.size {
    rings[at].retain(sender => area.audience([sender]).any(listener => onward.has(listener)))
    onward = Set.of(rings[at])
  }

  rings
}
