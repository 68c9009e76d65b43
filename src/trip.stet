// Where a message really goes, step by step, when it's sent down a path.
import ./coverage { Coverage }
import ./hop { Hop }
import ./route

pub data Trip {
  senders: List<List<Text>>,  // for each step, in ASCII order. Step 0 is home's own.
  dies_at: Hop?,              // the hop of the next step, if there is one and nobody relays it
}

// No station sends twice, so this ends soon however large an alias's count is.
pub fn follow(hops: [Hop], area: Coverage) -> Trip {
  var senders: List<List<Text>> = [[area.home]], has_sent = Set.of([area.home])
  for each_hop in hops[..route.stop_position(hops)] {
    for _ in 0..each_hop.cost() {
      relays = area.audience(senders[senders.size - 1])
        .filter(station => area.fits(station, each_hop) and not has_sent.has(station))
      if relays.is_empty() { return Trip { senders, dies_at: each_hop } }

      has_sent.extend(relays)
      senders.push(relays)
    }
  }

  Trip { senders, dies_at: none }
}

pub fn Trip.relays(self) -> List<Text> { @senders[1..].flat_map(step => step) }

// The stations other than home that hear the message, in ASCII order.
pub fn Trip.reached(self, area: Coverage) -> List<Text> {
  area.audience(@senders.flat_map(step => step)).filter(station => station != area.home)
}
