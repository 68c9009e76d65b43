// The rules for a whole path: what it costs, whom it reaches, and whether it may be sent.
import ./hop { Hop }

pub type Ceiling = Int where it >= 1

// A path that may be sent. Only `accept` makes one.
pub type Accepted { pub readonly hops: List<Hop> }
  claim not @hops.is_empty()
  claim not strands_a_station(@hops)

pub type Refusal = empty | over_ceiling | unreachable_station

// The spec's rules, in its own terms. They call none of the code that they judge.
pub spec fn hops_consumed(hops: [Hop]) -> Int {
  hops.sum(each_hop => match each_hop {
    :station(_) => 1
    :alias(_, count) => count else 1
  })
}

spec fn follows_spent_alias(hops: [Hop], at: Int) -> Bool {
  any before in 0..hops.size { before < at and hops[before] is :alias(_, some(0)) }
}

pub spec fn strands_a_station(hops: [Hop]) -> Bool {
  any at in 0..hops.size { hops[at] is :station(_) and follows_spent_alias(hops, at) }
}

pub spec fn may_be_sent(hops: [Hop], ceiling: Int) -> Bool {
  hops.size > 0 and hops_consumed(hops) <= ceiling and not strands_a_station(hops)
}

// The named stations that follow a spent alias, and those that don't, in the path's order.
pub spec fn stranded_stations(hops: [Hop]) -> [Hop] { stations(hops, are_stranded: true) }
pub spec fn unstranded_stations(hops: [Hop]) -> [Hop] { stations(hops, are_stranded: false) }

spec fn stations(hops: [Hop], are_stranded: Bool) -> [Hop] {
  claim every each_hop in result { each_hop is :station(_) }

  last = hops.last() else return []
  before = hops[..hops.size - 1]
  is_stranded = before.any(earlier => earlier is :alias(_, some(0)))
  stations(before, are_stranded)
    + if last is :station(_) and is_stranded == are_stranded { [last] } else { [] }
}

// This is an i128 because each count may be as large as an Int.
pub fn total(hops: [Hop]) -> i128 {
  claim result == hops_consumed(hops)

  hops.sum(each_hop => i128(each_hop.cost()))
}

// Where the message stops: at the first alias that has run out, or else at the end of the path.
pub fn stop_position(hops: [Hop]) -> Size {
  hops.find_where(each_hop => each_hop.is_spent()) else hops.size
}

// The named stations of a path, in its order.
pub data Reach { reached: List<Hop>, unreachable: List<Hop> }

pub fn reach(hops: [Hop]) -> Reach {
  // Each named station is listed once, as reached or as unreachable.
  claim result.reached + result.unreachable == hops.filter(each_hop => each_hop is :station(_))

  // A station is flagged if it follows a spent alias, and is reached otherwise.
  claim every at in 0..hops.size {
    if hops[at] is :station(_) {
      if follows_spent_alias(hops, at) {
        result.unreachable.has(hops[at])
      } else {
        result.reached.has(hops[at])
      }
    }
  }

  claim result.unreachable.is_empty() == not strands_a_station(hops)

  // A station that's named twice is judged at each of its places.
  claim result.reached == unstranded_stations(hops)
    and result.unreachable == stranded_stations(hops)

  stop = stop_position(hops)
  proof stations_split_at_stop(hops, stop)
  Reach {
    reached: hops[..stop].filter(each_hop => each_hop is :station(_)),
    unreachable: hops[stop..].filter(each_hop => each_hop is :station(_)),
  }
}

proof fn stations_split_at_stop(hops: [Hop], stop: Int) {
  require 0 <= stop <= hops.size, stop == hops.size or hops[stop] is :alias(_, some(0))
  require every at in 0..stop { hops[at] is not :alias(_, some(0)) }
  claim unstranded_stations(hops) == hops[..stop].filter(each_hop => each_hop is :station(_))
  claim stranded_stations(hops) == hops[stop..].filter(each_hop => each_hop is :station(_))

  if hops.size > 0 {
    stations_split_at_stop(hops[..hops.size - 1], min(stop, hops.size - 1))
  }
}

pub fn is_over_ceiling(hops: [Hop], ceiling: Ceiling) -> Bool { total(hops) > ceiling }

pub fn accept(hops: [Hop], ceiling: Ceiling) -> Accepted {
  claim succeeds == may_be_sent(hops, ceiling)
  claim if succeeds { result.hops == hops }

  if hops.is_empty() { fail Refusal.empty }
  if is_over_ceiling(hops, ceiling) { fail Refusal.over_ceiling }
  if not reach(hops).unreachable.is_empty() { fail Refusal.unreachable_station }
  Accepted { hops }
}
