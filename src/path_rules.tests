fn path(text: Str) -> List<Hop> { text.words().map(word => hop.parse(word, ["AREA", "RELAY"])) }

test "the total is one for each station, plus each alias's count" {
  expect total([]) == 0
  expect total(path("K1ABC-7 AREA-3 W2XYZ")) == 5
  expect total(path("RELAY AREA-0")) == 1
}

test "a path may use the whole ceiling, and no more" {
  expect accept(path("K1ABC AREA-3"), 4).hops == path("K1ABC AREA-3")
  expect accept(path("K1ABC AREA-3"), 3) fails :over_ceiling
  expect accept([], 3) fails :empty
}

test "huge counts don't overflow the total" {
  largest = Int.max_value()
  expect accept(path("AREA-{largest} AREA-{largest} AREA-3"), largest) fails :over_ceiling
}

test "a station after a spent alias is unreachable, even with a live alias between them" {
  hops = path("K1ABC AREA-0 AREA-2 W2XYZ K1ABC")
  expect reach(hops) == Reach { reached: path("K1ABC"), unreachable: path("W2XYZ K1ABC") }
  expect accept(hops, 7) fails :unreachable_station
}

test "a station may come after an alias that has hops left, or before one that's spent" {
  hops = path(each("AREA-1 K1ABC", "RELAY K1ABC", "K1ABC AREA-0"))
  expect reach(accept(hops, 7).hops) == Reach { reached: path("K1ABC"), unreachable: [] }
}

type SmallCount = Int where 0 <= it <= 4
type SmallCeiling = Int where 1 <= it <= 9
type Step = call(u8) | relay | area(SmallCount)

data Flight { transmissions: Int = 0, relayed_by: List<Hop> = [] }

// Sends a message down the path as repeaters would, using up one hop at a time.
fn fly(hops: [Hop]) -> Flight {
  var flight = Flight {}, left = copy hops
  while not left.is_empty() {
    match left.remove(0) {
      :station(callsign) => flight.relayed_by.push(:station(callsign))
      :alias(_, some(0)) => break
      :alias(_, none) | :alias(_, some(1)) => {}
      :alias(name, some(count)) => left.insert(0, :alias(name, count - 1))
    }

    flight.transmissions += 1
  }

  flight
}

test "a message on an accepted path meets every station, and stays within the ceiling" (
  steps: List<Step>,
  ceiling: SmallCeiling,
) {
  hops = steps.map(step => match step {
    :call(number) => Hop.station("K{number}A")
    :relay => Hop.alias("RELAY", none)
    :area(count) => Hop.alias("AREA", count)
  })

  flight = fly(hops)
  expect reach(hops).reached == flight.relayed_by

  _ = accept(hops, ceiling) catch _ { return }
  expect flight.transmissions <= total(hops) <= ceiling
  expect flight.relayed_by.size == steps.count(step => step is :call(_))
}
