// What the operator is shown after each entry.
import ./coverage { Coverage }
import ./hop { Hop }
import ./network { Network }
import ./path_rules
import ./trip

pub spec fn hop_list(hops: [Hop]) -> [u8] {
  if hops.size == 0 { "none" } else { hops.map(each_hop => hop.spelling(each_hop)).join(" ") }
}

spec fn name_list(names: [Text]) -> [u8] {
  if names.size == 0 { "none" } else { names.map(name => name.bytes).join(" ") }
}

// The row has, once each and in ASCII order, just the stations that the message gets to, but for
// home and those that are flagged.
pub spec fn shows_reached(shown: [u8], hops: [Hop], area: Coverage) -> Bool {
  any names: List<Text> {
    are_reached(names, hops, area) and shown == "  Reaches:     " + name_list(names)
  }
}

spec fn are_reached(names: [Text], hops: [Hop], area: Coverage) -> Bool {
  coverage.is_ascending(names) and every station: Text {
    names.has(station)
      == (trip.gets_to(hops, area, station)
        and station != area.home
        and not path_rules.stranded_stations(hops).has(:station(station)))
  }
}

// The first row has each step's relays in turn. The second says where the message dies, if it does.
spec fn shows_relays(rows: [Text], sent: trip.Trip) -> Bool {
  rows.size > 0
    and rows[0] == "  Relayed by:  " + name_list(sent.senders[1..].flat_map(step => step))
    and if sent.dies_at is some(last) {
      rows.size > 1
        and rows[1]
          == "  Dies at:     "
            + hop.spelling(last)
            + ", as nobody relays hop "
            + signed_decimal(sent.senders.size)
    } else {
      every shown in rows { not shown.starts_with("  Dies at") }
    }
}

pub fn listed(hops: [Hop]) -> Text {
  claim result == hop_list(hops)

  spaced(hops.map(each_hop => each_hop.text()))
}

fn spaced(names: [Text]) -> Text {
  if names.is_empty() { "none" } else { names.join(" ") }
}

fn row(label: Str, value: Str) -> Text { "  {label.pad_end(12)} {value}" }

pub fn describe(hops: [Hop], net: Network) -> Text {
  // Every row is shown, so the claims of `rows_for` are about what the operator sees.
  claim result == rows_for(hops, net).join("\n")

  rows_for(hops, net).join("\n")
}

pub fn rows_for(hops: [Hop], net: Network) -> List<Text> {
  claim result.size >= 3 and result[0] == "  Path:        " + hop_list(hops)

  // The operator sees the spec's total, and is warned exactly when it's over the ceiling.
  spec total = path_rules.hops_consumed(hops)
  spec warning = if total > net.ceiling { ", OVER THE CEILING" } else { "" }
  claim result[1] == "  Hops:        " + signed_decimal(total) + " of {net.ceiling}{warning}"

  // The stations after a spent alias are flagged, and no others are.
  claim if net.coverage is none {
    result[2] == "  Reaches:     " + hop_list(path_rules.unstranded_stations(hops))
  }

  claim if path_rules.strands_a_station(hops) {
    result[result.size - 1] == "  UNREACHABLE: " + hop_list(path_rules.stranded_stations(hops))
  } else {
    every shown in result { not shown.starts_with("  UNREACHABLE") }
  }

  // Given a home, the next rows say where the message really goes.
  claim if net.coverage is some(area) {
    shows_reached(result[2], hops, area) and shows_relays(result[3..], trip.follow(hops, area))
  }

  var usage = "{path_rules.total(hops)} of {net.ceiling}"
  if path_rules.is_over_ceiling(hops, net.ceiling) { usage.add(", OVER THE CEILING") }

  reach = path_rules.reach(hops)
  var rows: List<Text> = [row("Path:", listed(hops)), row("Hops:", usage)]
  if net.coverage is some(area) {
    rows.append(trip_rows(hops, area, reach.unreachable))
  } else {
    rows.push(row("Reaches:", listed(reach.reached)))
  }

  unheard = hops.filter(each_hop => each_hop is :station(callsign) and not net.heard.has(callsign))
  if not unheard.is_empty() { rows.push(row("Not heard:", listed(unheard))) }
  if hops.get(path_rules.stop_position(hops)) is some(spent) {
    rows.push(row("Stops at:", "{spent.text()}, which has run out"))
  }

  if not reach.unreachable.is_empty() { rows.push(row("UNREACHABLE:", listed(reach.unreachable))) }

  rows
}

fn trip_rows(hops: [Hop], area: Coverage, unreachable: [Hop]) -> List<Text> {
  proved require unreachable == path_rules.stranded_stations(hops)
  claim result.size >= 2
    and shows_reached(result[0], hops, area)
    and shows_relays(result[1..], trip.follow(hops, area))
  claim every shown in result { not shown.starts_with("  UNREACHABLE") }

  sent = trip.follow(hops, area)
  flagged = Set.of(unreachable.map(station => station.text()))
  prove every station: Text { flagged.has(station) == unreachable.has(:station(station)) }
  reached = sent.reached(area).filter(station => not flagged.has(station))
  prove are_reached(reached, hops, area)
  var rows: List<Text> = [
    row("Reaches:", spaced(reached)),
    row("Relayed by:", spaced(sent.relays())),
  ]

  if sent.dies_at is some(last) {
    rows.push(row("Dies at:", "{last.text()}, as nobody relays hop {sent.senders.size}"))
  }

  rows
}
