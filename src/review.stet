// What the operator is shown after each entry.
import ./hop { Hop }
import ./network { Network }
import ./route

pub fn listed(hops: [Hop]) -> Text {
  if hops.is_empty() { "none" } else { hops.map(each_hop => each_hop.text()).join(" ") }
}

fn row(label: Str, value: Str) -> Text { "  {label.pad_end(12)} {value}" }

pub fn describe(hops: [Hop], net: Network) -> Text {
  var usage = "{route.total(hops)} of {net.ceiling}"
  if route.is_over_ceiling(hops, net.ceiling) { usage.add(", OVER THE CEILING") }

  reach = route.reach(hops)
  var rows: List<Text> = [
    row("Path:", listed(hops)),
    row("Hops:", usage),
    row("Reaches:", listed(reach.reached)),
  ]

  unheard = hops.filter(each_hop => each_hop is :station(callsign) and not net.heard.has(callsign))
  if not unheard.is_empty() { rows.push(row("Not heard:", listed(unheard))) }
  if hops.get(route.stop_position(hops)) is some(spent) {
    rows.push(row("Stops at:", "{spent.text()}, which has run out"))
  }

  if not reach.unreachable.is_empty() { rows.push(row("UNREACHABLE:", listed(reach.unreachable))) }

  rows.join("\n")
}
