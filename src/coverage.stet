// Who hears whom around the operator's own station, and who relays.
import ./hop { Hop }

pub data Coverage {
  home: Text,
  listeners: Map<Text, Set<Text>> = Map(),  // for each sender, the stations that hear it
  repeaters: Map<Text, Set<Text>> = Map(),  // for each repeater, the aliases that it relays for
}

pub spec fn hears(area: Coverage, listener: Text, sender: Text) -> Bool {
  area.listeners.get(sender) is some(listeners) and listeners.has(listener)
}

pub spec fn relays_for(area: Coverage, station: Text, alias: Text) -> Bool {
  area.repeaters.get(station) is some(aliases) and aliases.has(alias)
}

// The station is a repeater, and the hop is its own callsign or one of its aliases.
pub spec fn answers_to(area: Coverage, station: Text, wanted: Hop) -> Bool {
  match wanted {
    :station(callsign) => area.repeaters.has(station) and callsign == station
    :alias(name, _) => relays_for(area, station, name)
  }
}

// Each name comes once, in ASCII order.
pub spec fn is_ascending(names: [Text]) -> Bool {
  every later in 0..names.size {
    every earlier in 0..later { names[earlier] < names[later] }
  }
}

pub fn Coverage.add_listener(edit self, listener: Str, senders: [Str]) {
  claim @home == old @home and identical(@repeaters, old @repeaters)
  claim every from: Text, to: Text {
    hears(self, to, from) == (hears(old self, to, from) or to == listener and senders.has(from))
  }

  for sender in senders { @listeners.get_or_insert(sender, Set()).add(listener) }
}

pub fn Coverage.add_repeater(edit self, callsign: Str, aliases: [Str]) {
  claim @home == old @home and identical(@listeners, old @listeners)
  claim every station: Text {
    @repeaters.has(station) == ((old @repeaters).has(station) or station == callsign)
  }

  claim every station: Text, name: Text {
    relays_for(self, station, name)
      == (relays_for(old self, station, name) or station == callsign and aliases.has(name))
  }

  edit known = @repeaters.get_or_insert(callsign, Set())
  for alias in aliases { known.add(alias) }
}

pub fn Coverage.hears(self, listener: Str, sender: Str) -> Bool {
  @listeners.get(sender) is some(listeners) and listeners.has(listener)
}

// The stations that hear any of the senders, once each and in ASCII order.
pub fn Coverage.audience(self, senders: [Text]) -> List<Text> {
  claim is_ascending(result)
  claim every listener: Text {
    result.has(listener) == any sender in senders { hears(self, listener, sender) }
  }

  var found = Set<Text>()
  for at, sender in senders {
    invariant every listener: Text {
      found.has(listener) == any done in senders[..at] { hears(self, listener, done) }
    }

    if @listeners.get(sender) is some(listeners) { found.add_all(listeners) }
  }

  found.keys().sorted()
}

// Whether the station is a repeater that relays for this hop.
pub fn Coverage.fits(self, station: Str, wanted: Hop) -> Bool {
  aliases = @repeaters.get(station) else return false
  match wanted {
    :station(callsign) => callsign == station
    :alias(name, _) => aliases.has(name)
  }
}
