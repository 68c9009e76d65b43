// Who hears whom around the operator's own station, and who relays.

pub data Coverage {
  home: Text,
  listeners: Map<Text, Set<Text>> = Map(),  // for each sender, the stations that hear it
  repeaters: Map<Text, Set<Text>> = Map(),  // for each repeater, the aliases that it relays for
}

pub fn Coverage.add_listener(edit self, listener: Str, senders: [Str]) {
  for sender in senders { @listeners.get_or_insert(sender, Set()).add(listener) }
}

pub fn Coverage.add_repeater(edit self, callsign: Str, aliases: [Str]) {
  edit known = @repeaters.get_or_insert(callsign, Set())
  for alias in aliases { known.add(alias) }
}
