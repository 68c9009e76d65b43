# Notes

## Open questions about the spec
- **When has an alias "run out"?** Here, when its count is 0, as in `AREA-0`. An alias with hops
  left carries the message on, so `AREA-2,K1ABC` is accepted. The spec could also mean that no
  station may follow any alias, since each is used up by the time the message is past it. That
  reading would change `Hop.is_spent`, and the claims about it.
- **What does an alias without a count cost?** Here, one hop, as `RELAY` does on packet networks.
  Some networks read a bare `AREA` as `AREA-0` instead.
- **May a path go on with aliases after a spent one?** The spec refuses only named stations there,
  so `AREA-0,WIDE-2` is accepted, with a warning, and counts as 2 hops.
- **Should hops in the transmit format count?** Here, the format is only text. So with
  `--format '{path},AREA-7'`, or with `{path}` twice, the printed line can take more hops than the
  ceiling. Rules 3 and 4 cover the path that's built at the prompt.

## Rules that must always hold
1. A hop that's parsed is written back as the same text.
2. The hop total that I'm shown is one for each named station, plus each alias's count.
3. I'm never given a path that's over the network's hop ceiling.
4. Every named station after an alias that has run out is flagged unreachable, and I'm never given a
   path that has one.
5. A path that breaks neither of those two rules is accepted, with my hops in my order.
6. At a terminal, nothing goes into my history until I've confirmed it. Saving a path never loses an
   earlier one.

## Other rules
- A name has letters and digits, and may end in a dash and a number with no leading zero. On a
  station that number is part of the callsign, so `K1ABC-7` costs one hop.
- A name that the network file doesn't list has to look like a callsign, with a digit in it and a
  letter at its end. It's then taken as a station, and shown as not heard. Anything else is refused,
  so that a misspelled `ARAE-3` can't count as one hop.
- "Reaches" lists only the stations named in the path, since any repeater may answer to an alias.
- A name can't be listed as both a station and an alias. Repeated lines and case don't matter.
- A path with no hops is refused. A path may name the same station twice.
- An entry that takes the path over the ceiling, or strands a station, is added and flagged. The
  path is refused only when it's finished.
- An entry with a malformed or unknown hop adds nothing, and comes back on the line for editing.
- A recalled path is checked against the network file as it is now.
- In a pipe, an empty line finishes the path too, and any lines after it aren't read.
- Piped paths are saved too. A path that's used again moves to the newest place in the history,
  which is never trimmed.
- If the history can't be saved, the path is still printed.
