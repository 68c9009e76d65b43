# Notes

## Open questions about the spec
- **When has an alias "run out"?** Here, when its count is 0, as in `AREA-0`. An alias with hops
  left carries the message on, so `AREA-2,K1ABC` is accepted. The spec could also mean that no
  station may follow any alias, since each is used up by the time the message is past it. That
  reading would change `Hop.is_spent`, and the claims about it.
- **What does an alias without a count cost?** Here, one hop, as `RELAY` does on packet networks.
  Some networks read a bare `AREA` as `AREA-0` instead.
- **May a path go on with aliases after a spent one?** The spec refuses only named stations there,
  so `AREA-0,WIDE-2` is accepted, with a warning, and counts as 2 hops.

## Rules that must always hold
1. A hop that's parsed is written back as the same text.
2. The hop total that I'm shown is one for each named station, plus each alias's count.
3. I'm never given a path that's over the network's hop ceiling.
4. Every named station after an alias that has run out is flagged unreachable, and I'm never given a
   path that has one.
5. A path that breaks neither of those two rules is accepted, with my hops in my order.
6. Nothing goes into my history until I've confirmed it, and saving a path loses no earlier one.
