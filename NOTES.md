# Notes

## Rules that must always hold
1. A hop that's parsed is written back as the same text.
2. The hop total is one for each named station, plus each alias's count. The number printed for
   `{hops}` is the total that the path's last review showed me.
3. I'm never given a path that's over the network's hop ceiling, or that has a named station after
   an alias that has run out. Every such station is flagged unreachable. Any other path that has a
   hop is accepted, with my hops in my order.
4. At a terminal, nothing goes into my history until I've confirmed it.
5. Saving a path never loses an earlier one, and never changes a network file that I name as my
   history.
6. Blank lines in piped input, wherever they are, never change the path or the exit code. A line is
   blank if it has only white space of any kind, even no-break or zero-width spaces.
7. In the printed line, each of my hops stands once, whole and in order. The format and separator
   add no alias to them, and apart from placeholders are printed with just the bytes that I gave.
8. A path from `/route` is always accepted and reaches that station, and no path with fewer hops
   reaches it.
9. Given a home, "Reaches" lists just the stations that the message gets to by my file, but for home
   and any that's flagged unreachable.
10. The `home`, `hears` and `repeater` lines never change a path's hop total, its UNREACHABLE row,
    or whether it's accepted.
11. A comment in an accepted network file never hides a later line. Only LF and CR count as line
    ends for this, so a form feed or a Unicode line separator is part of the comment that it's in.

## Other rules
- A name has letters and digits, and may end in a dash and a number with no leading zero.
- A name looks like a callsign if it has a digit in it and a letter at its end. So a misspelled
  `ARAE-3` is refused, but a slip such as `WID2E-2` is taken as a station.
- Aliases may follow a spent one, and a spent one may stand alone. The review warns that the message
  stops there, and the path is accepted.
- A path may name the same station twice. One that relays and is named again after a spent alias is
  under "Relayed by" and UNREACHABLE, and so isn't under "Reaches".
- In the network file, a name can't be both an alias and a station or home. Case doesn't matter, and
  nor do repeated lines, except that a second `ceiling` or `home` is refused even if it's the same.
- A `home` line doesn't list home as heard. Without a `station` line it isn't completed, and in a
  path it's treated like any other name that isn't listed.
- A `repeater` line may name home, which still never relays. A station may be said to hear itself.
- If `hears` or `repeater` lines have no `home`, the first of them is the line that's reported.
- A message is followed past the ceiling, so a path that's over it still shows where it would go.
- `/route` takes one callsign, in any case. With none or several, it's an unknown command.
- An entry whose hops are refused comes back on the line for editing. A terminal that can't edit
  lines, as with TERM=dumb, doesn't bring it back, and has no Tab or Up. Ctrl-C there ends the
  program by its signal, and not with exit code 1.
- Completion brings up no alias for a count that the prompt would refuse, as in `ar-03`. `ar-` gives
  `AREA-`, ready for its count. A count over the ceiling is offered, since such an entry is added.
- An alias named HOME or HOPS doesn't stop me from using `{home}` or `{hops}`.
- A format that isn't UTF-8 is reported as that, whatever else is wrong with it. Next comes a
  missing `{path}`, and then `{home}` without a `home` line.
- Networks share the default history, and a recalled path is checked against the network file as it
  is now. So another network's alias is taken as a station if it looks like a callsign, as `SS1N-3`
  does.
- The history is never trimmed.
- A history that can't be read stops the run, with exit code 2 and no path. That includes one that
  isn't UTF-8, a default one that's a link out of its folder, and a HOME that's unset or isn't a
  folder.
- If the history can't be saved, the path is still printed, and the exit code is 3. That includes
  one whose folder can't be made, one that has gained a `ceiling` line during the run, and another
  name for /dev/null, such as a link to it.
- With stations named CEILING and 7, the path `CEILING 7` is saved like any other. That history is
  then refused until the line is removed.
