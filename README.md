# relay-path

Builds the relay path for an outgoing radio message. You type hops, with completion of the stations
you've heard and the aliases your network honors. After each entry it shows the hops that the path
takes and the stations that it reaches, and at the end it prints the path in your transmit format.

## Running it
Build it with `stet build`, which writes tmp/main. Then give it a network file:

    $ tmp/main network.example
    The ceiling is 7 hops. An empty line finishes the path. /help says more.
    hop> k1abc-7 area-0 w2xyz
      Path:        K1ABC-7 AREA-0 W2XYZ
      Hops:        2 of 7
      Reaches:     K1ABC-7
      Stops at:    AREA-0, which has run out
      UNREACHABLE: W2XYZ
    hop> /clear
      Path:        none
      Hops:        0 of 7
      Reaches:     none
    hop> k1abc-7 area-3
      Path:        K1ABC-7 AREA-3
      Hops:        4 of 7
      Reaches:     K1ABC-7
    hop>
    Save and use K1ABC-7 AREA-3? [y/n] y
    K1ABC-7,AREA-3

The network file has one `ceiling NUMBER` line, and any number of `alias NAME` and
`station CALLSIGN` lines. `#` starts a comment. See [network.example](network.example). It may also
say [who hears whom](#where-a-message-really-goes).

Its lines end with LF or CRLF. A line is refused if a carriage return, even in a comment, has
anything but spaces, tabs and carriage returns after it. Lines are numbered by their line feeds.

| At the prompt | What it does |
|-|-|
| Hops, split by spaces or commas | Adds them to the end of the path, in capitals |
| Tab, or `/find TEXT` | Completes or lists stations and aliases by fuzzy match: `ar-2` gives `AREA-2` |
| Up, Ctrl-R | Brings an earlier path onto the line |
| `/history`, `/recall N` | Lists earlier paths, or starts again from one. 1 is the newest |
| `/route CALL` | Replaces the path with the fewest repeaters that get the message to that station |
| `/undo`, `/clear` | Removes the last hop, or all of them |
| `/done`, or at a terminal an empty line | Finishes the path, unless it's over the ceiling or has an unreachable station |
| `/quit`, Ctrl-C, Ctrl-D | Leaves without a path |

`--format` is the line to print, with `{path}` where the hops go, and `--separator` goes between
them. The format may also have these, any number of times, and even in a word such as `TTL{hops}`:

| Placeholder | What's printed |
|-|-|
| `{home}` | The callsign on the network file's [`home` line](#where-a-message-really-goes), in capitals |
| `{hops}` | The path's hop total, as the Hops row counts it |

    $ echo 'hilltop wide2-2' | tmp/main coverage.example --format '{home}>APRS,{path} ({hops} hops)' 2>/dev/null
    N0CALL>APRS,HILLTOP,WIDE2-2 (3 hops)

They're written in lower case. Anything else in braces is printed as it stands, and so is all of the
separator.

A format or separator that isn't UTF-8 is refused before any entry is read. So is one with a
private-use character from U+10FE80 to U+10FEFF, such as `f4 8f ba b7`. Other private-use characters
are printed exactly.

The format and separator are also refused then if they can't be filled in, or could change the path:
- The format has `{home}`, and the network file has no `home` line.
- The format has `{path}` more than once.
- An ASCII letter, a digit or a dash would touch a hop, by being next to `{path}` or at either end of
  the separator.
- A word of the separator, or of the format outside `{path}`, is one of the network's aliases, in any
  case. A word is a whole run of ASCII letters and digits, so `AREA-7` is refused and `AREAS` isn't.

The last two go by what would be printed, for every total from 0 to the ceiling. So `{path}{hops}` is
refused, and so is `WIDE{hops}` if `WIDE2` is an alias and the ceiling is 2 or more.

Callsigns are allowed there, since your own and the addressee's belong in the format, but **they
aren't counted or checked**. A station that you write in the format or separator isn't in the hop
total, isn't held to the ceiling, and is never flagged unreachable. Enter relays at the prompt.

Paths are saved in `--history FILE`, or else in relay-path/history under `$XDG_STATE_HOME` or
~/.local/state. With `--history /dev/null`, written just so, there are no earlier paths and nothing
is saved. A terminal still asks before it uses the path.

A history that looks like a network file is refused before any entry is read, and left as it is.
That's one with a line that a network file would accept as its `ceiling` line, such as `ceiling 7`,
even if it ends in a bare carriage return. **Any other text file is taken as a history, and your
path is added to it.**

Only the finished path goes to standard output, and the reviews and messages go to standard error.
Don't redirect that while you type, or you'll get the prompt on standard output and no reviews.

Entries can be piped in. Then nothing is asked, blank lines are skipped, and the first mistake ends
the run. The path is finished by `/done`, after which no line is entered, or by the end of the input:

    $ echo 'hilltop wide2-2' | tmp/main network.example --format 'UNPROTO APRS VIA {path}' 2>/dev/null
    UNPROTO APRS VIA HILLTOP,WIDE2-2

It exits with 0 for a path, 1 for no path, 2 for a bad option or file, and 3 if the path couldn't be
printed or saved.

## Where a message really goes
Three more kinds of line say who hears whom, as in [coverage.example](coverage.example):

| Line | What it says |
|-|-|
| `home N0CALL` | This is your own station. It's given once, and needn't have a `station` line |
| `hears A B C` | A hears B and C. It doesn't follow that they hear A |
| `repeater A WIDE2 AREA` | A relays for its own callsign, and for these aliases, if there are any |

They can come in any order, and lines about one station add up. `hears` and `repeater` need a `home`
line, and may name only home, listed stations and listed aliases. Given a home, the review follows
the message, and `/route` finds a path for you:

    $ tmp/main coverage.example
    The ceiling is 3 hops. An empty line finishes the path. /help says more.
    hop> wide2-3
      Path:        WIDE2-3
      Hops:        3 of 3
      Reaches:     HILLTOP K1ABC-7 K9CAR N3QRP-1 VE3AA W2XYZ
      Relayed by:  HILLTOP K1ABC-7 N3QRP-1
      Dies at:     WIDE2-3, as nobody relays hop 3
    hop> /route zl1far
    ZL1FAR needs 4 hops, and the ceiling is 3.
    hop> /route g0far
      Path:        HILLTOP W2XYZ VE3AA
      Hops:        3 of 3
      Reaches:     G0FAR HILLTOP K1ABC-7 K9CAR VE3AA W2XYZ
      Relayed by:  HILLTOP W2XYZ VE3AA

Home sends the message, and it then travels in steps, one for each hop that's counted. At each step
it's relayed by every repeater that fits that station or alias, hears a sender of the step just
before, and hasn't already sent it. It goes no further than a step that nobody relays, or an alias
that has run out.
- **Reaches** lists the stations that hear home or a relay, in ASCII order. It leaves out home, and
  any station that's flagged UNREACHABLE.
- **Relayed by** lists the relays step by step, in ASCII order within a step.
- **Dies at** appears if the message gets to a step that nobody relays. Steps are numbered from 1
  along the whole path. It's only a warning, since your file may be out of date.

Among routes of the same length, `/route` takes the first in ASCII order, from the first hop on.
It's a mistake, which leaves the path as it was, if there's no home, or the station is home, isn't
listed, hears you directly, can't be reached, or needs more hops than the ceiling.

## What's proved
The proofs run from the network file's text and the lines that you enter to the text that's shown,
printed and saved. They rely on Stet's own libraries, as for splitting text and for reading and
replacing a file, and they don't say that the program never panics.

The hop total, the ceiling and UNREACHABLE cover only the path that you enter. If your format or
separator has a callsign, or an alias that the network file doesn't list, it's printed without being
counted or checked, and `{hops}` leaves it out.

**Hops and the network file**
- A hop that's parsed is written back as the same text. The prompt puts it in capitals first.
- The prompt takes a hop exactly when it's well formed, and is an honored alias, a heard station or
  shaped like a callsign. It's an alias exactly when its name is among the network's aliases.
- If the network file is accepted, the ceiling, aliases, stations, home and repeaters, and who hears
  whom, are just those written in it.
- No comment in an accepted file hides a later line, even if you take a carriage return for the end
  of a line.
- The ceiling, aliases and stations come only from their own lines. So `home`, `hears` and
  `repeater` never change a path's hop total, its UNREACHABLE row, or whether it's accepted.

**Entries**
- An entry with no mistake adds exactly the hops that were typed, in order, after those already
  there. One that's refused leaves the path as it was.
- `/undo` removes the last hop, `/clear` removes them all, and `/recall N` replaces them with the
  hops of the Nth newest path in the history, as it was at the start.
- `/route` replaces them with a path of named stations that would be accepted and gets the message to
  the station. No path with fewer hops gets there, even with aliases. Among equally short paths of
  named stations, it takes the first in ASCII order.
- `/route` is refused in just [the cases above](#where-a-message-really-goes).
- No other command changes the hops.
- Each line that's read is entered once, as it was read, except that a pipe's blank lines never are.
- In a pipe, only `/done` or the end of the input finishes the path, and a mistake means no path.
- Each entry starts from the path that the one before it left, even after you answer no.

**What you're shown**
- Each of those changes is followed by a review of the path as it now is.
- Its Hops row counts one for each named station, plus each alias's count. An alias with no count
  adds one. The row says OVER THE CEILING exactly when that's so.
- Its UNREACHABLE row lists just the named stations after an alias with a count of 0, and is left
  out if there are none. Without a home, the Reaches row lists the others.
- With a home, the Reaches, Relayed by and Dies at rows are just as
  [described above](#where-a-message-really-goes).

**What's printed**
- Finishing accepts the path, unchanged, exactly when it has a hop, is within the ceiling and has no
  unreachable station.
- At a terminal, the question names that path, and it's used only if you answer yes.
- That path is then written to standard output, once, with all its hops in order in your format. No
  other path is.
- In the format, `{home}` becomes the network file's home, and `{hops}` becomes the total that the
  Hops row gives for that path.
- Each of your hops is printed once, with no ASCII letter, digit or dash touching it. The line's other
  words come from the format and separator, and none of them is an alias in the network file.
- Apart from placeholders, the format and separator are printed with just the bytes that you gave.
- If both are UTF-8 without those private-use characters, the format has `{path}` and the separator
  isn't empty, they're refused in just [the four cases above](#running-it), and before any entry is
  read.
- A format with neither `{home}` nor `{hops}` is checked as it's written, and only its `{path}` is
  replaced.

**What's saved**
- Only that path is saved, and only after it's printed. Nothing else changes the disk.
- It's saved once, in the history that was read at the start. With `--history /dev/null`, no history
  is read or saved, and there are no earlier paths.
- Saving keeps the lines that the history has at that moment, in their order, and puts the new path
  last. If that line was already there, it moves to the end.
- Nothing is saved in a file that, as it's read for saving, would be accepted as a network file.

## What's only tested
Whole runs are compared with a plain model of the spec (src/model.tests), through a pipe and at a
terminal. Piped runs with a home have a model of their own (src/home_model.tests). Those and the
other tests cover:
- That a good network file is accepted, and a bad one is refused.
- Reading keys and lines, which answers mean yes, completion, Up, `/find` and `/history`.
- The Not heard and Stops at rows, the messages for mistakes and refused formats, and the exit codes.
- That a format without `{path}`, or an empty separator, is refused.
- Just which bytes and characters of a format or separator are refused as not UTF-8.
- That filling in one placeholder never makes another.
- That completion offers an alias only with a count that the prompt takes.
- That a message on an accepted path, relayed one hop at a time, meets every named station, so long
  as someone relays each hop.
- That with 5,000 stations that each hear ten others, a review or a `/route` takes under a second.
- Which file is the history, and that a saved path is recalled as the same hops.
- That a history with a `ceiling` line is refused at the start, and that other text files aren't.
- That the history file survives a crash, a power cut, and several runs saving at once.
