# relay-path

relay-path helps a radio operator choose the relay path for an outgoing message. A path is a short
list of hops. Each hop is a named station, such as `K1ABC-7`, or an alias that repeaters answer to,
such as `AREA-3`. As you type them, the program shows how many hops the path takes and which
stations it reaches. It refuses a path that's too long or that has an unreachable station, and
prints a good one in your transmit format.

## Building a path
Run `stet build`, which writes tmp/main, and give that program a network file. Type some hops, and
then an empty line to finish:

    $ tmp/main network.example
    The ceiling is 7 hops. An empty line finishes the path. /help says more.
    hop> k1abc-7 area-3
      Path:        K1ABC-7 AREA-3
      Hops:        4 of 7
      Reaches:     K1ABC-7
    hop>
    Save and use K1ABC-7 AREA-3? [y/n] y
    K1ABC-7,AREA-3

To describe your own network, copy [network.example](network.example). It has one `ceiling NUMBER`
line, which gives the most hops that a path may take. It has an `alias NAME` line for each alias
that your network honors, and a `station CALLSIGN` line for each station that you've heard. A `#`
starts a comment.

| At the prompt | What it does |
|-|-|
| Hops, split by spaces or commas | Adds them to the end of the path, in capitals |
| Tab, or `/find TEXT` | Completes or lists stations and aliases by fuzzy match: `ar-2` gives `AREA-2` |
| Up, Ctrl-R | Brings an earlier path onto the line |
| `/history`, `/recall N` | Lists earlier paths, or starts again from one. 1 is the newest |
| `/route CALL` | Replaces the path with the fewest repeaters that [reach that station](#where-a-message-really-goes) |
| `/undo`, `/clear` | Removes the last hop, or all of them |
| `/done`, or at a terminal an empty line | Finishes the path. If you then answer no, you can go on editing it |
| `/quit`, Ctrl-C, Ctrl-D | Leaves without a path |

You may type a station that the file doesn't list, if it looks like a callsign, and it's shown as
not heard. An entry with any other unknown name, or with a malformed hop, is refused and adds
nothing.

## How hops are counted
A named station takes one hop. The 7 in `K1ABC-7` is part of its callsign. An alias takes as many
hops as its count, so `AREA-3` takes three, and an alias with no count takes one.

An alias has run out when its count is 0. The message stops there, so every named station after it
is flagged unreachable. The Reaches row lists the path's other named stations, unless your file says
[who hears whom](#where-a-message-really-goes). Starting from an empty path, you'd see this:

    hop> k1abc-7 area-0 w2xyz
      Path:        K1ABC-7 AREA-0 W2XYZ
      Hops:        2 of 7
      Reaches:     K1ABC-7
      Stops at:    AREA-0, which has run out
      UNREACHABLE: W2XYZ

A path that takes too many hops is flagged OVER THE CEILING. You can still edit a flagged path, but
you can't finish it, and nor can you finish a path that has no hops.

## Your transmit format
`--format` gives the line to print, and `--separator` gives what goes between the hops, which is
otherwise a comma. The format has `{path}` once, and may have the other two placeholders any number
of times, even in a word such as `TTL{hops}`.

| Placeholder | What's printed |
|-|-|
| `{path}` | The hops, in order |
| `{hops}` | The path's hop total, as the Hops row counts it |
| `{home}` | The callsign on the network file's [`home` line](#where-a-message-really-goes), in capitals |

    $ echo 'hilltop wide2-2' | tmp/main coverage.example --format '{home}>APRS,{path} ({hops} hops)' 2>/dev/null
    N0CALL>APRS,HILLTOP,WIDE2-2 (3 hops)

Placeholders are written in lower case. Anything else in braces is printed as it stands, and so is
all of the separator.

Callsigns are allowed in the format and separator, since your own and the addressee's belong there,
but **they aren't counted or checked**. A station that you write there isn't in the hop total, isn't
held to the ceiling, and is never flagged unreachable. The same goes for an alias that the network
file doesn't list. So enter relays at the prompt.

## Using it in a script
Entries can be piped in. Then nothing is asked, blank lines are skipped, and the first mistake ends
the run. The path is finished by `/done`, after which no line is entered, or by the end of the
input:

    $ echo 'hilltop wide2-2' | tmp/main network.example --format 'UNPROTO APRS VIA {path}' 2>/dev/null
    UNPROTO APRS VIA HILLTOP,WIDE2-2

Only the finished path goes to standard output, and the reviews and messages go to standard error.
Don't redirect that while you type, or you'll get the prompt on standard output and no reviews.

The program exits with 0 for a path, 1 for no path, 2 for a bad option or file, and 3 if the path
couldn't be printed or saved.

## The history
Once a path is printed, it's saved as the newest in your history, even if it was piped in. If it was
there already, it moves to that place. A run recalls from the history as it was when the run began.

The history is the file that `--history` names, or else relay-path/history under `$XDG_STATE_HOME`
or ~/.local/state. With `--history /dev/null`, written just so, there are no earlier paths and
nothing is saved. A terminal still asks before it uses the path.

## Where a message really goes
The network file may also say who hears whom, as [coverage.example](coverage.example) does.

| Line | What it says |
|-|-|
| `home N0CALL` | This is your own station. It's given once, and needn't have a `station` line |
| `hears A B C` | A hears B and C. It doesn't follow that they hear A |
| `repeater A WIDE2 AREA` | A relays for its own callsign, and for these aliases, if there are any |

They can come in any order, and lines about one station add up. `hears` and `repeater` need a `home`
line, and may name only home, listed stations and listed aliases. Given a home, the review follows
the message, and `/route` finds a path for you:

    $ tmp/main coverage.example
    The ceiling is 3 hops. An empty line finishes the path. /help says more.
    hop> wide2-3
      Path:        WIDE2-3
      Hops:        3 of 3
      Reaches:     HILLTOP K1ABC-7 K9CAR N3QRP-1 VE3AA W2XYZ
      Relayed by:  HILLTOP K1ABC-7 N3QRP-1
      Dies at:     WIDE2-3, as nobody relays hop 3
    hop> /route zl1far
    ZL1FAR needs 4 hops, and the ceiling is 3.
    hop> /route g0far
      Path:        HILLTOP W2XYZ VE3AA
      Hops:        3 of 3
      Reaches:     G0FAR HILLTOP K1ABC-7 K9CAR VE3AA W2XYZ
      Relayed by:  HILLTOP W2XYZ VE3AA

Home sends the message, and it then travels in steps, one for each hop that's counted. At each step
it's relayed by every repeater that fits that station or alias, hears a sender of the step just
before, and hasn't already sent it. It goes no further than a step that nobody relays, or an alias
that has run out.
- **Reaches** lists the stations that hear home or a relay, in ASCII order. It leaves out home, and
  any station that's flagged UNREACHABLE.
- **Relayed by** lists the relays step by step, in ASCII order within a step.
- **Dies at** appears if the message gets to a step that nobody relays. Steps are numbered from 1
  along the whole path. It's only a warning, since your file may be out of date.

Among routes of the same length, `/route` takes the first in ASCII order, from the first hop on.
It's a mistake, which leaves the path as it was, if there's no home, or the station is home, isn't
listed, hears you directly, can't be reached, or needs more hops than the ceiling.

## Files and options that are refused
Each of these is refused before any entry is read.

**A format or separator** is refused if it can't be filled in, or could change the path:
- The format doesn't have `{path}` exactly once, or the separator is empty.
- The format has `{home}`, and the network file has no `home` line.
- An ASCII letter, a digit or a dash would touch a hop, by being next to `{path}` or at either end
  of the separator.
- A word of the separator, or of the format outside `{path}`, is one of the network's aliases, in
  any case. A word is a whole run of ASCII letters and digits, so `AREA-7` is refused and `AREAS`
  isn't.

The last two go by what would be printed, for every total from 0 to the ceiling. So `{path}{hops}`
is refused, and so is `WIDE{hops}` if `WIDE2` is an alias and the ceiling is 2 or more.

A format or separator is also refused if it isn't UTF-8, or has a private-use character from
U+10FE80 to U+10FEFF, such as `f4 8f ba b7`. Other private-use characters are printed exactly.

**A history** that looks like a network file is refused, and left as it is. That's one with a line
that a network file would accept as its `ceiling` line, such as `ceiling 7`, where a bare carriage
return ends a line too. **Any other text file is taken as a history, and your path is added to it.**

**A network file** has to end its lines with LF or CRLF. A line is refused if a carriage return,
even in a comment, has anything but spaces, tabs and carriage returns after it. Lines are numbered
by their line feeds.

## What's proved
`stet prove` proves these for every input. The proofs rely on Stet's own libraries, as for splitting
text and replacing a file, and they don't say that the program never panics. The hop total, the
ceiling and UNREACHABLE cover only the path that you enter, and not callsigns in your format.

- If the network file is accepted, the program uses just what's written in it, and no comment hides
  a later line.
- An entry adds exactly the hops that you typed, each is written back as that text in capitals, and
  a refused entry changes nothing. `/undo`, `/clear` and `/recall` do what the table says.
- Each change is followed by a review, whose Hops, Reaches, Relayed by, Dies at and UNREACHABLE rows
  follow the rules above.
- `/route` gives a path that would be accepted and that reaches the station. No path with fewer hops
  reaches it, even with aliases. It's refused in just the cases above.
- Finishing accepts the path exactly when it has a hop, is within the ceiling and has no unreachable
  station. At a terminal it's used only if you answer yes, and in a pipe only if there was no
  mistake.
- That path is printed once, in your format, with each hop whole and in order. The format and
  separator add none of the network's aliases, and apart from placeholders keep the bytes that you
  gave.
- Only that path is saved, and only after it's printed. Saving keeps the history's other lines in
  their order, and never adds to a file that would be accepted as a network file. Nothing else
  changes the disk.

## What's only tested
`stet test --scripts` runs the tests. They compare whole runs with plain models of the rules,
through a pipe and at a terminal. They're also the only check of these things:
- A good network file is accepted, and a bad one is refused.
- Keys and lines are read correctly, and no other answer is taken for a yes.
- Completion, Up, `/find` and `/history` work, and completion offers an alias only with a count that
  the prompt takes.
- The Not heard and Stops at rows, the messages and the exit codes are right.
- A format without `{path}` and an empty separator are refused, and so are just the bytes and
  characters that are named above. Filling in one placeholder never makes another.
- A message on an accepted path, relayed one hop at a time, meets every named station, so long as
  someone relays each hop.
- The right file is used as the history, and a saved path is recalled as the same hops. A history
  with a `ceiling` line is refused at the start, and other text files aren't.
- The history survives a crash, a power cut, and several runs saving at once.
- With 5,000 stations that each hear ten others, a review or a `/route` takes under a second.
