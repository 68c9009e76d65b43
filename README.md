# relay-path

Builds the relay path for an outgoing radio message. You type hops, with completion of the stations
you've heard and the aliases your network honors. After each entry it shows the hops that the path
takes and the stations that it reaches, and at the end it prints the path in your transmit format.

## Running it
Build it with `stet build`, which writes tmp/main. Then give it a network file:

    $ tmp/main network.example
    The ceiling is 7 hops. An empty line finishes the path. /help says more.
    hop> k1abc-7 area-0 w2xyz
      Path:        K1ABC-7 AREA-0 W2XYZ
      Hops:        2 of 7
      Reaches:     K1ABC-7
      Stops at:    AREA-0, which has run out
      UNREACHABLE: W2XYZ
    hop> /clear
      Path:        none
      Hops:        0 of 7
      Reaches:     none
    hop> k1abc-7 area-3
      Path:        K1ABC-7 AREA-3
      Hops:        4 of 7
      Reaches:     K1ABC-7
    hop>
    Save and use K1ABC-7 AREA-3? [y/n] y
    K1ABC-7,AREA-3

The network file has one `ceiling NUMBER` line, and any number of `alias NAME` and
`station CALLSIGN` lines. `#` starts a comment. See [network.example](network.example).

| At the prompt | What it does |
|-|-|
| Hops, split by spaces or commas | Adds them to the end of the path, in capitals |
| Tab, or `/find TEXT` | Completes or lists stations and aliases by fuzzy match: `ar-2` gives `AREA-2` |
| Up, Ctrl-R | Brings an earlier path onto the line |
| `/history`, `/recall N` | Lists earlier paths, or starts again from one. 1 is the newest |
| `/undo`, `/clear` | Removes the last hop, or all of them |
| An empty line, or `/done` | Finishes the path, unless it's over the ceiling or has an unreachable station |
| `/quit`, Ctrl-C, Ctrl-D | Leaves without a path |

`--format` is the line to print, with `{path}` where the hops go, and `--separator` goes between
them. Paths are saved in `--history FILE`, or else in relay-path/history under `$XDG_STATE_HOME` or
~/.local/state.

Only the finished path goes to standard output. Entries can be piped in, and then the end of the
input finishes the path, nothing is asked, and the first mistake ends the run:

    $ echo 'hilltop wide2-2' | tmp/main network.example --format 'UNPROTO APRS VIA {path}' 2>/dev/null
    UNPROTO APRS VIA HILLTOP,WIDE2-2

It exits with 0 for a path, 1 for no path, 2 for a bad option or file, and 3 if the path couldn't be
printed or saved.

## What's proved
- A hop that's parsed is written back as the same text. The prompt puts it in capitals first.
- A hop is an alias exactly when its name is among the network's aliases.
- The hop total is one for each named station plus each alias's count, or one if it has no count.
- The named stations after an alias with a count of 0 are unreachable, and the others are reached.
- A path is accepted, unchanged, exactly when it has a hop, is within the ceiling and has no
  unreachable station. Only an accepted path is printed.
- An entry that's refused leaves the path as it was.
- At a terminal, a path is finished only after the confirming question returns yes. Only that path
  is saved, and only after it's printed.
- The list of history lines that's saved has every line that was read, and the new path once, last.

## What's only tested
- Reading the network file, splitting an entry into hops, and that well-formed hops are parsed.
- Turning the total, the stations and the finished path into the text that you see.
- Completion, recall, the commands, telling a terminal from a pipe, and reading keys and answers.
- That a message on an accepted path, relayed one hop at a time, meets every named station.
- That the history file survives a crash, a power cut, and two runs saving at once.
