# Reviews

## 2027-01-07, after `{home}` and `{hops}`
No bug found.

### What I tried, on the built program
- 2,500 random networks, paths, formats and separators, against a model of my own. The exit code,
  printed line, history, and Hops, Reaches and Relayed by rows all agreed.
- Formats: placeholders inside braces and words, in capitals, in the separator, and next to `{path}`.
- Paths: spent aliases, the largest counts, home as a hop, and `/undo` and `/recall` before the end.
- Text: byte-order marks, CR and CRLF, Latin-1, odd blank lines, and a network file given twice over
  or through a pipe. I also piped the program into itself.
- The history: through a link, as a hard link to the network file, with no last newline, replaced
  during a run, saved by 60 runs at once, and under odd values of HOME and XDG_STATE_HOME.
- Standard streams that were closed, full or redirected.
- A real terminal: Tab with ties, with counts and in mid-word, Up, Ctrl-R, Ctrl-Z, pasted lines, hops
  typed at the question, a window of 12 columns, and TERM=dumb.
- Size: both large scripts, and Tab, Up and Ctrl-R with 200,000 stations and 200,000 earlier paths.

### For the owner to decide
Each of these follows README.md or NOTES.md, but could hurt. They use network.example, whose ceiling
is 7.
1. **A relay that's written in the format isn't counted or checked.** With
   `--format '{path},W2XYZ ({hops})'`, the path `area-7` prints `AREA-7,W2XYZ (7)`, which is eight
   hops, and `area-0` puts W2XYZ after a spent alias. Neither gives a warning. An alias that the file
   doesn't list gets through too, as in `{path},WIDE1-1`. Now the logged number is wrong as well.
   Should a name that's joined to `{path}` by the separator be refused?
2. **A mistyped alias that looks like a callsign counts as one hop.** `area-6 wid2e-2` is accepted as
   7 hops, where the `WIDE2-2` that was meant would make 8. WID2E-2 is under both Not heard and
   Reaches, and a pipe exits with 0. Should a pipe refuse a station that isn't listed?
3. **`--history` adds to any text file but this run's network file.** If it names the car's network
   file by mistake, the path is added there, and that file is refused until the line is removed.
   Should a history with a `ceiling` line be refused?
4. **`WIDE{hops}` is refused even for a path of three hops,** since two would spell the alias WIDE2.
   This is the open question in NOTES.md. Nothing wrong is printed, but the ticket lets `{hops}` be
   part of a word.
