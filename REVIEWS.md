# Reviews

## 2027-01-07, after `{home}` and `{hops}`
No bug found.

### What I tried, on the built program
- 2,500 random networks, paths, formats and separators, against a model of my own. The exit code,
  printed line, history, and Hops, Reaches and Relayed by rows all agreed.
- Formats: placeholders inside braces and words, in capitals, in the separator, and next to `{path}`.
- Paths: spent aliases, the largest counts, home as a hop, and `/undo` and `/recall` before the end.
- Text: byte-order marks, CR and CRLF, Latin-1, odd blank lines, and a network file given twice over
  or through a pipe. I also piped the program into itself.
- The history: through a link, as a hard link to the network file, with no last newline, replaced
  during a run, saved by 60 runs at once, and under odd values of HOME and XDG_STATE_HOME.
- Standard streams that were closed, full or redirected.
- A real terminal: Tab with ties, with counts and in mid-word, Up, Ctrl-R, Ctrl-Z, pasted lines, hops
  typed at the question, a window of 12 columns, and TERM=dumb.
- Size: both large scripts, and Tab, Up and Ctrl-R with 200,000 stations and 200,000 earlier paths.

### For the owner to decide
Each of these follows README.md or NOTES.md, but could hurt. They use network.example, whose ceiling
is 7.
1. **A relay that's written in the format isn't counted or checked.** With
   `--format '{path},W2XYZ ({hops})'`, the path `area-7` prints `AREA-7,W2XYZ (7)`, which is eight
   hops, and `area-0` puts W2XYZ after a spent alias. Neither gives a warning. An alias that the file
   doesn't list gets through too, as in `{path},WIDE1-1`. Now the logged number is wrong as well.
   Should a name that's joined to `{path}` by the separator be refused?
2. **A mistyped alias that looks like a callsign counts as one hop.** `area-6 wid2e-2` is accepted as
   7 hops, where the `WIDE2-2` that was meant would make 8. WID2E-2 is under both Not heard and
   Reaches, and a pipe exits with 0. Should a pipe refuse a station that isn't listed?
3. **`--history` adds to any text file but this run's network file.** If it names the car's network
   file by mistake, the path is added there, and that file is refused until the line is removed.
   Should a history with a `ceiling` line be refused?
4. **`WIDE{hops}` is refused even for a path of three hops,** since two would spell the alias WIDE2.
   This is the open question in NOTES.md. Nothing wrong is printed, but the ticket lets `{hops}` be
   part of a word.

## 2027-01-07, a second look
One small bug found. The four questions above still stand.

### Bug
1. **Bytes of the format or separator that aren't UTF-8 are printed as other bytes, with exit code 0
   and no warning.** They could come from a Latin-1 terminal or script, or be a radio's framing byte.

       echo 'hilltop w2xyz' | tmp/main network.example --separator "$(printf '\267')" | od -An -tx1

   - The right answer has the one byte `b7` between the hops, since README.md says that all of the
     separator is printed as it stands. Refusing the option with exit code 2 would also be fair.
   - The program printed `f4 8f ba b7` there, a private-use character that nobody gave it.
   - The format does the same. `--format "$(printf '\300{path}\300')"` prints `f4 8f bb 80` for each
     `c0`, and a Latin-1 `Grüße via {path}` loses its ü and ß that way. The hops themselves are right,
     and so is a separator in UTF-8.

### What I tried, on the built program
- Options: values that start with a dash, come twice, or have control characters or aren't UTF-8,
  and file names that aren't UTF-8.
- A real terminal: whole runs typed ahead, even before the start, signals and a hang-up at the
  question, resizing down to one column, Tab's menu among aliases that share a prefix, and 200 runs of
  random keys.
- The history: as a device, a named pipe, a dangling link, and the run's own input or output, in a
  linked folder, with escape codes or commands in it, at a file size limit, and in 200 runs that were
  sent SIGKILL at random moments. No earlier path was lost.
- Pipes: slow and non-blocking, two runs on one input, malformed commands, and a network file that
  changed during the run.
- Size: 1,500 stations that all hear each other, and a star and a chain of 100,000 repeaters, each in
  under a second. 50,000 aliases took 4 seconds.

### For the owner to decide
1. **A path that's recalled on another network can be undercounted.** The house and car files share
   the default history. Save `ss1n-3` with `ceiling 3` and `alias SS1N`. With a file that has only
   `ceiling 3`, `/recall 1` and `w2xyz` then print `SS1N-3,W2XYZ`, and `{hops}` is 2. The alias looks
   like a callsign, so the only sign is the Not heard row. Should each network have its own history?
2. **With bare CR line ends, a comment hides the rest of the network file.**
   `ceiling 3 # most\rhome N0CALL\rstation W2XYZ\r` is accepted as just a ceiling. `w2xyz` then shows
   `Reaches: W2XYZ`, where the same file with LF shows that it dies at hop 1. Without the comment, such
   a file is refused. Should a bare CR always be?
3. **`--history /dev/null` prints the path, but exits with 3,** so a script has no way to keep no
   history. Should it have one?
