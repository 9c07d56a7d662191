# Reviews

## 2027-01-07, of 431539d

Two bugs, and neither loses data. Both were seen in the program that `stet build` makes.

### 1. A script of a hole's assays takes minutes

**Input.** A 2,000 m hole with a sample for each meter, and a lab's results for 35 elements, given by `annotate`. Nobody else is in the hole.

    corelog init Q
    corelog fields Q $(seq -f 'E%g' 35)
    awk 'BEGIN { for (i = 0; i < 2000; i++) print "sample", i, i + 1, "S" i; print "save" }' |
      corelog edit Q 0 2000
    awk 'BEGIN { for (i = 0; i < 2000; i++) for (f = 1; f <= 35; f++) print "annotate", i, "E" f, 1.5; print "save" }' |
      time corelog edit Q 0 2000

**Right answer.** `saved`, in seconds. It's an ordinary hole, and `annotate` is the only command that puts a value on a sample. The finished log is 335 KB, and `fields` reads and rewrites all of it in 0.03 s.

**What it did.** It saved after 6 min 40 s, nearly all of it CPU time, and held the whole hole meanwhile. Half the hole took 1 min 50 s. Setting just one field on 1,000 samples that already had 50 values each took 20 s. README.md owned to slow scripts, but its figure for 2,000 entries, about 1 s, is for a log with no values.

### 2. A large rename is sometimes refused for depths that it doesn't need

**Input.** 1,001 intervals of one rock, with clay between them and no samples. Sessions come and go on one clay interval, and edit nothing.

    mkdir R
    awk 'BEGIN { print "kind,from,to,label"; for (i = 0; i < 2002; i++) print "rock," i "," i + 1 "," (i % 2 ? "clay" : "a") }' > R/log.csv
    corelog init R
    timeout 15 sh -c 'while :; do sleep 0.02 | corelog edit R 1 2; sleep 0.02; done' > /dev/null 2>&1 &
    while corelog rename R a b && corelog rename R b a; do :; done   # Ctrl-C if it outlasts the sessions

**Right answer.** `renamed 1001 intervals`, every time. Nobody ever holds any of that rock. NOTES.md says of a rename this large, "Depths between them that somebody holds still don't refuse it."

**What it did.** 23 of 2,842 renames exited with 3, saying for instance `that needs 0.00-599.00, but somebody else holds some of it`. With 1,000 intervals of the rock, none of 1,119 did. With 1,500 and three such neighbors, 163 of 3,795 did. It's minor, since it takes unlucky timing, and trying again works.

### For the owner to decide

These were all seen. They're as README.md or NOTES.md describes, or neither rules them out, but they could hurt somebody.

- **A hangup drops unsaved edits with no list.** That's a closed terminal or a lost SSH link, and nothing is kept on disk.
- **A log that's cut short can pass for a whole one.** Cut at the end of a row, or inside a row's last cell (`rock,10,20,bas`), it's read and saved again with no warning. That's so even for a session that had read the whole log before.
- **Writing an old copy over log.csv undoes saves with no warning,** as a spreadsheet that was left open would. The session that made the save carries on from the old copy.
- **A rename can leave the hole with both names, and not say so.** A session that has relabeled an interval `basalt` saves it after `rename H basalt dolerite`. An imported `basalt ` with a space at its end is skipped too, and looks the same in `show`.
- **A rename that exits with 2 may have been made.** With its output sent to /dev/full, it says only that the disk is full, and the log is renamed.
- **Once depths.lock is replaced, a rename goes ahead under an open session.** That session can't save its edits to the renamed intervals, though it can still list them.
- **A log.csv that's a symbolic link out of its hole is refused,** with exit code 2 and advice to edit package.stet, which a geologist can't follow. No page mentions this. A link to the hole's folder works.

### Also tried, with nothing found

- Names for `rename`: Unicode and zero-width spaces, control characters, quotes, commas, a leading dash, bytes that aren't UTF-8, and names that match a tag or a value.
- Imports: a byte-order mark, CRLF, blank and repeated rows, a second header, stray quotes, short and long rows, an empty file, and fields called `Label`, `From` or `a,b`. Odd ways of writing a depth, and the deepest one, in edits and charts.
- Six people saving values for 40 s beside 15 new fields and 2,500 renames, of which 275 were killed. No value was lost, no rename was partial, and no file was left behind.
- A hole that's reached by a link, inside another, or removed and made again under a session. A missing `sessions/`, another program's shared lock, closed and full standard streams, and the program piped into itself.

Not tried: several accounts, a real power cut, and typing at a terminal.

### What's called proved

These four slips were made together in a scratch copy, and `stet prove` still passed. README.md now says that those jobs are only tested.

- A session writes its previous card to `sessions/`, and not the new one.
- The list of unsaved edits prints only its first line.
- Single-spacing joins words with `_`, which changes both a rename's NEW and the listed lines.
- The command hands OLD and NEW to the rename the wrong way round.
