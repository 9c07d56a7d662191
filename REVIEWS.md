# Reviews

## 2027-01-07, of 431539d

Two bugs, and neither loses data. Both were seen in the program that `stet build` makes.

### 1. A script of a hole's assays takes minutes

**Input.** A 2,000 m hole with a sample for each meter, and a lab's results for 35 elements, given by `annotate`. Nobody else is in the hole.

    corelog init Q
    corelog fields Q $(seq -f 'E%g' 35)
    awk 'BEGIN { for (i = 0; i < 2000; i++) print "sample", i, i + 1, "S" i; print "save" }' |
      corelog edit Q 0 2000
    awk 'BEGIN { for (i = 0; i < 2000; i++) for (f = 1; f <= 35; f++) print "annotate", i, "E" f, 1.5; print "save" }' |
      time corelog edit Q 0 2000

**Right answer.** `saved`, in seconds. It's an ordinary hole, and `annotate` is the only command that puts a value on a sample. The finished log is 335 KB, and `fields` reads and rewrites all of it in 0.03 s.

**What it did.** It saved after 6 min 40 s, nearly all of it CPU time, and held the whole hole meanwhile. Half the hole took 1 min 50 s. Setting just one field on 1,000 samples that already had 50 values each took 20 s. README.md owned to slow scripts, but its figure for 2,000 entries, about 1 s, is for a log with no values.

### 2. A large rename is sometimes refused for depths that it doesn't need

**Input.** 1,001 intervals of one rock, with clay between them and no samples. Sessions come and go on one clay interval, and edit nothing.

    mkdir R
    awk 'BEGIN { print "kind,from,to,label"; for (i = 0; i < 2002; i++) print "rock," i "," i + 1 "," (i % 2 ? "clay" : "a") }' > R/log.csv
    corelog init R
    timeout 15 sh -c 'while :; do sleep 0.02 | corelog edit R 1 2; sleep 0.02; done' > /dev/null 2>&1 &
    while corelog rename R a b && corelog rename R b a; do :; done   # Ctrl-C if it outlasts the sessions

**Right answer.** `renamed 1001 intervals`, every time. Nobody ever holds any of that rock. NOTES.md says of a rename this large, "Depths between them that somebody holds still don't refuse it."

**What it did.** 23 of 2,842 renames exited with 3, saying for instance `that needs 0.00-599.00, but somebody else holds some of it`. With 1,000 intervals of the rock, none of 1,119 did. With 1,500 and three such neighbors, 163 of 3,795 did. It's minor, since it takes unlucky timing, and trying again works.

### For the owner to decide

These were all seen. They're as README.md or NOTES.md describes, or neither rules them out, but they could hurt somebody.

- **A hangup drops unsaved edits with no list.** That's a closed terminal or a lost SSH link, and nothing is kept on disk.
- **A log that's cut short can pass for a whole one.** Cut at the end of a row, or inside a row's last cell (`rock,10,20,bas`), it's read and saved again with no warning. That's so even for a session that had read the whole log before.
- **Writing an old copy over log.csv undoes saves with no warning,** as a spreadsheet that was left open would. The session that made the save carries on from the old copy.
- **A rename can leave the hole with both names, and not say so.** A session that has relabeled an interval `basalt` saves it after `rename H basalt dolerite`. An imported `basalt ` with a space at its end is skipped too, and looks the same in `show`.
- **A rename that exits with 2 may have been made.** With its output sent to /dev/full, it says only that the disk is full, and the log is renamed.
- **Once depths.lock is replaced, a rename goes ahead under an open session.** That session can't save its edits to the renamed intervals, though it can still list them.
- **A log.csv that's a symbolic link out of its hole is refused,** with exit code 2 and advice to edit package.stet, which a geologist can't follow. No page mentions this. A link to the hole's folder works.

### Also tried, with nothing found

- Names for `rename`: Unicode and zero-width spaces, control characters, quotes, commas, a leading dash, bytes that aren't UTF-8, and names that match a tag or a value.
- Imports: a byte-order mark, CRLF, blank and repeated rows, a second header, stray quotes, short and long rows, an empty file, and fields called `Label`, `From` or `a,b`. Odd ways of writing a depth, and the deepest one, in edits and charts.
- Six people saving values for 40 s beside 15 new fields and 2,500 renames, of which 275 were killed. No value was lost, no rename was partial, and no file was left behind.
- A hole that's reached by a link, inside another, or removed and made again under a session. A missing `sessions/`, another program's shared lock, closed and full standard streams, and the program piped into itself.

Not tried: several accounts, a real power cut, and typing at a terminal.

### What's called proved

These four slips were made together in a scratch copy, and `stet prove` still passed. README.md now says that those jobs are only tested.

- A session writes its previous card to `sessions/`, and not the new one.
- The list of unsaved edits prints only its first line.
- Single-spacing joins words with `_`, which changes both a rename's NEW and the listed lines.
- The command hands OLD and NEW to the rename the wrong way round.

## 2027-01-07, of daaa7e7

This one looked where the review above didn't: terminals, failing system calls, and busy neighbors. It found two more bugs, in the program that `stet build` makes. Neither harms a saved log. The code hasn't changed since that review, so its findings stand.

### 1. A neighbor who saves often turns a script's seconds into minutes

**Input.** One script relabels 8,000 intervals and saves once. Another, at other depths, saves after each line, as somebody might who doesn't want a refusal to drop their work.

    mkdir Q
    awk 'BEGIN { print "kind,from,to,label"; for (i = 0; i <= 8000; i++) print "rock," i "," i + 1 ",a" }' > Q/log.csv
    corelog init Q
    awk 'BEGIN { for (i = 0; i < 200000; i++) print "relabel 8000 r" i "\nsave" }' |
      timeout 580 corelog edit Q 8000 8001 > /dev/null 2>&1 &
    awk 'BEGIN { for (i = 0; i < 8000; i++) print "relabel", i, "b"; print "save" }' |
      time corelog edit Q 0 8000

**Right answer.** `saved`, in about the time that it takes alone. The two share no depths, and working at different depths at once is what the program is for. README.md gives 20 s for this script, and it took 10 s with the same neighbor in a copy of the hole.

**What it did.** It saved after 6 min 39 s, nearly all of it its own CPU time. With 4,000 intervals it took 50 s, against 3 s alone. The log has no values, so this isn't the first bug of the review above. It's only slow while the neighbor keeps saving, and one save a second made no difference.

### 2. A save is refused as "stuck" when nothing is stuck

**Input.** Six scripts each relabel their own 50 intervals, and save after each line. The log is 3 MB, and `fields` rewrites it in 0.25 s.

    mkdir V
    awk 'BEGIN { printf "kind,from,to,label"; for (f = 1; f <= 35; f++) { printf ",E" f; v = v ",1.5" }
      print ""; for (i = 0; i < 20000; i++) print "rock," i "," i + 1 ",a" v }' > V/log.csv
    corelog init V
    for j in 1 2 3 4 5 6; do
      awk -v j=$j 'BEGIN { for (i = 0; i < 50; i++) print "relabel", j * 100 + i, "b\nsave" }' |
        corelog edit V ${j}00 ${j}50 > /dev/null &
    done; wait

**Right answer.** All six finish, since five saves ahead of one take under 2 s. NOTES.md does let a save give up after 10 s, but then the reason should be true.

**What it did.** One script stopped after 8 of its 50 saves, with exit code 3 and `another save has been stuck for 10s, so nothing was saved`. The other five went on saving, and finished. That sends a user looking for a stopped process that isn't there. It's minor, and depends on timing: it came in both runs with six or seven writers on a log of about this size, and in none with four or fewer.

### For the owner to decide

These were all seen, and none is in the list above.

- **Ctrl-C loses the list of unsaved edits under `corelog edit H 0 30 2>&1 | tee transcript`.** It ends `tee` too, so neither the screen nor the transcript says that edits were dropped. Rule 8 only excuses a hangup or a kill. With plain `| tee` the list appears. `Ctrl-\` loses it too, and prints a stack trace.
- **"The unsaved edits were dropped" can list edits that were saved.** With a disk error in a save's last sync, `remove 5`, `move 10 0` and `save` were in the log, but were listed as dropped. Given to a new session, that `remove 5` was accepted, and picked another interval. NOTES.md warns that such a save may have gone through, but the message doesn't.
- **An unsaved removal can be forgotten.** After `remove 15`, take that row out of log.csv by hand, make another edit, and put the row back. `unsaved` no longer lists the removal, and `save` says `saved` and keeps the interval.
- **`init` makes an empty log for a hole whose log.csv has gone missing,** with no warning, even under an open session. That session then saved its one new interval as the whole log.
- **NOTES.md promises a conflict that doesn't always come.** It says that changing by hand the depths of a sample over edited rock is one. With rock 0-10 relabeled, changing a sample from 8-12 to 8-13 is, but changing it to 11-12 merges. The merge looks right, so the sentence may be what's wrong.
- **A value such as `=1+1` is saved as it is,** so a spreadsheet may take it for a formula. No page mentions this. Only the file was looked at, with no spreadsheet.
- **A hole that's copied with hard links (`cp -al`) shares its locks with the original.** A session in one refuses those depths in the other, and can't be named.

### Also tried, with nothing found

- Three real sessions beside a new model that was written from NOTES.md, on intervals a few centimeters long, with values. It agreed on about 700,000 edits and refusals, each claim that they widened, 49,000 saves, 16,000 renames and 16,000 charts. All 23,000 lists from killed sessions made the same edits again (rule 9).
- A real terminal: Ctrl-C, Ctrl-D partway through a line, Ctrl-Z with `fg`, `bg` and `kill`, Ctrl-S, arrow keys, and a paste of 900 lines.
- An error in each open, stat, lock, read, write, sync, rename and close of an edit, a rename and `fields`, one at a time, by strace. The log was always the old one or the new. Also small limits on open files and file size.
- 2,000 signals during real saves. Each edit was either saved or listed, though 177 were saved without saying so. Also signals in a busy script or a wait for a stopped save, and a 600 KB list to a slow reader.
- Six people widening toward each other for 90 s, beside `who`, `chart`, `show` and `init`. Nothing hung or failed, apart from refusals of depths. Two of 65,000 answers from `who` showed overlapping claims, as they were changing hands.
- 5,000 rows of quotes, commas and odd Unicode in 26 fields, and a 20 MB value, which all came through a rename exactly. Spreadsheet exports with semicolons, decimal commas, bare CRs, empty rows or Latin-1, which were refused with a reason. Odd names and paths for a hole.

Not tried: several accounts, and a real power cut. Under `umask 002`, the files and `sessions/` are writable by the group, as that setup needs.
