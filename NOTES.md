# Notes

## Open questions
Should rule 8 excuse a standard error that can't be written? It only excuses a hangup or a kill, but Ctrl-C under `2>&1 | tee` loses the list too. The rule is kept as it was, and README.md gives that case as a limit.

## Rules that must always hold
An entry is an interval or a sample.

1. Saved intervals never overlap, and nor do samples.
2. Saving my stretch never undoes anybody else's work. Adding a field and saving never undo each other.
3. I only change depths that I hold, and nobody else holds them while I do.
4. A boundary moves only when I hold the intervals on both sides of it.
5. I only change an entry, or one of its values, when I hold all of it, and all of each sample that overlaps it.
6. If I need depths that somebody else holds, I'm told so at once, and I keep my claim and my edits, unless that stops my script. Nobody waits forever.
7. A crash leaves the log as it was before a save or after it, and frees the depths that were held.
8. When a session drops my edits as it ends, it tells me, and lists them, unless it was hung up on or killed outright. It never calls an edit dropped, with no warning, when my save put it in the log.
9. Given to a new session that holds the same depths, the list makes exactly the edits that were unsaved, so long as nobody has changed those depths.
10. No edit or save loses or changes a value, unless I describe or annotate that field of that entry, or remove the entry.
11. A rename changes every saved interval of that rock or none, and every depth, sample, value and column stays as it was. Depths that it doesn't need never refuse it.
12. Labels that differ only in their spacing are the same label everywhere.

## Other rules

### Depths and edits
- A depth finer than a centimeter is refused, and never rounded. The deepest is 10^15 m, to fit a file's offsets.
- A stretch includes its top and not its bottom, so a boundary's depth picks the interval below it.
- A claim is one unbroken stretch, and needn't begin or end at a boundary.
- An edit has to name a depth in the claim or at one of its ends, so that a typo there doesn't claim the hole. An addition only has to overlap or touch the claim. The other depth isn't limited, so `move 50 5000` claims down to 5000 m if that's free.
- Beyond the README's table of what an edit needs, moving or removing a boundary beside a gap needs the gap's first centimeter, since its holder may have an unsaved interval there. By rule 5, a `move` needs every sample in both intervals, however far from the boundary.
- `join` never bridges a gap, and needs a name if the two rocks differ. If their values differ, its refusal gives the first such field in column order, even if the rocks differ too.
- A sample may lie across boundaries and gaps. It's picked by its depth, and two may have the same tag.
- A hole has no total depth. The chart ends at the deepest depth that's logged or claimed, and gives everything at least one row, so it may be taller than `--rows`.

### Labels, fields and values
- Single-spacing only touches ordinary spaces, so a no-break space is part of a word. In log.csv or in a name for `rename`, a tab is refused as a control character. A person's name keeps its spacing.
- A field's name is one word, with no kind of space and no control characters. Case matters, and no two columns share a name. `fields` adds nothing if any name is bad, and only rewrites log.csv if a name is new.
- A value is any text without control characters. As in a label, those include line separators and marks that change the direction of text. A typed value is single-spaced. A cell that's empty or only white space is no value, and is saved empty.
- `add` and `sample` begin with no values. `describe` and `annotate` refuse a field that the log lacks, even to clear it, and list those that it has.
- A save keeps every column, even an empty one, in the order that the file has then. A session's `show` has the values and the order that it last read.

### Scripts and unsaved edits
- A `#` only begins a comment at the start of a line.
- A script that stops says at which line, counting from 1, with blank lines and comments. That's never said at a terminal or with `--keep-going`.
- A closed output stops a script like any refusal, and ends a session at a terminal. With `--keep-going`, a script carries on past it, and can still save.
- `narrow` and `quit` are refused while there are unsaved edits. At a terminal, it takes a second Ctrl-D to drop them, but a signal drops them without asking.
- The list of unsaved edits has the edit lines that were accepted since nothing was last unsaved, oldest first, with their words as typed and single-spaced. It leaves out a move that goes nowhere at an end of the claim, such as `move 30 30`, which could need a neighbor's depths when it's typed again, against rule 9. For that rule, removing or renaming a column changes everybody's depths, so a listed line that names it is then refused, even if a later line cleared its value.
- The list has no file of its own. `unsaved` prints it, or `nothing is unsaved`, whatever has become of the hole's files, and changes nothing.
- Ctrl-C or SIGTERM abandons a save that hasn't yet replaced log.csv, and lets one that has finish. Output that's partly written gets 2 s more, and the program is ended after 5 s at most.

### Writing the log
- A save, `rename`, and `fields` with names each wait at most 10 s for a turn at the log, and are then refused with exit code 3. Several `init`s at once on a new hole all succeed, unless one is stopped for that long as it writes the log, when the others exit with 2.
- If a save is refused or the disk fails, the session keeps its edits, and it's safe to save again. A save that fails as it writes says that the edits may have been saved, unless it then sees none of them in the log. `revert` doesn't take them out of the log, and the next edit takes them off the list if it finds them saved.
- `rename` is refused at once while anybody holds depths that it needs, even with no edits there. It holds them only while it runs, with no name in `who` or the chart, and starts again if a save changes which it needs. If it needs over 1,000 entries, it also holds the free depths between them, since so many separate locks are slow, and others can be refused those meanwhile.
- `rename` leaves unsaved intervals alone, so a session can save the old name afterward. A rename that reported a disk error, or couldn't print its count, may be in the log all the same.

### Changes by hand
- A change to log.csv is merged, unless it conflicts with an unsaved edit. That session then can't edit or save until the change is undone, or the session reverts. These are the conflicts:
  - any change to an entry that the edit replaces or removes, even to a value
  - a new entry in the way of one that the edit adds
  - removing or renaming a column in which an unsaved entry has a value
  - an entry that's new, or has a new label or new depths, and is now a sample over rock that the edit changes, or an interval against a boundary that it moves or removes. A new value on such an entry merges. With rock 0-10 relabeled, changing a sample from 8-12 to 8-13 is a conflict, but changing it to 11-12 merges.
- A session notices a change to log.csv at its next edit. If the change leaves the file's size and all of its times alone, as a write through a memory mapping can, a script may first run on for 10 ms. A save always sees it.
- A log is damaged if a row lacks a cell for any column, or if it has a bad name or value. The message names the column of a bad one.
- If the log is damaged or missing, or the folder was replaced, `revert` reports that, but drops the edits all the same.
- A named pipe in place of log.csv, or of a file in `sessions/`, is refused at once, with exit code 2. An open session refuses whatever needs that file, even `revert`, and keeps its edits.
- If depths.lock is removed or replaced, open sessions can't edit, widen or narrow, and a `rename` that hasn't had its turn exits with 2. `init` makes a new one, and those sessions can then save while nobody holds any of their depths in it. What later sessions save counts for them as a change by hand.
- If a hole's name comes to lead to another folder, or to none, its open sessions keep their edits, but can't edit or save until the folder is put back. A command doesn't notice a folder or a lock file that's replaced partway through it.

### Names on claims
- A claim doesn't begin, widen or narrow unless its name can be written in `sessions/`, so a full disk refuses those. `quit` still gives it up. If `sessions/` is emptied, open sessions keep their depths, but have no name until their claims change.
- A lock that another program takes on depths.lock keeps sessions out, but has no name, so it isn't in `who` or the chart. One that runs to the end of the file keeps them out of every depth.
- A hole has room for 65,536 sessions at once.
