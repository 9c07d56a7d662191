# Notes

## Open questions
None.

## Rules that must always hold
1. Saved intervals never overlap.
2. Saving my stretch never undoes anybody else's work.
3. I only change depths that I hold, and nobody else holds them while I do.
4. A boundary moves only when I hold the intervals on both sides of it.
5. A sampled stretch changes only when I hold the whole sample.
6. If I need depths that somebody else holds, I'm told so at once, and I keep my claim and my edits, unless that stops my script. Nobody waits forever.
7. A crash leaves the log as it was before a save or after it, and frees the depths that were held.
8. When a session drops my edits as it ends, it tells me, and lists them, unless it was hung up on or killed outright.
9. Given to a new session that holds the same depths, the list makes exactly the edits that were unsaved, so long as nobody has changed those depths.
10. No edit or save loses or changes a value, unless I describe or annotate that field of that entry, or remove the entry.
11. Adding a field and saving never undo each other, whichever comes first.
12. I only change a value when I hold all of its interval or sample, and every sample that overlaps it.
13. A rename changes every saved interval of that rock, or none of them.
14. A rename changes nothing else: every depth, sample, value and column stays as it was.
15. Labels that differ only in their spacing are the same label everywhere.
16. I'm never told that an edit was dropped, with no warning, when my save put it in the log.
17. Depths that a rename doesn't need never refuse it.

## Other rules
- Everyone works on one machine.
- A stretch includes its top and not its bottom. A boundary's depth picks the interval below it.
- A `#` only begins a comment at the start of a line. Later on it's part of the label.
- A depth finer than a centimeter is refused, and never rounded. The deepest is 10^15 m, to fit a file's offsets.
- A session's claim is one unbroken stretch, and needn't begin or end at a boundary.
- An edit has to name a depth in the claim or at one of its ends, so that a typo there doesn't claim the hole. An addition only has to overlap or touch the claim.
- An edit's other depth isn't limited, so `move 50 5000` claims down to 5000 m if that's free.
- Changing a sample's depths, or the rock inside it, needs the whole sample.
- A removal needs what lies on both sides.
- A `move` needs every sample in both intervals, however far from the boundary.
- Moving or removing a boundary beside a gap needs the gap's first centimeter, since its holder may have an unsaved interval there.
- `join` of two different rocks needs the name of the rock that they become, and never bridges a gap.
- `join` keeps each value that the two share, or that only one has. Different values refuse it, and the message gives the first such field in column order, even if the rocks differ too.
- `add` and `sample` begin with no values, `split` gives both halves the interval's, and `move`, `relabel` and `resample` keep them.
- `describe` and `annotate` refuse a field that the log lacks, even to clear it, and list those that it has. A typed value is single-spaced like a label.
- Samples can't overlap each other, but may lie across boundaries and gaps.
- Sample tags aren't checked, so two may be the same. A sample is picked by its depth.
- `narrow` and `quit` are refused while there are unsaved edits. The end of input drops them, though a terminal asks for a second Ctrl-D. Ctrl-C, SIGTERM, a hangup or a kill drops them without asking.
- The list of unsaved edits has the edit lines that were accepted since the session last had nothing unsaved, oldest first. Each has its words as they were typed, with single spaces between. It's never written to a file of its own.
- The list leaves out a move that goes nowhere at an end of the claim, such as `move 30 30`. It changes nothing, and could need a neighbor's depths when it's typed again, against rule 9.
- `unsaved` prints that list, or `nothing is unsaved`. It changes nothing, and works whatever has become of the hole's files.
- A script that stops says at which line, counting from 1, with blank lines and comments. That's never said at a terminal or with `--keep-going`.
- A closed output stops a script like any refusal, and ends a session at a terminal. With `--keep-going`, a script carries on past it, and can still save.
- Ctrl-C or SIGTERM abandons a save that hasn't yet replaced log.csv, and lets one that has finish. Output that's partly written gets 2 s more, and the program is ended after 5 s at most.
- A claim doesn't begin, widen or narrow unless its name can be written in `sessions/`, so a full disk refuses those. `quit` still gives it up.
- A save waits at most 10 s for another save. If it's refused or the disk fails, the session keeps its edits, and it's safe to save again.
- A save that fails as it writes then looks at the log. It says that the edits may have been saved unless it sees none of them there. `revert` doesn't take them out, and the next edit takes them off the list if it finds them saved.
- If log.csv is changed by hand under an unsaved edit, that session can't edit or save until it's changed back, or the session reverts. That covers the entries that the edit replaces or removes, a new entry in the way of one that it adds, a new sample over rock that it changes, and a new interval against a boundary that it moves. A value is part of its entry. Removing or renaming a column in which an unsaved entry has a value counts too. Other changes are merged.
- A session notices a change to log.csv at its next edit. If the change leaves the file's size and all of its times alone, as a write through a memory mapping can, a script may first run on for 10 ms. A save always sees it.
- A value changed by hand on a sample over edited rock, or on the interval beyond a boundary that the edit removes, is another entry's value, and merges. Changing that entry's label or depths is a conflict only if it then still lies over that rock, or against that boundary. With rock 0-10 relabeled, changing a sample from 8-12 to 8-13 is a conflict, but changing it to 11-12 merges.
- For rule 9, removing or renaming a column is a change to everybody's depths. So a listed line that names the column is refused when it's typed again, even if a later line cleared its value.
- A field's name is one word, with no kind of space and no control characters. Case matters, and no two columns share a name.
- A value is any text without control characters, and is kept exactly. A cell that's empty or only white space is no value, and is saved empty. As in a label, line separators and marks that change the direction of text count as control characters.
- A log with a bad name or value is damaged, and the message names the column. So that no value lands in the wrong column, every row needs a cell for each.
- A save keeps every column, even an empty one, in the order that the file has then.
- `fields` adds nothing if any name is bad, and only rewrites log.csv if a name is new. Given names, it waits at most 10 s for a save, and then exits with 3.
- Single-spacing only touches ordinary spaces. A no-break space is part of a word, as it is in a typed label. In log.csv or in a name for `rename`, a tab is a control character, and isn't turned into a space. A person's name keeps its spacing.
- `rename` is refused at once, with exit code 3, while anybody holds depths that it needs, even with no edits there.
- `rename` leaves unsaved intervals alone, so a session can save the old name afterward.
- `rename` holds its depths only while it runs, and has no name in `who` or the chart. It needs depths.lock, so it exits with 2 if that's missing, or is replaced before its turn comes.
- If `rename` needs more than 1,000 intervals and samples, it also holds the free depths between them, since so many separate locks are slow. So while it runs, a session or another rename can be refused those depths.
- `rename` waits at most 10 s for a save, and then exits with 3. If that save changed which depths it needs, it starts again.
- A rename that reported a disk error, or couldn't print its count, may be in the log all the same.
- A session's `show` has the values and the column order that it last read.
- Several `init`s at once on a new hole all succeed, unless one is stopped for 10 s as it writes the log. By rule 6, the others then give up, with exit code 2.
- A log.csv that's a named pipe is refused at once, with exit code 2. An open session refuses whatever needs the log, even `revert`, and keeps its edits. A card that's a named pipe is refused too.
- If the log is damaged or missing, or the folder was replaced, `revert` reports that, but drops the edits all the same.
- If depths.lock is removed or replaced, open sessions can't edit, widen or narrow. `init` makes a new one, and they can then save while nobody holds any of their depths in it. What later sessions save then counts as a change by hand.
- If a hole's name comes to lead to another folder, or to none, its open sessions keep their edits, but can't edit or save until the folder is put back.
- A hole has no total depth. The chart ends at the deepest depth that's logged or claimed, and gives everything at least one row, so it may be taller than `--rows`.
- A lock that another program takes on depths.lock keeps sessions out, but has no name, so it isn't in `who` or the chart. One that runs to the end of the file keeps them out of every depth.
- If `sessions/` is emptied, open sessions keep their depths, but have no name until their claims change.
- A hole has room for 65,536 sessions at once.
