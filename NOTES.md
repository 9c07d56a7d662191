# Notes

## Open questions
- **What is "changing a sampled stretch"?** It could mean changing the rock inside a sample, or changing the sample's own depths. Both are taken to need the whole sample.
- **Does removing an interval move its boundaries?** It's taken to, since a split and a removal would otherwise shift a contact behind a neighbor's back. So a removal needs what lies on both sides.
- **Does rule 6 cover a script?** It's taken to only with `--keep-going`. Any other script ends at its first refusal, which drops its unsaved edits and its claim without saying so. That includes a person who types through a pipe, as with `ssh` and no `-t`. The alternative is to keep going by default, which would save lines that were written for a different log.
- **Should an edit's other depth be limited too?** It isn't, so `move 50 5000` for `move 50 50.00` claims down to 5000 m if that's free. It could ask for a `widen` first.
- **Does a `move` change all of both intervals?** It's taken to, so it needs every sample in them, however far from the boundary. It could need only those that the boundary crosses.
- **Should a session that can't save have another way out?** After a conflict it can only revert all of its edits, and after its folder is restored from a backup it can't save at all. Ctrl-C, a hangup or a closed output drops them too. It could write them to a file of its own.
- **Must sample tags be unique?** The spec doesn't say, so they aren't checked. A sample is picked by its depth.
- **Does everyone work on one machine?** That's assumed. A shared disk has to honor Linux's byte-range locks and `flock`, and none has been tried.

## Rules that must always hold
1. Saved intervals never overlap.
2. Saving my stretch never undoes anybody else's work.
3. I only change depths that I hold, and nobody else holds them while I do.
4. A boundary moves only when I hold the intervals on both sides of it.
5. A sampled stretch changes only when I hold the whole sample.
6. If I need depths that somebody else holds, I'm told so at once, and I keep my claim and my edits. Nobody waits forever.
7. A crash leaves the log as it was before a save or after it, and frees the depths that were held.

## Other rules
- A stretch includes its top and not its bottom. A boundary's depth picks the interval below it.
- A `#` only begins a comment at the start of a line. Later on it's part of the label.
- A depth finer than a centimeter is refused, and never rounded. The deepest is 10^15 m, to fit a file's offsets.
- A session's claim is one unbroken stretch, and needn't begin or end at a boundary.
- An edit has to name a depth in the claim or at one of its ends, so that a typo there doesn't claim the hole. An addition only has to overlap or touch the claim.
- Moving or removing a boundary beside a gap needs the gap's first centimeter, since its holder may have an unsaved interval there.
- `join` of two different rocks needs the name of the rock that they become, and never bridges a gap.
- Samples can't overlap each other, but may lie across boundaries and gaps.
- `narrow` and `quit` are refused while there are unsaved edits. The end of input drops them, though a terminal asks for a second Ctrl-D. Ctrl-C, a hangup or a kill drops them at once.
- A claim doesn't begin, widen or narrow unless its name can be written in `sessions/`, so a full disk refuses those. `quit` still gives it up.
- A save waits at most 10 s for another save. If it's refused or the disk fails, the session keeps its edits, and it's safe to save again. A save that reported a disk error may be in the log all the same, and `revert` doesn't take it out.
- If log.csv is changed by hand under an unsaved edit, that session can't edit or save until it's changed back, or the session reverts. That covers the entries that the edit replaces or removes, a new entry in the way of one that it adds, a new sample over rock that it changes, and a new interval against a boundary that it moves. Other changes are merged.
- A log.csv with any other columns is refused, since a save would drop them.
- If depths.lock is removed or replaced, open sessions can't edit, widen or narrow. `init` makes a new one, and they can then save while nobody holds any of their depths in it. What later sessions save then counts as a change by hand.
- If a hole's name comes to lead to another folder, or to none, its open sessions keep their edits, but can't edit or save until the folder is put back.
- A hole has no total depth. The chart ends at the deepest depth that's logged or claimed, and gives everything at least one row, so it may be taller than `--rows`.
- A lock that another program takes on depths.lock keeps sessions out, but has no name, so it isn't in `who` or the chart. One that runs to the end of the file keeps them out of every depth.
- If `sessions/` is emptied, open sessions keep their depths, but have no name until their claims change.
- A hole has room for 65,536 sessions at once.
