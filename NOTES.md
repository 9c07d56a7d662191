# Notes

## Open questions
- **What is "changing a sampled stretch"?** It could mean changing the rock inside a sample, or changing the sample's own depths. Both are taken to need the whole sample.
- **Does removing an interval move its boundaries?** It's taken to, since a split and a removal would otherwise shift a contact behind a neighbor's back. So a removal needs what lies on both sides.
- **Must sample tags be unique?** The spec doesn't say, so they aren't checked. A sample is picked by its depth.
- **Does everyone work on one machine?** That's assumed. A shared disk has to honor Linux's byte-range locks and `flock`, and none has been tried.

## Rules that must always hold
1. Saved intervals never overlap.
2. Saving my stretch never undoes anybody else's work.
3. I only change depths that I hold, and nobody else holds them while I do.
4. A boundary moves only when I hold the intervals on both sides of it.
5. A sampled stretch changes only when I hold the whole sample.
6. If I need depths that somebody else holds, I'm told so at once, and I keep my claim and my edits. Nobody waits forever.
7. A crash leaves the log as it was before a save or after it, and frees the depths that were held.
