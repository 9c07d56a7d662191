// Which depths a session has to hold before it may make a change.
import ./depths { Depth, Stretch, deepest }
import ./logs { Change, CoreLog, Entry, Kind, Label }

// Whether holding these depths is enough to turn `log` into `edited`, by rules 3, 4 and 5 of
// NOTES.md.
pub spec fn permits(held: Stretch, log: CoreLog, edited: CoreLog) -> Bool {
  (every entry: Entry {
    if log.entries.has(entry) != edited.entries.has(entry) { held.covers(entry.stretch) }
  })
    and (every entry in log.entries {
      if is_disturbed(entry, log, edited) { held.covers(entry.stretch) }
    })
    and (every depth: Depth {
      if log.loses_top(edited, depth) or log.loses_bottom(edited, depth) { surrounds(held, depth) }
    })
}

// Whether holding these stretches is enough to turn `log` into `edited`, by the same rules, with no
// boundary moved.
pub spec fn permits_in_place(held: [Stretch], log: CoreLog, edited: CoreLog) -> Bool {
  edited.entries.size == log.entries.size and every at, entry in log.entries {
    if edited.entries[at] != entry {
      edited.entries[at].stretch == entry.stretch
        and held.has(entry.stretch)
        and every sample in log.entries {
          if sample.kind is :sample and sample.stretch.overlaps(entry.stretch) {
            held.has(sample.stretch)
          }
        }
    }
  }
}

// Whether the centimeters on both sides of a depth are held, where there are any.
pub spec fn surrounds(held: Stretch, depth: Depth) -> Bool {
  (held.top < depth or held.top == 0)
    and (depth < held.bottom or held.bottom == deepest)
    and held.top <= depth <= held.bottom
}

// So no series of edits gets around the rules, as a split and then a removal might.
pub proof fn edits_add_up(held: Stretch, first: CoreLog, second: CoreLog, third: CoreLog) {
  claim if permits(held, first, second) and permits(held, second, third) {
    permits(held, first, third)
  }
}

// Returns `held`, widened to take in all that the change needs.
pub fn needed(log: CoreLog, change: Change, held: Stretch) -> Stretch {
  claim result.covers(held)
  claim every entry in change.removed { result.covers(entry.stretch) }
  claim every entry in change.added { result.covers(entry.stretch) }
  claim every entry in log.entries {
    if is_affected(entry, change) { result.covers(entry.stretch) }
  }

  // A boundary that goes needs both of its sides, even if one is a gap.
  claim every depth: Depth {
    if loses_top_at(change, depth) or loses_bottom_at(change, depth) { surrounds(result, depth) }
  }

  var wanted = held
  for entry in change.removed { wanted = wanted.widened(with_far_sides(entry, change)) }
  for entry in change.added { wanted = wanted.widened(entry.stretch) }

  // Each entry that's affected overlaps that, so it's either inside or lies across an end.
  prove every entry in log.entries {
    if is_affected(entry, change) { entry.stretch.overlaps(wanted) }
  }

  with_affected_ends(wanted, :rock, log, change)
    .widened(with_affected_ends(wanted, :sample, log, change))
}

fn with_affected_ends(stretch: Stretch, kind: Kind, log: CoreLog, change: Change) -> Stretch {
  claim result.covers(stretch)
  claim every entry in log.entries {
    if entry.kind == kind and entry.stretch.overlaps(stretch) and is_affected(entry, change) {
      result.covers(entry.stretch)
    }
  }

  var top = stretch.top, bottom = stretch.bottom
  if log.entry_at(kind, top) is some(upper) and is_affected(upper, change) {
    top = upper.stretch.top
  }

  if log.entry_at(kind, bottom) is some(lower) and is_affected(lower, change) {
    bottom = lower.stretch.bottom
  }

  Stretch { top, bottom }
}

pub proof fn needed_is_enough(log: CoreLog, change: Change, edited: CoreLog, held: Stretch) {
  require needed(log, change, held) == held,
    every entry: Entry {
      edited.entries.has(entry)
        == (change.added.has(entry) or (log.entries.has(entry) and not change.removed.has(entry)))
    }

  claim permits(held, log, edited)
}

// The depths that renaming a rock needs, from the top down: each interval of it, and each sample
// over one. No boundary moves, so it needs no neighbors.
pub fn needed_to_rename(log: CoreLog, rock: Label) -> List<Stretch> {
  claim every entry in log.entries {
    if entry.kind is :rock and entry.label == rock {
      result.has(entry.stretch) and every sample in log.entries {
        if sample.kind is :sample and sample.stretch.overlaps(entry.stretch) {
          result.has(sample.stretch)
        }
      }
    }
  }

  claim result.is_empty() == not log.entries.any(entry => entry.is_rock(rock))

  log.entries
    .filter_map(entry => if is_in_rename(entry, log, rock) { entry.stretch } else { none })
    .sorted_by(stretch => stretch.top)
}

fn is_in_rename(entry: Entry, log: CoreLog, rock: Label) -> Bool {
  match entry.kind {
    :rock => entry.label == rock
    :sample => log.has_rock_in(entry.stretch, rock)
  }
}

// Whether going from `log` to `edited` changes something inside this sample, or takes away a
// boundary that this interval would share.
pub spec fn is_disturbed(entry: Entry, log: CoreLog, edited: CoreLog) -> Bool {
  match entry.kind {
    :sample => any other: Entry {
      log.entries.has(other) != edited.entries.has(other) and other.stretch.overlaps(entry.stretch)
    }
    :rock =>
      log.loses_bottom(edited, entry.stretch.top) or log.loses_top(edited, entry.stretch.bottom)
  }
}

// An entry that's new in `current`, and would have had to be held to make the change to `log`.
// Other values don't make it new, since its depths were held for the change all the same.
pub fn newcomer(log: CoreLog, edited: CoreLog, change: Change, current: CoreLog) -> Entry? {
  proved require change.is_difference(log, edited)

  claim (result is none) == every entry in current.entries {
    log.has_like(entry) or not is_disturbed(entry, log, edited)
  }

  prove every entry: Entry {
    is_affected(entry, change) == is_disturbed(entry, log, edited)
  } by {
    cases entry.kind
  }

  if current == log { return none }  // This is the usual case, and much quicker than the search.
  current.entries.first_where(entry => not log.has_like(entry) and is_affected(entry, change))
}

// A sample is affected by any change to the rock inside it, and an interval by the loss of a
// boundary that it shares.
fn is_affected(entry: Entry, change: Change) -> Bool {
  match entry.kind {
    :sample => change.removed.any(other => other.stretch.overlaps(entry.stretch))
      or change.added.any(other => other.stretch.overlaps(entry.stretch))
    :rock =>
      loses_bottom_at(change, entry.stretch.top) or loses_top_at(change, entry.stretch.bottom)
  }
}

// A boundary that goes needs the centimeter beyond it, even where the log has a gap. Whoever holds
// that may have an interval there that isn't saved yet.
fn with_far_sides(entry: Entry, change: Change) -> Stretch {
  if entry.kind is :sample { return entry.stretch }
  Stretch { top, bottom } = entry.stretch
  Stretch {
    top: if top > 0 and loses_top_at(change, top) { top - 0.01 } else { top },
    bottom: if bottom < deepest and loses_bottom_at(change, bottom) {
      bottom + 0.01
    } else {
      bottom
    },
  }
}

fn loses_top_at(change: Change, depth: Depth) -> Bool {
  change.removed.any(entry => entry.kind is :rock and entry.stretch.top == depth)
    and not change.added.any(entry => entry.kind is :rock and entry.stretch.top == depth)
}

fn loses_bottom_at(change: Change, depth: Depth) -> Bool {
  change.removed.any(entry => entry.kind is :rock and entry.stretch.bottom == depth)
    and not change.added.any(entry => entry.kind is :rock and entry.stretch.bottom == depth)
}
