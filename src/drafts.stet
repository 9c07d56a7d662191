// A session's unsaved work, and how it merges with what others have saved.
import ./depths { Depth, Stretch }
import ./edits { Edit }
import ./fields { Field }
import ./logs { Change, CoreLog, Entry, Kind }
import ./territory

// `base` is the log as it was last read, and `log` is that with the unsaved edits.
pub type Draft {
  pub readonly base: CoreLog,
  pub readonly log: CoreLog,
  edited: Set<Entry> = Set(),  // what's in just one of them, so that no edit has to compare the two
}
  claim every entry: Entry {
    @edited.has(entry) == (@log.entries.has(entry) != @base.entries.has(entry))
  }

  // Fields are added straight to the file, so they're never among the unsaved edits.
  claim @log.fields == @base.fields

pub fn Draft.of(take saved: CoreLog) -> Draft { Draft { base: copy saved, log: saved } }

pub fn Draft.has_edits(self) -> Bool {
  claim result == any entry: Entry { @has_edited(entry) }

  not @edited.is_empty()
}

// Whether any of the unsaved edits shows in `saved`.
pub fn Draft.shows_in(self, saved: CoreLog) -> Bool {
  claim result == any entry: Entry {
    @has_edited(entry) and saved.entries.has(entry) == @log.entries.has(entry)
  }

  @edited.any(entry => saved.has(entry) == @log.has(entry))
}

pub spec fn Draft.has_edited(self, entry: Entry) -> Bool {
  @log.entries.has(entry) != @base.entries.has(entry)
}

pub spec fn Draft.has_same_edits(self, other: Draft) -> Bool {
  every entry: Entry {
    @has_edited(entry) == other.has_edited(entry)
      and (not @has_edited(entry) or @log.entries.has(entry) == other.log.entries.has(entry))
  }
}

// Whether `saved` has all of the edits, and nothing else at the depths that they change.
pub spec fn Draft.is_saved_in(self, saved: CoreLog) -> Bool {
  every entry: Entry {
    if @has_edited(entry) {
      saved.entries.has(entry) == @log.entries.has(entry) and every other in saved.entries {
        @log.entries.has(other) or not other.clashes_with(entry)
      }
    }
  }
}

pub proof fn same_edits_are_saved_alike(earlier: Draft, later: Draft) {
  claim every saved: CoreLog {
    if later.has_same_edits(earlier) and later.is_saved_in(saved) { earlier.is_saved_in(saved) }
  }
}

// Whether these depths have all that the unsaved edits change, and all that they need besides.
pub spec fn Draft.stays_within(self, held: Stretch) -> Bool {
  opaque

  territory.permits(held, @base, @log)
}

spec fn has_contact(log: CoreLog, depth: Depth) -> Bool {
  (any entry in log.entries { entry.kind is :rock and entry.stretch.bottom == depth })
    and (any entry in log.entries { entry.kind is :rock and entry.stretch.top == depth })
}

// Returns `held`, widened to take in all that the edit needs. It fails if the edit makes no sense.
pub fn Draft.needed_for(self, action: Edit, held: Stretch) -> Stretch {
  claim if succeeds { result.covers(held) }
  claim if succeeds and result == held { @is_ready_for(action, held) }

  change = action.change_to(@log)
  @log.require_room(change)
  territory.needed(@log, change, held)
}

pub spec fn Draft.is_ready_for(self, action: Edit, held: Stretch) -> Bool {
  opaque

  action.change_to(@log) returns change
    and change.fits(@log)
    and territory.needed(@log, change, held) == held
}

pub fn Draft.apply(edit self, action: Edit, held: Stretch) {
  proved require @is_ready_for(action, held)

  claim succeeds
  claim @base == old @base
  claim action.turns(old @log, @log)
  claim action.turns_values(old @log, @log) and action.loses_no_value(old @log, @log)

  claim territory.permits(held, old @log, @log)
  claim if (old self).stays_within(held) { @stays_within(held) } by {
    territory.edits_add_up(held, @base, old @log, @log)
  }

  // Nothing outside the claim changes.
  claim every entry: Entry {
    if @log.entries.has(entry) != (old @log).entries.has(entry) { held.covers(entry.stretch) }
  }

  // Where two intervals met, two still do, unless both were held.
  claim every upper in (old @log).entries {
    every lower in (old @log).entries {
      if upper.kind is :rock and lower.kind is :rock and upper.stretch.bottom == lower.stretch.top {
        has_contact(@log, lower.stretch.top)
          or (held.covers(upper.stretch) and held.covers(lower.stretch))
      }
    }
  }

  // Nothing in a sampled stretch changes unless all of the sample is held.
  claim every sample in (old @log).entries {
    every entry: Entry {
      if sample.kind is :sample and entry.stretch.overlaps(sample.stretch) {
        @log.entries.has(entry) == (old @log).entries.has(entry) or held.covers(sample.stretch)
      }
    }
  }

  // A value only changes if all of its entry is held, and every sample that overlaps that.
  claim every entry in (old @log).entries {
    every depth: Depth {
      every field: Field {
        if entry.stretch.has(depth)
            and @log.value_at(entry.kind, depth, field) != entry.values.get(field) {
          held.covers(entry.stretch) and every sample in (old @log).entries {
            sample.kind is :rock
              or not sample.stretch.overlaps(entry.stretch)
              or held.covers(sample.stretch)
          }
        }
      }
    }
  }

  // An interval in depths that somebody else holds keeps its neighbors where they are, even if it's
  // unsaved, and so isn't in this log.
  claim every theirs: Stretch {
    if not theirs.overlaps(held) {
      not (old @log).loses_bottom(@log, theirs.top)
        and not (old @log).loses_top(@log, theirs.bottom)
    }
  }

  change = action.change_to(@log)
  @change_and_track(change)

  // `needed` speaks of the change's lists, and the rules of the two logs.
  proof territory.needed_is_enough(old @log, change, @log, held)
}

// Changes the log, and keeps `edited` in step with it.
fn Draft.change_and_track(edit self, change: Change) {
  proved require change.fits(@log)

  claim succeeds and change.turns(old @log, @log) and @base == old @base

  @log.change_entries(change)
  changed = change.removed + change.added
  for at, entry in changed {
    invariant every each: Entry {
      @edited.has(each)
        == if changed[..at].has(each) {
          @log.entries.has(each) != @base.entries.has(each)
        } else {
          (old @edited).has(each)
        }
    }

    if @log.has(entry) == @base.has(entry) {
      @edited.swap_remove(entry)
    } else {
      @edited.add(entry)
    }
  }
}

// The locks rule this out, unless the log was changed by something that ignores them.
// If there's a `column`, it's one that `entry` has a value in, and that the saved log has lost.
pub data Conflict { entry: Entry, column: Field? = none }

pub Conflict is Shown {
  fn text(self) -> Text {
    changed = if @column is some(field) { "the {field} column of {@entry}" } else { "{@entry}" }
    "{changed} was changed in the saved log while it was being edited here"
  }
}

spec fn is_apart(draft: Draft, current: CoreLog) -> Bool {
  every mine: Entry {
    every theirs: Entry {
      if draft.has_edited(mine) and current.entries.has(theirs) != draft.base.entries.has(theirs) {
        not mine.stretch.overlaps(theirs.stretch)
      }
    }
  }
}

spec fn disturbs_nothing_new(draft: Draft, current: CoreLog) -> Bool {
  every entry in current.entries {
    draft.base.has_like(entry) or not territory.is_disturbed(entry, draft.base, draft.log)
  }
}

spec fn has_columns_for(draft: Draft, current: CoreLog) -> Bool {
  every entry in draft.log.entries {
    not draft.has_edited(entry) or entry.fits_columns(current.fields)
  }
}

spec fn differs_in_other_values(draft: Draft, current: CoreLog) -> Bool {
  (every entry in current.entries { draft.base.has_like(entry) })
    and (every entry in draft.base.entries {
      not draft.has_edited(entry) or current.entries.has(entry)
    })
}

spec fn is_untouched(held: Stretch, log: CoreLog, current: CoreLog) -> Bool {
  every entry: Entry {
    if log.entries.has(entry) != current.entries.has(entry) { not entry.stretch.overlaps(held) }
  }
}

// Returns `current` with this draft's edits in it.
pub fn Draft.merged_into(self, current: CoreLog) -> CoreLog {
  claim if succeeds {
    every entry: Entry {
      result.entries.has(entry)
        == if @has_edited(entry) { @log.entries.has(entry) } else { current.entries.has(entry) }
    }
  }

  claim if succeeds { @is_saved_in(result) }
  claim if succeeds { result.fields == current.fields }

  // Wherever the geologist changed what's logged, the result has what they saw, even if it's a gap.
  claim if succeeds {
    every kind: Kind {
      every depth: Depth {
        if @log.label_at(kind, depth) != @base.label_at(kind, depth) {
          result.label_at(kind, depth) == @log.label_at(kind, depth)
        }
      }
    }
  }

  // What others added is still there, and what they removed doesn't come back.
  claim if succeeds {
    every entry: Entry {
      if current.entries.has(entry) != @base.entries.has(entry) {
        result.entries.has(entry) == current.entries.has(entry)
      }
    }
  }

  // The edits are all new to `current`, or else it has all of them.
  claim if succeeds {
    @is_saved_in(current) or every entry: Entry {
      if @has_edited(entry) { current.entries.has(entry) == @base.entries.has(entry) }
    }
  }

  // A claim that was enough for the edits is enough for the merge, whatever `current` has.
  claim if succeeds {
    every held: Stretch {
      if @stays_within(held) { territory.permits(held, current, result) }
    }
  }

  // Work at different depths always merges, unless it's up against a boundary that has moved, or an
  // unsaved value has lost its column.
  claim if has_columns_for(self, current)
      and is_apart(self, current)
      and disturbs_nothing_new(self, current) {
    succeeds
  }

  claim every held: Stretch {
    if has_columns_for(self, current)
        and @stays_within(held)
        and is_untouched(held, @base, current) {
      succeeds
    }
  }

  // So does any change to the columns, or to the values of entries that weren't edited.
  claim if has_columns_for(self, current) and differs_in_other_values(self, current) { succeeds }

  removed = @base.entries.filter(entry => not @log.has(entry))
  added = @log.entries.filter(entry => not @base.has(entry))

  // A save that reported a disk error may have gone through all the same.
  is_saved = added.all(entry => current.has(entry))
    and removed.all(
      gone => current.entries.all(entry => not entry.clashes_with(gone) or @log.has(entry))
    )
  if is_saved { return current }

  if removed.first_where(entry => not current.has(entry)) is some(entry) { fail Conflict { entry } }

  // A sample or a neighbor that came after the edit was made may reach beyond the claim.
  change = Change { removed, added }
  if territory.newcomer(@base, @log, change, current) is some(entry) { fail Conflict { entry } }

  // An addition is clear of the draft's other entries, and so of whatever it would meet in
  // `current`.
  prove every mine in change.added {
    every other in @log.entries { other == mine or not other.clashes_with(mine) }
  }

  prove if is_apart(self, current) or differs_in_other_values(self, current) {
    every mine in change.added {
      every other in current.entries { change.removed.has(other) or not other.clashes_with(mine) }
    }
  }

  merged = current.after(change) catch e {
    fail match e {
      logs.Overlap(overlap) => Conflict { entry: overlap.other }
      logs.NoColumn(lost) => Conflict { entry: lost.entry, column: lost.field }
    }
  }

  proof merge_needs_no_more(self, current, merged)
  merged
}

// The same edits need no more in another log, as long as they disturb nothing that's new in it.
proof fn merge_needs_no_more(draft: Draft, current: CoreLog, merged: CoreLog) {
  require disturbs_nothing_new(draft, current),
    every entry: Entry {
      if draft.has_edited(entry) {
        current.entries.has(entry) == draft.base.entries.has(entry)
          and merged.entries.has(entry) == draft.log.entries.has(entry)
      } else {
        merged.entries.has(entry) == current.entries.has(entry)
      }
    }

  claim every held: Stretch {
    if draft.stays_within(held) { territory.permits(held, current, merged) }
  }

  prove every depth: Depth {
    if current.loses_top(merged, depth) { draft.base.loses_top(draft.log, depth) }
  }

  prove every depth: Depth {
    if current.loses_bottom(merged, depth) { draft.base.loses_bottom(draft.log, depth) }
  }
}

// Takes in what others have saved, and keeps the unsaved edits.
pub fn Draft.catch_up(edit self, current: CoreLog) {
  claim every entry: Entry {
    if @has_edited(entry) { (old self).has_edited(entry) }
  }

  claim every entry: Entry {
    if (old self).has_edited(entry) { @log.entries.has(entry) == (old @log).entries.has(entry) }
  }

  claim if succeeds { @base == current } else { identical(self, old self) }
  claim @has_same_edits(old self) or (old self).is_saved_in(current)
  claim every held: Stretch {
    if (old self).stays_within(held) { @stays_within(held) }
  }

  if current == @base { return }
  @log = @merged_into(current)
  @base = current
  @edited.retain(entry => @log.has(entry) != @base.has(entry))
}
