// Renames a rock all through a hole. That's an edit of many stretches at once, so it holds their
// depths as a session would, and keeps to the same rules.
import ./depth_locks { ScatteredLock, Taken }
import ./holes { Hole, NeedsOtherDepths }
import ./logs { Label, WrittenLabel, label_from }
import ./roster
import ./territory

pub type NothingToRename = no_such_rock(Label) | same_name(Label)

pub NothingToRename is Shown {
  fn text(self) -> Text {
    match self {
      :no_such_rock(rock) => "no saved interval has the rock {rock}"
      :same_name(rock) => "the new name is the same as the old one, {rock}"
    }
  }
}

// Returns how many intervals were renamed.
pub fn rename(hole: Hole, old_name: WrittenLabel, new_name: WrittenLabel) -> Size {
  // The log is only replaced under a lock in this hole's lock file, and by just these names.
  claim before ScatteredLock.acquire(path, _) { path == hole.lock_file() }
  claim before Hole.rename(target, was, now, lock) {
    target == hole
      and was == label_from(old_name)
      and now == label_from(new_name)
      and now != was
      and any ScatteredLock.acquire returned acquired { identical(acquired, lock) }
  }

  claim if succeeds { last Hole.rename returned count and result == count }

  // It's only refused a stretch that the log needed when it was last read.
  claim before roster.blocked(_, refused, _) {
    last territory.needed_to_rename returned needed and needed.has(refused)
  }

  (from, to) = (label_from(old_name), label_from(new_name))

  // It only goes around again if somebody has changed the log meanwhile.
  loop {
    var reading = hole.read()
    needed = territory.needed_to_rename(reading.log, from)
    if to == from { fail NothingToRename.same_name(from) }
    if needed.is_empty() { fail NothingToRename.no_such_rock(from) }

    lock = ScatteredLock.acquire(hole.lock_file(), needed) catch Taken(taken) {
      // Whoever holds those depths may have just saved them as another rock.
      is_still_needed = reading.source.is_current()
        or territory.needed_to_rename(hole.read().log, from).has(taken.wanted)
      if is_still_needed { fail roster.blocked(hole, taken.wanted, none) }
      continue
    }

    return hole.rename(from, to, lock) catch NeedsOtherDepths(_) { continue }
  }
}
