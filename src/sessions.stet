// One geologist's claim on a stretch of a hole, and their work in it.
import ./depth_locks { DepthLock }
import ./depths { Stretch }
import ./drafts { Draft }
import ./edits { Edit }
import ./holes { Hole }
import ./logs { Entry }

pub type Session { hole: Hole, lock: DepthLock, pub readonly draft: Draft }
  // Whatever a save would add or remove lies in the depths that are locked.
  claim @draft.stays_within(@lock.held)

pub type Refusal = out_of_reach(held: Stretch) | not_held(held: Stretch) | unsaved

pub Refusal is Shown {
  fn text(self) -> Text {
    match self {
      :out_of_reach(held) => "that's outside your claim on {held}; widen it first"
      :not_held(held) => "a claim on {held} can only narrow to depths inside it"
      :unsaved => "there are unsaved edits; save or revert them first"
    }
  }
}

pub fn Session.open(hole: Hole, wanted: Stretch) -> Session {
  // The log is read after the lock is taken, so it has all that the last holder saved.
  lock = DepthLock.acquire(hole.lock_file(), wanted)
  Session { hole, lock, draft: Draft.of(hole.read_log()) }
}

pub fn Session.held(self) -> Stretch { @lock.held }

// Makes the edit, and widens the claim first if it has to.
pub fn Session.make(edit self, action: Edit) {
  // A refusal leaves the claim as it was, and edits nothing.
  claim if fails { @lock.held == old @lock.held }
  claim if fails {
    every entry: Entry {
      if @draft.has_edited(entry) { (old @draft).has_edited(entry) }
    }
  }

  // Otherwise a mistyped depth would claim everything on the way to it.
  held = @lock.held
  if not action.touches(held) { fail Refusal.out_of_reach(held) }

  @widen_to_make(action) catch e {
    @lock.narrow(held)
    fail e
  }
}

// Others may change the depths that an edit needs until they're locked. So after each widening the
// log is read again, and the edit is worked out afresh.
fn Session.widen_to_make(edit self, action: Edit) {
  claim @lock.held.covers(old @lock.held)
  claim if fails {
    every entry: Entry {
      if @draft.has_edited(entry) { (old @draft).has_edited(entry) }
    }
  }

  loop {
    @catch_up()
    match @draft.apply(action, @lock.held) {
      :applied => return
      :needs(wider) => @lock.widen(wider)
    }
  }
}

pub fn Session.widen(edit self, more: Stretch) {
  @lock.widen(@lock.held.widened(more))
  @catch_up()
}

// An unsaved edit relies on all that was held when it was made, and not just on what it changed.
pub fn Session.narrow(edit self, kept: Stretch) {
  if @draft.has_edits() { fail Refusal.unsaved }
  if not @lock.held.covers(kept) { fail Refusal.not_held(@lock.held) }
  @lock.narrow(kept)
}

pub fn Session.save(edit self) { @draft = Draft.of(@hole.save(@draft)) }

pub fn Session.revert(edit self) {
  @draft = Draft.of(@draft.base)
  @catch_up()
}

fn Session.catch_up(edit self) { @draft.catch_up(@hole.read_log()) }
