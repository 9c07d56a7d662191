// One geologist's claim on a stretch of a hole, and their work in it.
import ./depth_locks { DepthLock }
import ./depths { Stretch }
import ./drafts { Draft }
import ./edits { Edit }
import ./holes { Hole }

pub type Session { hole: Hole, lock: DepthLock, pub readonly draft: Draft }
  // Whatever a save would add or remove lies in the depths that are locked.
  claim @draft.stays_within(@lock.held)

pub type Refusal = too_narrow(needed: Stretch) | unsaved

pub Refusal is Shown {
  fn text(self) -> Text {
    match self {
      :too_narrow(needed) => "that needs a claim on {needed}"
      :unsaved => "there are unsaved edits; save or revert them first"
    }
  }
}

pub fn Session.open(hole: Hole, wanted: Stretch) -> Session {
  // The log is read after the lock is taken, so it has all that the last holder saved.
  lock = DepthLock.acquire(hole.lock_file(), wanted)
  Session { hole, lock, draft: Draft.of(hole.read_log()) }
}

pub fn Session.held(self) -> Stretch { @lock.held }

pub fn Session.make(edit self, action: Edit) {
  @catch_up()
  if @draft.apply(action, @lock.held) is :needs(needed) { fail Refusal.too_narrow(needed) }
}

pub fn Session.save(edit self) { @draft = Draft.of(@hole.save(@draft)) }

pub fn Session.revert(edit self) {
  @draft = Draft.of(@draft.base)
  @catch_up()
}

fn Session.catch_up(edit self) { @draft.catch_up(@hole.read_log()) }
