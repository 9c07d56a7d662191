// One geologist's claim on a stretch of a hole, and their work in it.
import io
import system { Stat }
import ./depth_locks { DepthLock, Taken }
import ./depths { Stretch }
import ./drafts { Draft }
import ./edits { Edit }
import ./holes { Hole, Reading, TurnFailed }
import ./log_format
import ./logs { CoreLog, Entry }
import ./roster { Blocked, Card, PersonName, Seat }
import ./snapshots { Snapshot }
import ./territory
import ./unsaved { UnsavedList }

pub type Session {
  hole: Hole,
  folder: Stat,  // what the hole's name led to when the session began
  lock: DepthLock,
  seat: Seat,
  pub readonly draft: Draft,
  // the file that the draft's base was read from, or none after a save or a revert
  source: Snapshot?,
  pub readonly unsaved: UnsavedList = UnsavedList.new(),
}
  claim @unsaved.lines.is_empty() == not @draft.has_edits()
  claim if @source is some(source) { is_read_from(source, @hole, @draft.base) }

  // Whatever a save would add or remove lies in the depths that are locked. So do both sides of
  // each boundary that it would move, and all of each sample that it would change.
  claim @draft.stays_within(@lock.held)

  // While there are unsaved edits, no depth is given up.
  claim every pub method {
    if (old @draft).has_edits() { @lock.held.covers(old @lock.held) }
  }

  // A doubt about a save lasts until the list of unsaved edits starts again.
  claim every pub method { keeps_doubt(old self, self) }

  // Whatever fails, the card goes on showing the real claim.
  claim every pub method {
    if old @seat.card.held == old @lock.held { @seat.card.held == @lock.held }
  }

spec fn is_read_from(source: Snapshot, hole: Hole, log: CoreLog) -> Bool {
  source.path == hole.log_file() and log_format.decode(source.bytes) returns found and found == log
}

// The unsaved edits are just those of `earlier`. The one way to lose them is to find them all in
// the file, as after a save that reported a disk error but went through.
spec fn keeps_edits(earlier: Draft, draft: Draft) -> Bool {
  draft.has_same_edits(earlier)
    or (is_found_saved(earlier) and every entry: Entry { not draft.has_edited(entry) })
}

// The list is as it was, with the same exception.
spec fn keeps_lines(earlier: Session, session: Session) -> Bool {
  session.unsaved.lines == earlier.unsaved.lines
    or (session.unsaved.lines.is_empty() and is_found_saved(earlier.draft))
}

// The line is at the end of the list, unless it cancels the others or moves nothing.
spec fn adds_line(earlier: Session, session: Session, action: Edit, line: Str) -> Bool {
  (had, has) = (earlier.unsaved.lines, session.unsaved.lines)
  has.is_empty()
    or has == had + [line]
    or (has == [line] and is_found_saved(earlier.draft))
    or (has == had and action is :move(at, to) and at == to and session.lock.held.has_end_at(at))
}

spec fn keeps_doubt(earlier: Session, session: Session) -> Bool {
  not earlier.unsaved.may_be_saved
    or session.unsaved.may_be_saved
    or session.unsaved.lines.is_empty()
    or is_found_saved(earlier.draft)
}

spec fn is_found_saved(draft: Draft) -> Bool {
  any Snapshot.of returned source {
    log_format.decode(source.bytes) returns saved and draft.is_saved_in(saved)
  }
}

pub type Refusal =
  | out_of_reach(held: Stretch)
  | not_held(held: Stretch)
  | unsaved
  | lock_lost
  | hole_moved

pub Refusal is Shown {
  fn text(self) -> Text {
    match self {
      :out_of_reach(held) => "that's outside your claim on {held}; widen it first"
      :not_held(held) => "a claim on {held} can only narrow to depths inside it"
      :lock_lost => "the lock file was removed or replaced; run init, save, and start a new session"
      :hole_moved => "the hole's folder was moved or replaced; put it back to go on"
      :unsaved => "there are unsaved edits; save or revert them first"
    }
  }
}

fn lock_depths(hole: Hole, wanted: Stretch) -> DepthLock {
  DepthLock.acquire(hole.lock_file(), wanted) catch Taken(_) {
    fail roster.blocked(hole, wanted, none)
  }
}

pub fn Session.open(hole: Hole, name: PersonName, wanted: Stretch) -> Session {
  claim never uses Timer
  claim depth_locks.lock_bytes.calls.size <= 1
  claim before DepthLock.acquire(path, _) { path == hole.lock_file() }
  claim if succeeds { result.hole == hole }
  claim if succeeds {
    result.lock.held == wanted and result.seat.card.held == wanted
  }

  // The log is read after the lock is taken, so it has all that the last holder saved.
  lock = lock_depths(hole, wanted)
  folder = hole.stat() else fail Refusal.hole_moved
  Reading { log, source } = hole.read()
  draft = Draft.of(log)
  roster.require_seats(hole)
  Session { hole, folder, lock, seat: Seat.occupy(hole, name, wanted), draft, source }
}

pub fn Session.held(self) -> Stretch { @lock.held }

// Who holds what in this session's hole.
pub fn Session.cards(self) -> List<Card> {
  @require_hole()
  roster.active(@hole)
}

// Makes the edit that `line` asks for, and widens the claim first if it has to.
pub fn Session.try_edit(edit self, action: Edit, line: Str) {
  // It never sleeps or spins to try a lock again.
  claim never uses Timer
  claim before depth_locks.lock_bytes(_, _) { depth_locks.lock_bytes never failed }

  // A refusal leaves the claim and the edits as they were.
  claim if fails { @lock.held == old @lock.held }
  claim if fails { keeps_edits(old @draft, @draft) }

  // Otherwise the draft is as `Draft.apply` left it, given this edit and the session's real claim.
  claim if succeeds {
    any Draft.apply(draft, made, held) returned _ {
      draft == @draft and made == action and held == @lock.held
    }
  }

  // A refused line isn't listed. An accepted one goes at the end of the list.
  claim if fails { keeps_lines(old self, self) }
  claim if succeeds { adds_line(old self, self, action, line) }

  // It goes on top of the earlier edits.
  claim before Draft.apply(draft, _, _) { keeps_edits(old @draft, draft) }

  // An edit is worked out on the hole's log as it was read, or found unchanged, after the latest
  // widening, and only once the lock file is known to be the one that others use.
  claim before Draft.apply(draft, _, _) {
    DepthLock.is_in_force returned true
      and (last Session.catch_up(fresh) returned _
        and fresh.hole == old @hole
        and fresh.draft.base == draft.base)
      and after depth_locks.lock_bytes(_, _) returned _ { Session.catch_up returned _ }
  }

  @require_lock()

  // Otherwise a mistyped depth would claim everything on the way to it.
  held = @lock.held
  if not action.touches(held) { fail Refusal.out_of_reach(held) }

  @widen_and_record(action, line) catch e {
    @shrink_to(held)
    fail e
  }
}

// Others may change the depths that an edit needs until they're locked. So after each widening the
// log is read again, and the edit is worked out afresh.
fn Session.widen_and_record(edit self, action: Edit, line: Str) {
  claim @lock.held.covers(old @lock.held)
  claim if fails { @draft.stays_within(old @lock.held) }
  claim if fails { keeps_edits(old @draft, @draft) }
  claim if fails { keeps_lines(old self, self) }
  claim if succeeds { adds_line(old self, self, action, line) }
  claim keeps_doubt(old self, self)

  loop {
    invariant @lock.held.covers(old @lock.held) and @draft.stays_within(old @lock.held)
    invariant keeps_edits(old @draft, @draft)
    invariant keeps_lines(old self, self)
    invariant keeps_doubt(old self, self)

    proof drafts.same_edits_are_saved_alike(old @draft, @draft)
    @catch_up()
    needed = @draft.needed_for(action, @lock.held)
    if needed == @lock.held { break }
    @grow_to(needed)
  }

  @post(@lock.held)
  prove keeps_lines(old self, self)
  @record(action, line)
}

// Puts an edit that can no longer be refused in the draft, and its line in the list.
fn Session.record(edit self, action: Edit, line: Str) {
  proved require @draft.is_ready_for(action, @lock.held)

  claim succeeds
  claim @unsaved.lines.is_empty()
    or @unsaved.lines == old @unsaved.lines + [line]
    or (@unsaved.lines == old @unsaved.lines and is_idle_at_edge(action, @lock.held))

  // A move that goes nowhere doesn't claim the gap beyond its boundary. If a neighbor logged rock
  // there, the same line would need their depths, and would stop a replay of the list.
  is_left_out = is_idle_at_edge(action, @lock.held) and @draft.has_edits()
  @draft.apply(action, @lock.held)
  if not @draft.has_edits() {
    @unsaved = UnsavedList.new()
  } else if not is_left_out {
    @unsaved.add(line)
  }
}

fn is_idle_at_edge(action: Edit, held: Stretch) -> Bool {
  action is :move(at, to) and at == to and at > 0 and (at == held.top or at == held.bottom)
}

pub fn Session.widen(edit self, more: Stretch) {
  claim never uses Timer
  claim depth_locks.lock_bytes.calls.size <= 1
  claim @lock.held == if fails { old @lock.held } else { (old @lock.held).widened(more) }
  claim keeps_edits(old @draft, @draft)
  claim keeps_lines(old self, self)
  claim before Seat.post(_, _) { last DepthLock.is_in_force returned true }

  @require_lock()
  held = @lock.held
  {
    @grow_to(held.widened(more))
    @catch_up()
    @post(@lock.held)
  } catch e {
    @shrink_to(held)
    fail e
  }
}

// An unsaved edit relies on all that was held when it was made, and not just on what it changed.
pub fn Session.narrow(edit self, kept: Stretch) {
  claim if (old @draft).has_edits() { fails Refusal.unsaved and @lock.held == old @lock.held }
  claim if succeeds { @lock.held == kept }
  claim @draft == old @draft and @unsaved.lines == old @unsaved.lines

  if @draft.has_edits() { fail Refusal.unsaved }
  if not @lock.held.covers(kept) { fail Refusal.not_held(@lock.held) }
  @require_lock()
  @post(kept)
  @shrink_to(kept)
}

// The hole's name may lead to another hole by now, as when a link is pointed at the next one.
fn Session.require_hole(self) {
  if @hole.stat() is not some(named) or not named.is_same_file(@folder) { fail Refusal.hole_moved }
}

fn Session.require_lock(self) {
  claim if succeeds { last DepthLock.is_in_force returned true }

  @require_hole()
  if not @lock.is_in_force() { fail Refusal.lock_lost }
}

fn Session.grow_to(edit self, wider: Stretch) {
  require wider.covers(@lock.held)

  claim @lock.held == if succeeds { wider } else { old @lock.held }
  claim if depth_locks.lock_bytes failed Taken { .. } { fails Blocked }

  @lock.widen(wider) catch Taken(_) { fail roster.blocked(@hole, wider, @seat.card) }
}

fn Session.shrink_to(edit self, kept: Stretch) {
  proved require @draft.stays_within(kept)

  @lock.narrow(kept)
}

// A card that has been posted may be impossible to take back, as on a full disk. So this comes
// after everything else that could refuse a command, and before anything that can't be undone.
fn Session.post(edit self, held: Stretch) {
  if @seat.card.held != held { @seat.post(held) }
}

pub fn Session.save(edit self) {
  claim @lock.held == old @lock.held
  claim if fails {
    @draft == old @draft and @unsaved.lines == old @unsaved.lines
  }

  claim if Hole.save failed TurnFailed { may_be_saved: true, .. } {
    fails TurnFailed { may_be_saved: true, .. } and @unsaved.may_be_saved
  }

  // Its depths are locked in the file that others use, whichever that is by now.
  claim before Hole.save(_, _) {
    last DepthLock.is_in_force returned true
      or (last DepthLock.acquire(path, wanted) returned _
        and path == (old @hole).lock_file()
        and wanted == old @lock.held)
  }

  // The session goes on from the log that was written, which has all of its edits.
  claim if succeeds {
    last Hole.save(@hole, old @draft) returned written
      and @draft.base == written
      and @draft.log == written
  }

  claim if succeeds { (old @draft).is_saved_in(@draft.base) }

  // Whatever the file had, this session held enough for all that the save changed in it.
  claim if succeeds {
    last log_format.decode returned found and territory.permits(@lock.held, found, @draft.base)
  }

  @require_hole()

  // If the lock file was replaced, the same depths are held in the new one until this returns.
  _stand_in: DepthLock? = if @lock.is_in_force() { none } else { lock_depths(@hole, @lock.held) }
  written = @hole.save(@draft) catch TurnFailed(turn) {
    if turn.may_be_saved { @unsaved.cast_doubt() }
    fail turn
  }

  @start_from(written)
}

// A log that's a named pipe refuses this, and the edits are kept. After any other trouble with the
// hole they go all the same, so that the session can quit.
pub fn Session.revert(edit self) {
  saved = {
    @require_hole()
    @hole.read().log
  } catch e {
    if e is not io.Error(io.Error { reason: :not_file, .. }) { @start_from(@draft.base) }
    fail e
  }

  @start_from(saved)
}

fn Session.start_from(edit self, take saved: CoreLog) {
  @draft = Draft.of(saved)
  @source = none
  @unsaved = UnsavedList.new()
}

pub fn Session.catch_up(edit self) {
  claim keeps_edits(old @draft, @draft)
  claim keeps_lines(old self, self)
  claim every held: Stretch {
    if (old @draft).stays_within(held) { @draft.stays_within(held) }
  }

  // The draft's base is the log in a file that has just been read, or just been found unchanged.
  claim if succeeds {
    @source is some(source)
      and (Snapshot.of returned source
        or any Snapshot.is_current(checked) returned true { checked == source })
  }

  @require_hole()
  if edit @source is some(known) and known.is_current() { return }
  Reading { log, source } = @hole.read()
  @draft.catch_up(log)
  @source = source

  // The file may turn out to have the edits already.
  if not @draft.has_edits() { @unsaved = UnsavedList.new() }
}
