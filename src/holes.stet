// The folder that holds one drill hole's files.
import io
import system { Stat }
import ./depth_locks { ScatteredLock }
import ./drafts { Conflict, Draft }
import ./fields { Field }
import ./log_format { Damaged }
import ./logs { CoreLog, Label }
import ./snapshots { Snapshot }
import ./territory

pub data Hole { folder: Path }

pub fn Hole.log_file(self) -> Path { "{@folder}/log.csv" }

pub fn Hole.lock_file(self) -> Path { "{@folder}/depths.lock" }

pub fn Hole.cards_folder(self) -> Path { "{@folder}/sessions" }

pub fn Hole.stat(self) -> Stat? { io.stat(@folder) }

pub data LogIsLost {}

pub LogIsLost is Shown {
  fn text(self) -> Text {
    "log.csv is missing; put it back, or else remove depths.lock to begin again"
  }
}

// Makes whatever is missing, unless the hole has lost its log. A log that's already there is
// checked and kept.
pub fn Hole.set_up(self) {
  claim never uses files except [
    files.read,
    io.make_folders,
    io.save_new,
    io.sync_parent,
    io.open_to_write,
  ]

  // A hole that has been set up before is never given an empty log.
  claim before io.save_new(_, _, _) { io.exists(@lock_file()) returned false }

  // The lock file is made last and looked for first. So one without a log is never the work of an
  // init that was cut off, or that's still running.
  has_lock = io.exists(@lock_file())
  has_log = io.exists(@log_file())
  if has_lock and not has_log { fail LogIsLost {} }

  io.make_folders(@cards_folder())
  if has_log {
    _ = @read()
  } else {
    empty = log_format.encode(CoreLog.new())
    io.save_new(@log_file(), empty, wait: save_patience) catch io.Error { reason: :exists, .. } {}
  }

  // An init that was cut off may not have synced the log's name, which has to reach the disk first.
  io.sync_parent(@log_file())
  _ = io.open_to_write(@lock_file())
}

// A log as it was read. Keep `source` to ask later whether the file has changed.
pub data Reading { log: CoreLog, source: Snapshot }

// This is the one way to read the log, apart from taking a turn to change it.
pub fn Hole.read(self) -> Reading {
  claim if succeeds {
    Snapshot.of returned result.source
      and result.source.path == @log_file()
      and log_format.decode(result.source.bytes) returns found
      and found == result.log
  }

  source = Snapshot.of(@log_file())
  Reading { log: log_format.decode(source.bytes), source }
}

// How long anybody waits for a turn at the log. A stopped process can use this up, and so can busy
// neighbors, since turns aren't given in order.
const save_patience = 10s

// A turn at the log didn't come in time, or met a disk error.
pub data TurnFailed {
  cause: io.Error,
  was_writing: Bool,  // whether it got as far as having a new log to write
  // whether a save's edits are in the log all the same, or else the log can't be read to find out
  may_be_saved: Bool = false,
}

pub fn TurnFailed.is_busy(self) -> Bool { @cause.reason is :busy }

pub const look_first = "may have been saved, so look at the log before typing them again"

pub TurnFailed is Shown {
  fn text(self) -> Text {
    if @may_be_saved {
      "{@cause}; the edits {look_first}"
    } else if @is_busy() {
      "another save has been stuck for {save_patience}, so nothing was saved"
    } else {
      "{@cause}"
    }
  }
}

// Waits for a turn at the log, and replaces it in one step with what `revise` makes of it. If
// that's none, the file is left alone. Returns the log as it is then. `revise` is called again if
// the file is changed by hand meanwhile.
fn Hole.take_turn<E>(self, revise: fn(CoreLog) -> CoreLog? fails E | io.Error) -> CoreLog {
  // The one write is an update of the log, and it has finished when this returns.
  claim never uses files except [io.update, revise]
  claim io.update.calls.size == 1
  claim before io.update(path, _, _, _) { path == @log_file() }
  claim if succeeds { io.update returned _ }

  // The only wait is for a turn at the file, and it has a limit.
  claim never uses Timer except [io.update]
  claim before io.update(_, _, wait, _) { wait <= 10s }

  claim if fails TurnFailed(turn) and not turn.was_writing { log_format.encode never called }

  var log = CoreLog.new(), was_writing = false
  io.update(@log_file(), wait: save_patience, saved => {
    // What's written is the revision of the very bytes that it replaces, or else those bytes.
    claim before log_format.decode(decoded) { saved is some(found) and decoded == found }
    claim if succeeds {
      last log_format.decode returned current
        and ((last log_format.encode(log) returned encoded and result == encoded)
          or (log_format.encode never called
            and log == current
            and saved is some(found)
            and result == found))
    }

    bytes = saved else fail io.error(@log_file(), :missing)
    log = log_format.decode(bytes)
    log = revise(log) else return copy bytes
    was_writing = true
    log_format.encode(log)
  }) catch io.Error(cause) {
    fail TurnFailed { cause, was_writing }
  }

  log
}

// Merges the draft into the log as it is now, and returns the result.
pub fn Hole.save(self, draft: Draft) -> CoreLog fails TurnFailed | Damaged | Conflict {
  claim never uses files except [Hole.take_turn, Hole.read]
  claim never uses Timer except [Hole.take_turn]
  claim Hole.take_turn.calls.size == 1
  claim if succeeds { Hole.take_turn returned _ }

  // What's written is the merge with the very log that it replaces, and that's the result.
  claim before log_format.encode(written) {
    last log_format.decode returned found and written == draft.merged_into(found)
  }

  claim if succeeds {
    last log_format.decode returned found and result == draft.merged_into(found)
  }

  claim if succeeds {
    after log_format.decode(_) returned _ { log_format.encode returned _ }
  }

  // Once the new log may have been written, a disk error only passes for a plain failure if the log
  // has then been seen to lack the edits.
  claim if draft.has_edits() and fails TurnFailed(turn) and not turn.may_be_saved {
    after log_format.encode(_) returned _ {
      last Hole.read returned reading and not draft.shows_in(reading.log)
    }
  }

  claim if fails TurnFailed(turn) and turn.may_be_saved { draft.has_edits() }

  @take_turn(current => draft.merged_into(current)) catch TurnFailed(turn) {
    fail TurnFailed { ..turn, may_be_saved: turn.was_writing and @may_have_edits_of(draft) }
  }
}

fn Hole.may_have_edits_of(self, draft: Draft) -> Bool {
  reading = as_cleanup(() => @read()) catch _ { return draft.has_edits() }
  draft.shows_in(reading.log)
}

// Adds an empty column for each new name, and returns the log as it is then.
pub fn Hole.add_fields(self, names: [Field]) -> CoreLog {
  claim never uses files except [Hole.take_turn]
  claim Hole.take_turn.calls.size == 1
  claim if succeeds { Hole.take_turn returned _ }

  // What's written is the very log that it replaces, with those fields.
  claim before log_format.encode(written) {
    last log_format.decode returned found and written == found.with_fields(names)
  }

  claim if succeeds {
    last log_format.decode returned found and result == found.with_fields(names)
  }

  @take_turn(current => {
    log = current.with_fields(names)
    if log.fields == current.fields { none } else { log }
  })
}

// The log has changed since a rename worked out which depths to hold.
pub data NeedsOtherDepths {}

// Renames a rock in the log as it is now, if `lock` has the depths for that, and returns how many
// intervals it changed.
pub fn Hole.rename(self, from: Label, to: Label, lock: ScatteredLock) -> Size {
  claim never uses files except [Hole.take_turn, ScatteredLock.is_in_force]
  claim Hole.take_turn.calls.size == 1
  claim if succeeds { Hole.take_turn returned _ }
  claim if succeeds {
    last log_format.decode returned found
      and result == found.entries.count(entry => entry.kind is :rock and entry.label == from)
  }

  // What's written is the very log that it replaces, with that rock renamed.
  claim before log_format.encode(written) {
    last log_format.decode returned found and written == found.renamed(from, to)
  }

  claim if succeeds {
    after log_format.decode(_) returned _ { log_format.encode returned _ }
  }

  // Nobody else holds anything that it changes, or any of a sample over that.
  claim before log_format.encode(written) {
    last log_format.decode returned found
      and territory.permits_in_place(lock.held, found, written)
      and last ScatteredLock.is_in_force returned true
      and after log_format.decode(_) returned _ { ScatteredLock.is_in_force returned true }
  }

  var count: Size = 0
  _ = @take_turn(current => {
    if not lock.is_in_force() { fail io.error(@lock_file(), :changed) }
    if territory.needed_to_rename(current, from) != lock.held { fail NeedsOtherDepths {} }

    count = current.entries.count(entry => entry.is_rock(from))
    current.renamed(from, to)
  })

  count
}
