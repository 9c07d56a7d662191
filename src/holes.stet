// The folder that holds one drill hole's files.
import file_details
import io
import system { Stat }
import ./depth_locks { ScatteredLock }
import ./drafts { Draft }
import ./fields { Field }
import ./log_format
import ./logs { CoreLog, Label }
import ./territory

pub data Hole { folder: Path }

pub fn Hole.log_file(self) -> Path { "{@folder}/log.csv" }

pub fn Hole.lock_file(self) -> Path { "{@folder}/depths.lock" }

pub fn Hole.cards_folder(self) -> Path { "{@folder}/sessions" }

pub fn Hole.stat(self) -> Stat? { io.stat(@folder) }

pub data LogIsLost {}

pub LogIsLost is Shown {
  fn text(self) -> Text {
    "log.csv is missing; put it back, or else remove depths.lock to begin again"
  }
}

// Makes whatever is missing, unless the hole has lost its log. A log that's already there is
// checked and kept.
pub fn Hole.set_up(self) {
  claim never uses files except [
    files.read,
    io.make_folders,
    io.save_new,
    io.sync_parent,
    io.open_to_write,
  ]

  // A hole that has been set up before is never given an empty log.
  claim before io.save_new(_, _, _) { io.exists(@lock_file()) returned false }

  // The lock file is made last and looked for first. So one without a log is never the work of an
  // init that was cut off, or that's still running.
  has_lock = io.exists(@lock_file())
  has_log = io.exists(@log_file())
  if has_lock and not has_log { fail LogIsLost {} }

  io.make_folders(@cards_folder())
  if has_log {
    _ = @read_log()
  } else {
    empty = log_format.encode(CoreLog.new())
    io.save_new(@log_file(), empty, wait: save_patience) catch io.Error { reason: :exists, .. } {}
  }

  // An init that was cut off may not have synced the log's name, which has to reach the disk first.
  io.sync_parent(@log_file())
  _ = io.open_to_write(@lock_file())
}

pub fn Hole.read_log(self) -> CoreLog {
  claim if succeeds {
    any read_file(path) returned bytes {
      path == @log_file() and result == log_format.decode(bytes)
    }
  }

  log_format.decode(read_file(@log_file()))
}

// This refuses a named pipe, where `io.read` would wait for a writer.
pub fn read_file(path: Path) -> List<u8> {
  claim before file_details.open_regular_file(opened) { opened == path }
  claim if succeeds { last io.File.read_all returned bytes and result == bytes }

  file_details.open_regular_file(path).read_all()
}

// A save takes milliseconds, so a turn that lasts this long belongs to a process that's stopped.
const save_patience = 10s

pub data SaveIsBusy {}

pub SaveIsBusy is Shown {
  fn text(self) -> Text {
    "another save has been stuck for {save_patience}, so nothing was saved"
  }
}

// A save failed, but its edits are in the log, or else the log can't be read to find out.
pub data MayBeSaved { cause: io.Error }

pub const look_first = "may have been saved, so look at the log before typing them again"

pub MayBeSaved is Shown {
  fn text(self) -> Text { "{@cause}; the edits {look_first}" }
}

// Merges the draft into the log as it is now, and returns the result. Saves take turns, and each
// replaces the file in one step.
pub fn Hole.save(self, draft: Draft) -> CoreLog {
  // The one write is an update of the log, and it has finished when this returns.
  claim never uses files except [io.update, Hole.read_log]
  claim io.update.calls.size == 1
  claim before io.update(path, _, _, _) { path == @log_file() }
  claim if succeeds { io.update returned _ }

  // The only wait is for a turn at the file, and it has a limit.
  claim never uses Timer except [io.update]
  claim before io.update(_, _, wait, _) { wait <= 10s }

  // The file may be read again if it changes, and the result is the merge that was written.
  claim if succeeds {
    last log_format.decode returned found and result == draft.merged_into(found)
  }

  // Once the new log may have been written, a disk error only passes for a plain failure if the log
  // has then been seen to lack the edits.
  claim if draft.has_edits() and (fails io.Error or fails SaveIsBusy) {
    after log_format.encode(_) returned _ {
      last Hole.read_log returned log and not draft.shows_in(log)
    }
  }

  claim if fails MayBeSaved(_) { draft.has_edits() }

  var merged = CoreLog.new(), is_merged = false
  io.update(@log_file(), wait: save_patience, saved => {
    // What's written is the merge with the very bytes that it replaces.
    claim if succeeds {
      saved is some(found)
        and merged == draft.merged_into(log_format.decode(found))
        and result == log_format.encode(merged)
    }

    bytes = saved else fail io.error(@log_file(), :missing)
    merged = draft.merged_into(log_format.decode(bytes))
    is_merged = true
    log_format.encode(merged)
  }) catch io.Error(cause) {
    if is_merged and @may_have_edits_of(draft) { fail MayBeSaved { cause } }
    if cause.reason is :busy { fail SaveIsBusy {} }
    fail cause
  }

  merged
}

fn Hole.may_have_edits_of(self, draft: Draft) -> Bool {
  log = as_cleanup(() => @read_log()) catch _ { return draft.has_edits() }
  draft.shows_in(log)
}

// Adds an empty column for each new name, and returns the log as it is then. It takes its turn with
// the saves, so neither undoes the other.
pub fn Hole.add_fields(self, names: [Field]) -> CoreLog {
  claim never uses files except [io.update]
  claim io.update.calls.size == 1
  claim before io.update(path, _, wait, _) { path == @log_file() and wait <= 10s }
  claim if succeeds { io.update returned _ }
  claim if succeeds {
    last log_format.decode returned found and result == found.with_fields(names)
  }

  var log = CoreLog.new()
  io.update(@log_file(), wait: save_patience, saved => {
    // What's written is the very log that it replaces, with those fields.
    claim if succeeds {
      saved is some(found)
        and log == log_format.decode(found).with_fields(names)
        and (result == log_format.encode(log)
          or (result == found and log == log_format.decode(found)))
    }

    bytes = saved else fail io.error(@log_file(), :missing)
    current = log_format.decode(bytes)
    log = current.with_fields(names)
    if log.fields == current.fields { copy bytes } else { log_format.encode(log) }
  }) catch io.Error { reason: :busy, .. } {
    fail SaveIsBusy {}
  }

  log
}

// The log has changed since a rename worked out which depths to hold.
pub data NeedsOtherDepths {}

// Renames a rock in the log as it is now, if `lock` has the depths for that, and returns how many
// intervals it changed. It takes its turn with the saves, and replaces the file in one step.
pub fn Hole.rename(self, from: Label, to: Label, lock: ScatteredLock) -> Size {
  claim never uses files except [io.update, ScatteredLock.is_in_force]
  claim io.update.calls.size == 1
  claim before io.update(path, _, wait, _) { path == @log_file() and wait <= 10s }
  claim if succeeds { io.update returned _ }
  claim if succeeds {
    last log_format.decode returned found
      and result == found.entries.count(entry => entry.kind is :rock and entry.label == from)
  }

  var count: Size = 0
  io.update(@log_file(), wait: save_patience, saved => {
    // What's written is the very log that it replaces, with that rock renamed.
    claim if succeeds {
      saved is some(found)
        and result == log_format.encode(log_format.decode(found).renamed(from, to))
    }

    // Nobody else holds anything that it changes, or any of a sample over that.
    claim if succeeds {
      last ScatteredLock.is_in_force returned true
        and saved is some(found)
        and territory.permits_in_place(
          lock.held,
          log_format.decode(found),
          log_format.decode(found).renamed(from, to),
        )
    }

    bytes = saved else fail io.error(@log_file(), :missing)
    log = log_format.decode(bytes)
    if not lock.is_in_force() { fail io.error(@lock_file(), :changed) }
    if territory.needed_to_rename(log, from) != lock.held { fail NeedsOtherDepths {} }

    count = log.entries.count(entry => entry.is_rock(from))
    log_format.encode(log.renamed(from, to))
  }) catch io.Error { reason: :busy, .. } {
    fail SaveIsBusy {}
  }

  count
}
