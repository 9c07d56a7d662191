// Claims on depth, as locks on byte ranges of a shared file. Byte n stands for the centimeter that
// begins n centimeters down. The kernel keeps the locks, so the file stays empty, and a claim ends
// with its process however that ends.
import io
import system { Disk }
import ./depths { Stretch }

pub type DepthLock { path: Path, file: io.File, pub readonly held: Stretch }

// Somebody else holds some of `wanted`.
pub data Taken { wanted: Stretch }

pub fn DepthLock.acquire(path: Path, wanted: Stretch) -> DepthLock {
  claim if succeeds {
    result.held == wanted and lock_bytes(result.file, wanted) returned _
  }

  claim before io.open_to_write(opened, create, _) { opened == path and not create }

  // A new file would have none of the other sessions' locks, so a missing one isn't made here.
  file = io.open_to_write(path, create: false)
  lock_bytes(file, wanted)
  DepthLock { path, file, held: wanted }
}

pub fn DepthLock.is_in_force(self) -> Bool { leads_to(@path, @file) }

// The locks are on the open file. Once its name leads elsewhere, as after a restore from a backup,
// they don't keep new sessions out.
fn leads_to(path: Path, file: io.File) -> Bool {
  io.stat(path) is some(named) and named.is_same_file(file.stat())
}

// Gets all of `wanted` or none of it, and never waits. So two sessions can't deadlock.
pub fn DepthLock.widen(edit self, wanted: Stretch) {
  require wanted.covers(@held)

  claim if succeeds { @held == wanted and lock_bytes(@file, wanted) returned _ }
  claim if fails { @held == old @held }

  // Nothing is let go on the way, or somebody else might take it.
  claim never uses files except [lock_bytes]
  claim identical(@file, old @file)

  lock_bytes(@file, wanted)
  @held = wanted
}

pub fn DepthLock.narrow(edit self, kept: Stretch) {
  require @held.covers(kept)

  claim @held == kept
  claim before unlock_bytes(_, freed) { not freed.overlaps(kept) }
  claim never uses files except [unlock_bytes]

  // This comes first, so that after a failure the kernel holds more than `held`, and never less.
  was = replace(edit @held, kept)
  if Stretch.between(was.top, kept.top) is some(above) { unlock_bytes(@file, above) }
  if Stretch.between(kept.bottom, was.bottom) is some(below) { unlock_bytes(@file, below) }
}

// A claim on several stretches, which needn't touch. It never widens or narrows.
pub type ScatteredLock { path: Path, file: io.File, pub readonly held: List<Stretch> }

// The kernel searches all of a file's locks for each new one. A thousand take 10 ms, but 60,000
// take minutes.
const many_locks = 1000

// Gets all of `wanted` or none of it, since a failure closes the file. It never waits.
pub fn ScatteredLock.acquire(path: Path, wanted: [Stretch]) -> ScatteredLock {
  claim before io.open_to_write(opened, create, _) { opened == path and not create }
  claim if succeeds { result.held == wanted and result.path == path }
  claim if succeeds {
    every stretch in wanted {
      any lock_bytes(file, range) returned _ {
        identical(file, result.file) and range.covers(stretch)
      }
    }
  }

  // Only depths that are wanted can refuse it.
  claim if fails Taken(taken) { wanted.has(taken.wanted) }
  claim every lock_bytes(_, refused) failed _ {
    fails io.Error(_) or (fails Taken(taken) and taken.wanted == refused)
  }

  file = io.open_to_write(path, create: false)
  for at, stretch in wanted {
    lock_bytes(file, stretch)
    if at > 0 and wanted.size > many_locks { bridge(file, wanted[at - 1], stretch) }
  }

  ScatteredLock { path, file, held: wanted }
}

pub fn ScatteredLock.is_in_force(self) -> Bool { leads_to(@path, @file) }

// Locks the depths between two stretches if they're free, so that the kernel makes one lock of the
// three.
fn bridge(file: io.File, upper: Stretch, lower: Stretch) {
  claim before Disk.lock(_, _, _, mode) { mode is :exclusive }

  gap = Stretch.between(upper.bottom, lower.top) else return
  match Disk.lock(file.handle, gap.top.units, gap.centimeters(), :exclusive) {
    :done | :failed(:busy) => {}
    :failed(reason) => fail file.error(reason)
  }
}

fn lock_bytes(file: io.File, wanted: Stretch) {
  claim Disk.lock.calls.size == 1
  claim if succeeds {
    any Disk.lock(_, at, count, mode) returned answer {
      at == wanted.top.units
        and at + count == wanted.bottom.units
        and mode is :exclusive
        and answer is :done
    }
  }

  match Disk.lock(file.handle, wanted.top.units, wanted.centimeters(), :exclusive) {
    :done => {}
    :failed(:busy) => fail Taken { wanted }
    :failed(reason) => fail file.error(reason)
  }
}

fn unlock_bytes(file: io.File, freed: Stretch) {
  claim before Disk.lock(_, at, count, _) {
    at == freed.top.units and at + count == freed.bottom.units
  }

  if Disk.lock(file.handle, freed.top.units, freed.centimeters(), :unlock) is :failed(reason) {
    fail file.error(reason)
  }
}
