// A file's bytes as they were read, and a quick way to tell that it still has them.
import file_details
import io
import system { FileTime, Stat }

// `changed` moves with every write, even one that keeps the size and puts the modified time back.
data Stamp { stat: Stat, changed: FileTime }

fn stamp_of(file: io.File) -> Stamp {
  Stamp { stat: file.stat(), changed: file_details.metadata_of(file).changed }
}

// Two writes that are closer than this may get the same stamp. Some disks count in whole seconds.
fn Stamp.tick(self) -> Duration {
  if @changed.subsecond_nanos == 0 { 3s } else { 50ms }
}

// A write through a memory mapping may leave the stamp alone. So it only stands in for the bytes
// for a moment, which is enough for many lines of a script, and over before anybody types another.
const stamp_lifetime = 10ms

pub type Snapshot {
  pub readonly path: Path,
  pub readonly bytes: List<u8>,
  stamp: Stamp,
  taken: MonotonicTime,
  trusted_until: MonotonicTime,
}

// This refuses a named pipe, where `io.read` would wait for a writer.
pub fn Snapshot.of(path: Path) -> Snapshot {
  claim before file_details.open_regular_file(opened) { opened == path }
  claim if succeeds { result.path == path }
  claim if succeeds {
    last io.File.read_all returned bytes and result.bytes == bytes
  }

  file = file_details.open_regular_file(path)
  stamp = stamp_of(file)
  taken = Clock.monotonic()
  Snapshot { path, bytes: file.read_all(), stamp, taken, trusted_until: taken }
}

// Returns false if the file may have changed.
pub fn Snapshot.is_current(edit self) -> Bool {
  claim @path == old @path and @bytes == old @bytes

  file = file_details.open_regular_file(@path)
  if stamp_of(file) != @stamp { return false }

  now = Clock.monotonic()
  if now < @trusted_until { return true }
  if file.read_all() != @bytes { return false }
  if now - @taken > @stamp.tick() { @trusted_until = Clock.monotonic() + stamp_lifetime }
  true
}
