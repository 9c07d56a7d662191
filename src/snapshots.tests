import sim
import system { FakeDisk }
import unix { Metadata }

with Fs, Disk, FileInfo, FileControl = FakeDisk.new()

// Writes over the file in place, and puts its modified time back.
fn overwrite(text: Str) {
  io.open_to_write("log").write_at(0, text)
  file_details.set_times("log", FileTime.from_seconds(1), FileTime.from_seconds(1))
}

test "a change is noticed at once, whenever it comes" {
  waits: List<Duration> = [0ms, 1ms, 60ms, 5s]
  overwrite("sand")
  var snapshot = Snapshot.of("log")
  for _ in 0..2 {
    expect snapshot.is_current()
    sim.sleep(waits[each(0..waits.size)])
  }

  overwrite("silt")
  expect not snapshot.is_current() and not snapshot.is_current()
}

// Has the next stamp say this, whatever has been written.
fn stop_disk_clock(changed: FileTime) {
  real = file_details.metadata("log", follow: true) else panic("the test wrote it")
  FileInfo.stat_of.answer_next(:ok(Metadata { ..real, changed }))
}

test "a change that leaves the stamp alone is noticed, in the disk's tick or after a pause" {
  (nanos, before, after) = each((1, 9ms, 0ms), (0, 1.9s, 0ms), (1, 1h, 11ms))
  changed = FileTime.from_seconds(1, nanos)
  overwrite("sand")
  stop_disk_clock(changed)
  var snapshot = Snapshot.of("log")
  sim.sleep(before)
  stop_disk_clock(changed)
  expect snapshot.is_current()

  overwrite("silt")
  sim.sleep(after)
  stop_disk_clock(changed)
  expect not snapshot.is_current()
}
