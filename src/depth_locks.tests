import system { FakeDisk }
import ./builders { stretch }
import ./depths { Depth, Meters, deepest }

fn disk_with_lock_file() -> FakeDisk {
  var disk = FakeDisk.new()
  disk.files["locks"] = []
  disk
}

with Fs, Disk, FileInfo, FileControl = disk_with_lock_file()

fn hold(top: Depth, bottom: Depth) -> DepthLock { DepthLock.acquire("locks", stretch(top, bottom)) }

fn is_free(top: Depth, bottom: Depth) -> Bool {
  _ = hold(top, bottom) catch Taken(_) { return false }
  true
}

test "claims may touch, but can't share a centimeter" {
  ann = hold(10, 20)
  expect is_free(0, 10) and is_free(20, deepest)
  expect not is_free(0, 10.01) and not is_free(19.99, 30)
  _ = take ann
  expect is_free(0, deepest)
}

test "a widening that's blocked on one side takes nothing on the other" {
  var ann = hold(10, 20)
  _bob = hold(25, 30)
  expect ann.widen(stretch(0, 26)) fails Taken { .. }
  expect is_free(0, 10) and is_free(20, 25) and not is_free(10, 20)

  ann.widen(stretch(0, 25))
  expect not is_free(0, 0.01) and not is_free(24.99, 25)
}

test "narrowing frees both ends, and keeps the middle" {
  var ann = hold(0, 30)
  ann.narrow(stretch(10, 20))
  expect is_free(0, 10) and is_free(20, 30)
  expect not is_free(10, 10.01) and not is_free(19.99, 20)
}

test "a narrowing that fails counts on no depth that may have been freed" {
  var ann = hold(0, 30)
  Disk.lock.answer_next(:failed(:unsupported))
  expect ann.narrow(stretch(10, 20)) fails io.Error { reason: :unsupported, .. }
  expect ann.held == stretch(10, 20) and not is_free(10, 10.01) and not is_free(19.99, 20)
}

test "a disk without locks is an error, and not a claim" {
  Disk.lock.answer_next(:failed(:unsupported))
  expect hold(0, 10) fails io.Error { reason: :unsupported, .. }
}

// The first meter of every two.
fn stripes(count: Size) -> List<Stretch> {
  List.filled_by(count, at => stretch(Meters.units(200 * at), Meters.units(200 * at + 100)))
}

test "a scattered lock has just its own stretches, unless there are very many" {
  count = each(many_locks, many_locks + 1)
  _ann = hold(5, 6)
  _rename = ScatteredLock.acquire("locks", stripes(count))
  breaks = stripes(count).count(stripe => is_free(stripe.bottom, stripe.bottom + 0.01))
  expect breaks == if count == many_locks { count - 1 } else { 1 }
  expect stripes(count).all(stripe => not is_free(stripe.top, stripe.top + 0.01))
  expect is_free(7, 8) == (count == many_locks) and is_free(2001, deepest)
}

test "a scattered lock that's refused takes nothing, and says which stretch was held" {
  _ann = hold(5, 6.01)
  expect ScatteredLock.acquire("locks", stripes(each(5, many_locks + 1))) fails Taken {
    wanted: Stretch { top: 6, bottom: 7 },
  }

  expect is_free(0, 5) and is_free(6.01, deepest)
}
