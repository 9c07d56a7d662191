import sim
import system { FakeDisk }
import server/scenarios { run_command, set_disk_fault, write_file }
import ./builders { stretch }
import ./scenes { ask, claims, pause_at_each_operation, start_session, with_hole }
import ./sessions { Session }

test "who follows each claim as it widens, narrows and ends" with scenarios {
  with_hole(() => {
    bob = start_session("40 50 --as bob")
    ann = start_session("0 10 --as ann")
    expect claims() == ["0.00 10.00 ann", "40.00 50.00 bob"]

    _ = ask(ann, "move 10 12")
    _ = ask(bob, "narrow 45 50")
    expect claims() == ["0.00 20.00 ann", "45.00 50.00 bob"]
    expect ask(ann, "who") == run_command("who h").stdout.trim_end()

    ann.signal(:kill)
    _ = ask(bob, "quit")
    expect claims() == []
  })
}

test "a refusal names everybody who's in the way, and nobody else" with scenarios {
  with_hole(() => {
    _ann = start_session("0 10 --as ann")
    bob = start_session("10 20 --as bob")
    _cal = start_session("20 30 --as cal")
    _dee = start_session("30 40 --as dee")
    expect ask(bob, "remove 15")
      == "corelog: that needs 0.00-30.00, but ann holds 0.00-10.00 and cal holds 20.00-30.00"
  })
}

test "a refusal stands if the holder's card is damaged" with scenarios {
  with_hole(() => {
    _ann = start_session("0 10 --as ann")
    bob = start_session("10 20 --as bob")
    write_file("h/sessions/0", "?")
    expect ask(bob, "relabel 15 mud\nmove 10 8")
      == "corelog: that needs 0.00-20.00, but somebody else holds some of it"
    expect ask(bob, "show") == "rock  10.00  20.00  mud"
  })
}

test "a dead session's card never shows while its seat is being taken again" with scenarios {
  with_hole(() => {
    ann = start_session("0 10 --as ann")
    ann.signal(:kill)
    _ = ann.wait_for_exit(1s)
    (_, seen) =
      pause_at_each_operation(1m, () => run_command("edit h 20 30 --as bob"), () => claims())

    if seen is some(listed) { expect listed == [] or listed == ["20.00 30.00 bob"] }
  })
}

test "a widening that can't be posted is given back" with scenarios {
  with_hole(() => {
    ann = start_session("0 10 --as ann")
    set_disk_fault(:full)
    expect ask(ann, each("move 10 12", "widen 10 20")).contains("h/sessions/0")
    set_disk_fault(:ok)
    expect claims() == ["0.00 10.00 ann"]
    expect run_command("edit h 10 20").exit_code == 0
  })
}

test "whatever another program locks from some depth on, the cards are those of the open sessions"
    with Fs, Disk, FileInfo, FileControl = FakeDisk.new(), Process = unix.FakeProcess.new() {
  hole = Hole { folder: "h" }
  hole.set_up()
  _ = [Session.open(hole, "gone", stretch(0, 10)), Session.open(hole, "left", stretch(10, 20))]

  // The lock may end among the depths, just short of the seats, among them or beyond them.
  start = each(0, 999, 1000, deepest.units)
  end = each(
    deepest.units + 1,
    taken_byte(0) - 1,
    taken_byte(0),
    taken_byte(1),
    taken_byte(900),
    1 << 62,
  )
  mode = each(system.Lock.shared, system.Lock.exclusive)
  theirs = io.open_to_write(hole.lock_file())
  for at in start..end by 1 << 61 {
    expect Disk.lock(theirs.handle, at, min(end - at, 1 << 61), mode) is :done
  }

  expect active(hole) == []
  ann: Session? = Session.open(hole, "ann", stretch(0, 10)) catch _ { none }
  expect (ann is not none) == (start >= 1000 and end < taken_byte(0))
  expect active(hole).map(card => card.name) == if ann is none { [] } else { ["ann"] }
  _ = (take ann, take theirs)
}

test "a narrowing that can't be posted gives nothing up" with scenarios {
  with_hole(() => {
    ann = start_session("0 20 --as ann")
    set_disk_fault(:full)
    expect ask(ann, "narrow 0 10").contains("h/sessions/0")
    set_disk_fault(:ok)
    expect claims() == ["0.00 20.00 ann"]
    expect run_command("edit h 10 20").exit_code == 3

    expect ask(ann, "narrow 0 10") == "holding 0.00-10.00"
    expect claims() == ["0.00 10.00 ann"]
  })
}
