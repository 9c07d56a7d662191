import sim
import server/scenarios { run_command, set_disk_fault, write_file }
import ./scenes { ask, claims, start_session, with_hole }

test "who follows each claim as it widens, narrows and ends" with scenarios {
  with_hole(() => {
    bob = start_session("40 50 --as bob")
    ann = start_session("0 10 --as ann")
    expect claims() == ["0.00 10.00 ann", "40.00 50.00 bob"]

    _ = ask(ann, "move 10 12")
    _ = ask(bob, "narrow 45 50")
    expect claims() == ["0.00 20.00 ann", "45.00 50.00 bob"]
    expect ask(ann, "who") == run_command("who h").stdout.trim_end()

    ann.signal(:kill)
    _ = ask(bob, "quit")
    expect claims() == []
  })
}

test "a refusal names everybody who's in the way, and nobody else" with scenarios {
  with_hole(() => {
    _ann = start_session("0 10 --as ann")
    bob = start_session("10 20 --as bob")
    _cal = start_session("20 30 --as cal")
    _dee = start_session("30 40 --as dee")
    expect ask(bob, "remove 15")
      == "corelog: that needs 0.00-30.00, but ann holds 0.00-10.00 and cal holds 20.00-30.00"
  })
}

test "a refusal stands if the holder's card is damaged" with scenarios {
  with_hole(() => {
    _ann = start_session("0 10 --as ann")
    bob = start_session("10 20 --as bob")
    write_file("h/sessions/0", "?")
    expect ask(bob, "relabel 15 mud\nmove 10 8")
      == "corelog: that needs 0.00-20.00, but somebody else holds some of it"
    expect ask(bob, "show") == "rock  10.00  20.00  mud"
  })
}

test "a dead session's card never shows while its seat is being taken again" with scenarios {
  with_hole(() => {
    ann = start_session("0 10 --as ann")
    ann.signal(:kill)
    _ = ann.wait_for_exit(1s)
    operation = each(1..=40)
    (_, seen) = sim.pause_at_file_operation(
      operation,
      1m,
      () => run_command("edit h 20 30 --as bob"),
      _ => claims(),
    )

    if seen is some(listed) { expect listed == [] or listed == ["20.00 30.00 bob"] }
    if operation == 40 { expect seen is none }  // So no operation was left out.
  })
}

test "a widening that can't be posted is given back" with scenarios {
  with_hole(() => {
    ann = start_session("0 10 --as ann")
    set_disk_fault(:full)
    expect ask(ann, each("move 10 12", "widen 10 20")).contains("h/sessions/0")
    set_disk_fault(:ok)
    expect claims() == ["0.00 10.00 ann"]
    expect run_command("edit h 10 20").exit_code == 0
  })
}
