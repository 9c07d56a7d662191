import server/scenarios { CommandResult, read_file, run_command, start_command, write_file }
import ./scenes { ask, first_log, saved, start_session, with_hole }

test "neighbors edit at once, and each save keeps the other's" with scenarios {
  with_hole(() => {
    ann = start_session("0 10 --as ann")
    bob = start_session("10 20 --as bob")
    expect ask(ann, "split 4") == "" and ask(bob, "relabel 15 mud") == ""
    expect read_file("h/log.csv") == first_log

    expect ask(bob, "save") == "saved" and ask(ann, "save") == "saved"
    expect saved()[..3] == ["rock 0.00 4.00 sand", "rock 4.00 10.00 sand", "rock 10.00 20.00 mud"]
  })
}

test "held depths can't be claimed until their session ends, however it ends" with scenarios {
  with_hole(() => {
    ann = start_session("0 10 --as ann")
    expect run_command("edit h 9.99 20") == CommandResult {
      exit_code: 3,
      stderr: "corelog: that needs 9.99-20.00, but ann holds 0.00-10.00\n",
    }

    if each(true, false) { ann.signal(:kill) } else { ann.type_text("quit\n") }
    expect ann.wait_for_exit(1s) is not none
    expect run_command("edit h 9.99 20") == CommandResult { stdout: "holding 9.99-20.00\n" }
  })
}

test "quit doesn't drop unsaved edits, but revert does" with scenarios {
  with_hole(() => {
    ann = start_session("0 10 --as ann")
    expect ask(ann, "relabel 5 grit\nshow") == "rock  0.00  10.00  grit"
    expect ask(ann, "quit") == "corelog: there are unsaved edits; save or revert them first"
    expect ask(ann, "revert\nshow\nquit") == "rock  0.00  10.00  sand"
    expect ann.exit_code() == 1  // A line was refused, and this isn't a terminal.
  })
}

test "a script that's refused, or doesn't save, changes nothing and fails" with scenarios {
  with_hole(() => {
    (input, message) = each(
      (
        "split 4\nsplit 4\nsave\n",
        "corelog: there's already a boundary at 4.00\ncorelog: stopped at line 2\n",
      ),
      ("split 4\n", ""),
    )

    expect run_command("edit h 0 10", input: input) == CommandResult {
      exit_code: 1,
      stdout: "holding 0.00-10.00\n",
      stderr: "{message}corelog: the unsaved edits were dropped\nsplit 4\n",
    }

    expect read_file("h/log.csv") == first_log
  })
}

test "a script that keeps going saves the rest, and still fails" with scenarios {
  with_hole(() => {
    _bob = start_session("10 20 --as bob")
    result = run_command("edit h 0 10 --keep-going", input: "move 10 12\nsplit 4\nsave\n")
    expect result.exit_code == 3 and saved()[0] == "rock 0.00 4.00 sand"
  })
}

test "at a terminal there's a prompt, and a refusal doesn't end the session" with scenarios {
  with_hole(() => {
    ann = start_command("edit h 0 10", has_terminal: true)
    expect ask(ann, "split 0").contains("there's already a boundary at 0.00")
    expect ask(ann, "split 4").contains("0.00-10.00 (unsaved)>")
    expect ask(ann, "save\nquit").contains("saved") and ann.exit_code() == 0
  })
}

test "a change that was made by hand is merged, or else the save is refused" with scenarios {
  with_hole(() => {
    ann = start_session("0 10 --as ann")
    expect ask(ann, "split 4") == ""
    write_file("h/log.csv", first_log.replace("sand", "grit"))
    expect ask(ann, "save").contains("rock 0.00-10.00 sand was changed in the saved log")
    expect saved()[0] == "rock 0.00 10.00 grit"

    write_file("h/log.csv", first_log.replace("shale", "mud"))
    expect ask(ann, "save") == "saved"
    expect saved()[..3] == ["rock 0.00 4.00 sand", "rock 4.00 10.00 sand", "rock 10.00 20.00 mud"]
  })
}

test "a sample that's moved by hand is only a conflict if it still lies over the edited rock"
    with scenarios {
  with_hole(() => {
    write_file("h/log.csv", "{first_log}sample,8,12,S1\n")
    ann = start_session("0 12")
    expect ask(ann, "relabel 5 grit") == ""
    write_file("h/log.csv", "{first_log}sample,8,13,S1\n")
    expect ask(ann, "save").contains("sample 8.00-13.00 S1 was changed in the saved log")

    write_file("h/log.csv", "{first_log}sample,11,12,S1\n")
    expect ask(ann, "save") == "saved"
    expect saved()[0] == "rock 0.00 10.00 grit" and saved()[4] == "sample 11.00 12.00 S1"
  })
}

test "a removal isn't called saved when its entry was only changed by hand" with scenarios {
  with_hole(() => {
    (line, was, now, entry) = each(
      ("remove 45", "granite", "gneiss", "rock 40.00-50.00 granite"),
      ("unsample 3", "2,4", "2,5", "sample 2.00-4.00 S1"),
    )

    sampled = "{first_log}sample,2,4,S1\n"
    write_file("h/log.csv", sampled)
    ann = start_session("0 60")
    expect ask(ann, line) == ""
    write_file("h/log.csv", sampled.replace(was, now))
    expect ask(ann, each("save", "split 15"))
      == "corelog: {entry} was changed in the saved log while it was being edited here"

    write_file("h/log.csv", sampled)
    expect ask(ann, "save") == "saved" and saved().size == 4
  })
}

test "moving a shared boundary widens the claim over a free neighbor" with scenarios {
  with_hole(() => {
    ann = start_session("0 10 --as ann")
    expect ask(ann, "move 10 12") == "holding 0.00-20.00"
    expect run_command("edit h 19 20").exit_code == 3

    expect ask(ann, "narrow 0 12").contains("there are unsaved edits")
    expect ask(ann, "save\nnarrow 0 12") == "saved\nholding 0.00-12.00"
    expect run_command("edit h 12 20").exit_code == 0
    expect saved()[..2] == ["rock 0.00 12.00 sand", "rock 12.00 20.00 shale"]
  })
}

test "two sessions that widen toward each other are refused, and keep what they had"
    with scenarios {
  with_hole(() => {
    ann = start_session("0 10 --as ann")
    bob = start_session("10 20 --as bob")
    expect ask(ann, "relabel 5 grit") == "" and ask(bob, "relabel 15 mud") == ""
    expect ask(ann, "move 10 12") == "corelog: that needs 0.00-20.00, but bob holds 10.00-20.00"
    expect ask(bob, "move 10 8") == "corelog: that needs 0.00-20.00, but ann holds 0.00-10.00"

    // Once one gives way, the other works with what he saved.
    expect ask(bob, "save\nquit") == "saved"
    expect ask(ann, "move 10 12\nsave") == "holding 0.00-20.00\nsaved"
    expect saved()[..2] == ["rock 0.00 12.00 grit", "rock 12.00 20.00 mud"]
  })
}

test "a sample that crosses into a neighbor's claim guards the rock on both sides" with scenarios {
  with_hole(() => {
    expect run_command("edit h 0 10", input: "sample 9 11 S1\nsave\n").exit_code == 0
    ann = start_session("0 10 --as ann")
    bob = start_session("10 20 --as bob")
    expect ask(ann, each("relabel 5 grit", "unsample 9", "resample 9 8 10"))
      == "corelog: that needs 0.00-11.00, but bob holds 10.00-20.00"
    expect ask(bob, "split 15") == "corelog: that needs 9.00-20.00, but ann holds 0.00-10.00"

    expect ask(bob, "narrow 11 20") == "holding 11.00-20.00"
    expect ask(ann, "relabel 5 grit") == "holding 0.00-11.00"
  })
}

test "a boundary stays put while the interval beyond it is somebody's unsaved work" with scenarios {
  with_hole(() => {
    ann = start_session("20 30 --as ann")
    bob = start_session("30 40 --as bob")
    expect ask(bob, "add 30 40 clay") == ""
    expect ask(ann, "move 30 29") == "corelog: that needs 20.00-30.01, but bob holds 30.00-40.00"
    expect ask(ann, "move 30 30\nquit") == ""  // That moves nothing, so it needs nothing of bob's.
  })
}

test "a claim doesn't grow for a mistyped depth, or by narrowing" with scenarios {
  with_hole(() => {
    ann = start_session("0 10 --as ann")
    expect ask(ann, "split 45")
      == "corelog: that's outside your claim on 0.00-10.00; widen it first"
    expect ask(ann, "narrow 5 15").contains("can only narrow to depths inside it")
    expect ask(ann, "widen 40 50\nsplit 45") == "holding 0.00-50.00"
  })
}

test "the gap's first centimeter is held until the moved boundary is saved" with scenarios {
  with_hole(() => {
    ann = start_session("20 30 --as ann")
    expect ask(ann, "move 30 29") == "holding 20.00-30.01"
    expect ask(ann, "narrow 20 30").contains("there are unsaved edits")
    expect run_command("edit h 30 40").exit_code == 3

    expect ask(ann, "save\nnarrow 20 29") == "saved\nholding 20.00-29.00"
    expect run_command("edit h 29 40").exit_code == 0
  })
}
