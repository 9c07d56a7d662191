// What a session says and keeps when a save fails, with the real main on a simulated machine.
import io
import sim
import server/scenarios {
  main_host, power_loss, read_file, remove_file, run_command, set_disk_fault, write_file,
}
import ./holes { TurnFailed }
import ./scenes {
  ask, dropped, first_log, pause_at_each_operation, saved, start_session, with_hole,
}

const warning = "may have been saved, so look at the log before typing them again"
const warned_and_dropped = "corelog: a save failed, but some of these edits {warning}\n{dropped}"

test "edits that a failed save put in the log aren't just called dropped" with scenarios {
  with_hole(() => {
    write_file(
      "h/log.csv",
      "kind,from,to,label\nrock,0,10,clay\nrock,10,20,basalt\nrock,20,30,sand\n",
    )
    set_disk_fault(:error_after(1))
    result = run_command("edit h 0 30", input: "remove 5\nmove 10 0\nsave\n")
    set_disk_fault(:ok)
    expect saved() == ["rock 0.00 20.00 basalt", "rock 20.00 30.00 sand"]
    expect result.exit_code == 2 and result.stdout == "holding 0.00-30.00\n"

    (failure, rest) = result.stderr.cut('\n')
    expect failure.starts_with("corelog: \"h/log.csv\": ")
      and failure.ends_with("; the edits {warning}")
    expect rest == "corelog: stopped at line 3\n{warned_and_dropped}remove 5\nmove 10 0\n"
  })
}

// The session has ended, and its one edit was `remove 5`.
fn expect_true_ending(stderr: Str) {
  if read_file("h/log.csv") == first_log {
    expect stderr.ends_with("{dropped}remove 5\n")
  } else if stderr.contains("dropped") {
    expect stderr.ends_with("{warned_and_dropped}remove 5\n")
  }
}

test "whichever call of a save fails, no edit in the log is dropped without a warning"
    with scenarios {
  with_hole(() => {
    ann = start_session("0 20")
    expect ask(ann, "remove 5") == ""

    // The disk fails once, or else goes on failing, so that the log can't be looked at.
    (good_calls, more_failures) = (each(0..=40), each(0, 20))
    main_host().edit_disk(disk => {
      disk.failing_calls = [good_calls][..] + List.filled(more_failures, 0)
    })

    said = ask(ann, "save")
    unused = main_host().edit_disk(disk => replace(edit disk.failing_calls, []))
    if good_calls == 40 { expect unused.size == 1 + more_failures }  // So no call was left out.

    if read_file("h/log.csv") != first_log {
      expect said.starts_with("saved") or said.contains(warning)
    } else if more_failures == 0 {
      expect not said.contains(warning)
    }

    ann.close_input()
    expect ann.wait_for_exit(1s) is not none
    expect_true_ending(ann.stderr())
  })
}

test "whenever a signal comes in a failing save, no edit in the log is dropped without a warning"
    with scenarios {
  with_hole(() => {
    ann = start_session("0 20")
    expect ask(ann, "remove 5") == ""
    set_disk_fault(:error_after(1), optional: true)
    (_, signaled) = pause_at_each_operation(10ms, () => ask(ann, "save"), () => ann.signal(:term))
    set_disk_fault(:ok)

    if signaled is not none {
      expect ann.exit_code() == 143
      expect_true_ending(ann.stderr())
    }
  })
}

test "the warning is repeated for just as long as those edits are listed" with scenarios {
  with_hole(() => {
    ann = start_session("0 20")
    set_disk_fault(:error_after(1))
    expect ask(ann, "remove 5\nsave").contains(warning)
    set_disk_fault(:ok)

    (line, is_listed) = each(
      ("show", true),
      ("quit", true),
      ("split 99", true),
      ("save\nsplit 15", false),
      ("revert\nsplit 15", false),
      ("split 15", false),
    )
    _ = ask(ann, line)
    said_before = ann.stderr().size
    ann.close_input()
    expect ann.wait_for_exit(1s) == 2
    expect ann.stderr()[said_before..]
      == if is_listed { "{warned_and_dropped}remove 5\n" } else { "{dropped}split 15\n" }
  })
}

test "a later save that's refused doesn't warn, or take the warning back" with scenarios {
  with_hole(() => {
    ann = start_session("0 20")
    set_disk_fault(:error_after(1))
    expect ask(ann, "remove 5\nsave").contains(warning)
    set_disk_fault(:ok)

    write_file("h/log.csv", each(first_log.replace("sand", "silt"), "rubbish"))
    said = ask(ann, "save")
    expect said.starts_with("corelog: ") and not said.contains(warning)
    ann.close_input()
    expect ann.wait_for_exit(1s) == 2 and ann.stderr().ends_with("{warned_and_dropped}remove 5\n")
  })
}

test "a busy save only says that nothing was saved if that's certain" {
  busy = TurnFailed { cause: io.error("h/log.csv", :busy), was_writing: true }
  expect "{busy}" == "another save has been stuck for 10s, so nothing was saved"

  in_doubt = TurnFailed { ..busy, may_be_saved: true }
  expect in_doubt.is_busy() and "{in_doubt}" == "{busy.cause}; the edits {warning}"
}

test "after a full disk, the edits can still be saved" with scenarios {
  with_hole(() => {
    ann = start_session("0 10")
    expect ask(ann, "split 4") == ""
    set_disk_fault(:full)
    expect ask(ann, "save").starts_with("corelog: \"h/log.csv\"")
    expect read_file("h/log.csv") == first_log

    set_disk_fault(:ok)
    expect ask(ann, "save") == "saved"
    expect saved().size == 5
  })
}

test "after a save fails at any sync, the session can go on and lose nothing" with scenarios {
  with_hole(() => {
    ann = start_session("0 10")
    expect ask(ann, "split 4") == ""
    good_syncs = each(0..=2)
    set_disk_fault(:error_after(good_syncs), optional: good_syncs == 2)
    expect (ask(ann, "save") == "saved") == (good_syncs == 2)  // So no sync was left out.

    // The second sync comes after the rename, so the file has the split though the save failed.
    set_disk_fault(:ok)
    expect saved().size == if good_syncs == 0 { 4 } else { 5 }
    expect run_command("edit h 10 20", input: "relabel 15 mud\nsave\n").exit_code == 0
    expect ask(ann, "relabel 2 grit\nsave") == "saved"

    power_loss()
    expect saved()[..3] == ["rock 0.00 4.00 grit", "rock 4.00 10.00 sand", "rock 10.00 20.00 mud"]
  })
}

test "a save that's tried again is durable, even if it finds nothing left to write" with scenarios {
  with_hole(() => {
    ann = start_session("0 10")
    expect ask(ann, "split 4") == ""
    set_disk_fault(:error_after(1))
    expect ask(ann, "save") != "saved" and saved().size == 5
    set_disk_fault(:ok)
    expect ask(ann, "save") == "saved"

    power_loss()
    expect saved().size == 5
  })
}

test "a save doesn't start a new log if the old one has gone" with scenarios {
  with_hole(() => {
    ann = start_session("0 10")
    expect ask(ann, "split 4") == ""
    remove_file("h/log.csv")
    expect ask(ann, "save") == "corelog: \"h/log.csv\": no such file or folder"
    expect read_file("h/log.csv") is none
  })
}

test "the list of edits starts again when a failed save turns out to be in the log" with scenarios {
  with_hole(() => {
    ann = start_session("0 10")
    expect ask(ann, "split 4") == ""
    set_disk_fault(:error_after(1))
    expect ask(ann, "save") != "saved" and saved().size == 5
    set_disk_fault(:ok)
    expect ask(ann, "unsaved") == "split 4"

    (line, listed) = each(
      ("split 2", "split 2"),
      ("join 4", "join 4"),
      ("split 0", "nothing is unsaved"),
      ("chart", "nothing is unsaved"),
    )

    _ = ask(ann, line)
    expect ask(ann, "unsaved") == listed
  })
}

type Trouble = conflict | full_disk | damaged_log | missing_log | moved_folder | missing_lock

test "a session that can't save still lists its edits" with scenarios {
  with_hole(() => {
    ann = start_session("0 40")
    expect ask(ann, "relabel 5 grit\nadd 30 34 clay") == ""
    match each(Trouble.all) {
      :conflict => write_file("h/log.csv", first_log.replace("sand", "silt"))
      :full_disk => set_disk_fault(:full)
      :damaged_log => write_file("h/log.csv", "rubbish")
      :missing_log => remove_file("h/log.csv")
      :moved_folder => io.rename("h", "aside")
      :missing_lock => remove_file("h/depths.lock")
    }

    expect ask(ann, "save").starts_with("corelog: ")
    expect ask(ann, "unsaved") == "relabel 5 grit\nadd 30 34 clay"
  })
}

test "after a conflict, the lines that are still wanted can be pasted back" with scenarios {
  with_hole(() => {
    ann = start_session("0 40")
    expect ask(ann, "relabel 5 grit\nadd 30 34 clay\nadd 34 40 tuff") == ""
    write_file("h/log.csv", first_log.replace("sand", "silt"))
    expect ask(ann, "save").contains("was changed in the saved log")

    wanted = ask(ann, "unsaved").lines()[1..].join("\n")
    expect ask(ann, "revert\n{wanted}\nsave") == "saved"
    expect saved()[0] == "rock 0.00 10.00 silt"
    expect saved()[3..5] == ["rock 30.00 34.00 clay", "rock 34.00 40.00 tuff"]
  })
}
