// Races, crashes and failing disks, with the real main on a simulated machine.
import io
import sim
import tasks
import server/scenarios {
  check_all_or_nothing, check_concurrent, power_loss, read_file, remove_file, run_command,
  set_disk_fault,
}
import ./scenes { ask, claims, first_log, pause_at_each_operation, saved, start_session, with_hole }

table Script    | command: Str   | input: Str {
  split_sand    | "edit h 0 10"  | "split 4\nsave\n"
  relabel_shale | "edit h 10 20" | "relabel 15 mud\nsave\n"
  move_down     | "edit h 0 10"  | "move 10 12\nsave\n"
  fill_gap      | "edit h 30 40" | "add 30 40 clay\nsave\n"
  sample_across | "edit h 15 20" | "sample 9 16 S1\nsave\n"
}

test "two inits at once on a new hole both succeed" with scenarios {
  with_hole(() => {
    // The pause is shorter than the 10 s that anybody waits for a turn at the log.
    (first, second) =
      pause_at_each_operation(5s, () => run_command("init new"), () => run_command("init new"))
    expect first.exit_code == 0 and run_command("edit new 0 10").exit_code == 0
    if second is some(result) { expect result.exit_code == 0 }
  })
}

test "an init that's cut off can be run again" with scenarios {
  with_hole(() => {
    simulate(() => {
      for _ in 0..2 { _ = run_command("init new") }
    })

    power_loss()
    expect run_command("init new").exit_code == 0 and run_command("edit new 0 10").exit_code == 0
  })
}

test "two sessions at once act as if one ran after the other" with scenarios {
  set_time_limit(120s)
  (first, second) = (each(Script.all), each(Script.all))
  with_hole(
    () => check_concurrent(
      first.command,
      second.command,
      reads: ["show h"],
      busy: ["that needs", "stuck"],
      first_input: first.input,
      second_input: second.input,
    )
  )
}

test "a save is all or nothing, whatever fails" with scenarios {
  with_hole(
    () => check_all_or_nothing(
      "edit h 0 10",
      input: "relabel 5 grit\nrelabel 10 mud\nsave\n",
      reads: ["show h", "who h"],
      ignored_files: ["h/sessions/0"],
    )
  )
}

test "adding a field undoes no save and no other field, and none undoes it" with scenarios {
  (other, input) = each(("edit h 0 10", "split 4\nsave\n"), ("fields h note", ""))
  with_hole(
    () => check_concurrent(
      "fields h colour",
      other,
      reads: ["show h", "fields h"],
      busy: ["stuck"],
      second_input: input,
    )
  )
}

test "adding fields is all or nothing, whatever fails" with scenarios {
  with_hole(() => check_all_or_nothing("fields h colour note", reads: ["show h", "fields h"]))
}

test "whatever fails, each save that was confirmed is kept" with scenarios {
  with_hole(() => {
    scripts = [("0 10", "5"), ("10 20", "15"), ("20 30", "25")]
    results = simulate(() => tasks.map_index(3, at => {
      (depths, inside) = scripts[at]
      run_command("edit h {depths}", input: "relabel {inside} mud\nsave\n")
    }))

    power_loss()
    lines = saved()
    expect lines.size == 4 and claims() == []
    for at, result in results {
      if result.stdout.contains("saved") { expect lines[at].ends_with("mud") }
    }
  })
}

// The commands that take a turn at the log.
table Writer | command: Str               | input: Str {
  save       | "edit h 40 50"             | "split 45\nsave\n"
  fields     | "fields h colour"          | ""
  rename     | "rename h basalt dolerite" | ""
}

test "a save, a new field or a rename waits its turn behind a stopped save, but not for long"
    with scenarios {
  set_time_limit(120s)
  with_hole(() => {
    writer = each(Writer.all)
    (line, count) = each(("split 4", 5), ("move 10 12", 4))
    (ann, waited) = pause_at_each_operation(
      1h,
      () => run_command("edit h 0 10", input: "{line}\nsave\n"),
      () => {
        began = Clock.monotonic()
        result = run_command(writer.command, input: writer.input)
        expect Clock.monotonic() - began < 11s
        result
      },
    )

    expect ann.exit_code == 0
    if waited is some(result) and result.exit_code != 0 {
      expect result.exit_code == 3 and result.stderr.contains("another save has been stuck")
      expect result.stdout == if writer is :save { "holding 40.00-50.00\n" } else { "" }
    }

    // The log has ann's edit, and has the other change just if that wasn't refused.
    finished: Writer? = if waited?.exit_code == 0 { writer } else { none }
    lines = saved()
    expect lines.size == if finished == :save { count + 1 } else { count }
    expect lines.has("rock 20.00 30.00 {if finished == :rename { "dolerite" } else { "basalt" }}")
    expect run_command("fields h").stdout
      == if finished == :fields { "colour\n" } else { "no fields\n" }
  })
}

test "a session whose lock file is replaced can save, but not edit or undo" with scenarios {
  with_hole(() => {
    ann = start_session("0 10")
    bob = start_session("10 20")
    expect ask(ann, "split 4") == "" and ask(bob, "split 14") == ""
    remove_file("h/depths.lock")
    expect run_command("edit h 0 10").exit_code == 2

    expect run_command("init h").exit_code == 0
    expect run_command("edit h 0 10", input: "relabel 5 grit\nsave\n").exit_code == 0
    expect ask(bob, each("split 16", "widen 20 30")).contains("the lock file was removed")
    expect ask(bob, "save") == "saved"
    expect ask(ann, "save").contains("was changed in the saved log")
    expect saved()[..3]
      == ["rock 0.00 10.00 grit", "rock 10.00 14.00 shale", "rock 14.00 20.00 shale"]
  })
}

test "a session whose lock file is replaced can't save into a new sample, or move a new contact"
    with scenarios {
  with_hole(() => {
    (mine, theirs, entry) = each(
      ("relabel 25 tuff", "sample 29 31 S1", "sample 29.00-31.00 S1"),
      ("move 30 29", "add 30 40 clay", "rock 30.00-40.00 clay"),
    )

    ann = start_session("20 31")
    expect ask(ann, mine) == ""
    remove_file("h/depths.lock")
    expect run_command("init h").exit_code == 0
    expect run_command("edit h 29 40", input: "{theirs}\nsave\n").exit_code == 0

    expect ask(ann, "save")
      == "corelog: {entry} was changed in the saved log while it was being edited here"
    expect saved()[2] == "rock 20.00 30.00 basalt"
  })
}

test "a session whose lock file is replaced can't save into depths that are held in the new one"
    with scenarios {
  with_hole(() => {
    ann = start_session("0 20 --as ann")
    expect ask(ann, "move 10 12") == ""
    remove_file("h/depths.lock")
    expect run_command("init h").exit_code == 0
    bob = start_session("10 30 --as bob")
    expect ask(bob, "relabel 25 tuff") == ""

    expect ask(ann, "save") == "corelog: that needs 0.00-20.00, but bob holds 10.00-30.00"
    expect read_file("h/log.csv") == first_log
    expect ask(bob, "save\nquit") == "saved" and ask(ann, "save") == "saved"
    expect saved()[..3]
      == ["rock 0.00 12.00 sand", "rock 12.00 20.00 shale", "rock 20.00 30.00 tuff"]
  })
}

test "a session whose lock file is replaced holds its depths in the new one all through its save"
    with scenarios {
  with_hole(() => {
    ann = start_session("0 10")
    expect ask(ann, "split 4") == ""
    remove_file("h/depths.lock")
    expect ask(ann, "save") == "corelog: \"h/depths.lock\": no such file or folder"
    expect run_command("init h").exit_code == 0

    (_, seen) = pause_at_each_operation(
      1m,
      () => ask(ann, "save"),
      () => {
        bob = scenarios.start_command("edit h 0 10")
        scenarios.wait(1s)
        (bob.exit_code(), read_file("h/log.csv"))
      },
    )

    // If he got the depths, the log has stayed as he found it. Otherwise her save went through.
    scenarios.wait(1s)
    if seen is some((none, found)) {
      expect read_file("h/log.csv") == found
    } else {
      expect saved().size == 5
    }
  })
}

test "a session whose lock file is replaced can't put its card over its seat's new owner's"
    with scenarios {
  with_hole(() => {
    ann = start_session("0 20 --as ann")
    remove_file("h/depths.lock")
    expect run_command("init h").exit_code == 0
    _bob = start_session("40 50 --as bob")
    said = ask(ann, "narrow 0 10")
    expect claims() == ["40.00 50.00 bob"]
    expect said.contains("the lock file was removed")
  })
}

// Moves the hole h aside, and gives its name to a new hole.
fn swap_holes() {
  expect run_command("init other").exit_code == 0
  io.rename("h", "aside")
  io.rename("other", "h")
}

test "a session doesn't save into another hole that has been given its hole's name" with scenarios {
  with_hole(() => {
    ann = start_session("30 40")
    expect ask(ann, "add 30 40 clay") == ""
    swap_holes()
    said = ask(ann, "save")
    expect saved() == ["nothing is logged"]
    expect said.contains("the hole's folder was moved or replaced")
  })
}

test "no command takes another hole for its own, and the edits last until that's back"
    with scenarios {
  with_hole(() => {
    ann = start_session("20 50")
    (line, count) = each(("add 30 40 clay", 5), ("remove 45", 3))
    _ = ask(ann, line)
    swap_holes()
    said = ask(ann, each("save", "chart", "who", "split 25", "widen 0 50"))
    expect saved() == ["nothing is logged"] and claims() == []
    expect said == "corelog: the hole's folder was moved or replaced; put it back to go on"

    io.rename("h", "other")
    io.rename("aside", "h")
    expect ask(ann, "save") == "saved" and saved().size == count
  })
}
