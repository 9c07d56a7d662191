// The list of unsaved edits, with the real main on a simulated machine.
import sim
import server/scenarios {
  CommandResult, power_loss, read_file, remove_file, run_command, set_disk_fault, start_command,
  write_file,
}
import ./scenes {
  ask, dropped, first_log, pause_at_each_operation, saved, start_session, with_hole,
}

test "unsaved lists each accepted edit as it was typed, and no other line" with scenarios {
  with_hole(() => {
    edits = """
      add 30 40.0 red clay
      split 04
      join 10 grit
      relabel 2 sand
      move 40 41.50
      remove 25
      sample 1 2 RC #1
      resample 1 1 3
      unsample 2
      """

    ann = start_session("0 60")
    for line in edits.lines() {
      expect ask(ann, " {line.replace(" ", " \t ")} \r") == ""
      _ = ask(ann, "\n# a note\nsplit 0\nsplit 99\nspilt 5\nwiden 0 61\nshow\nchart\nunsaved\nquit")
    }

    expect ask(ann, "unsaved") == edits
    expect ask(ann, "help").contains("\nunsaved ")
    expect ask(ann, "unsaved all") == "corelog: usage: unsaved"
  })
}

test "an edit that's refused for somebody else's depths isn't listed" with scenarios {
  with_hole(() => {
    ann = start_session("0 10")
    bob = start_session("10 20")
    _ = ask(ann, "split 4\nmove 10 12")
    expect ask(bob, "split 14\nsave") == "saved"
    expect ask(ann, "chart").contains("14.00") and ask(ann, "unsaved") == "split 4"
  })
}

test "the list starts again whenever nothing is unsaved" with scenarios {
  with_hole(() => {
    ann = start_session("0 10")
    _ = ask(ann, each("relabel 5 sand", "split 4\nsave", "split 4\nrevert", "split 4\njoin 4"))
    if each(true, false) { expect ask(ann, "unsaved") == "nothing is unsaved" }
    expect ask(ann, "split 2\nunsaved") == "split 2"
  })
}

test "the list can be replayed whatever a neighbor has logged since" with scenarios {
  with_hole(() => {
    ann = start_session("20 30")
    listed = ask(ann, "split 25\nmove 25 25\nmove 30 30\nunsaved")
    ann.signal(:kill)
    bob = start_session("30 40")
    expect ask(bob, "add 30 40 clay\nsave") == "saved"

    expect run_command("edit h 20 30", input: "{listed}\nsave\n")
      == CommandResult { stdout: "holding 20.00-30.00\nsaved\n" }
    expect listed == "split 25\nmove 25 25"
  })
}

test "a script that stops says where, and lists what it dropped" with scenarios {
  with_hole(() => {
    script = """
      add 0 12 laterite
      save
      add 12 30 saprolite
      add 30 34 clay
      ad 34 60 basalt
      save
      """

    expect run_command("init DH1").exit_code == 0
    expect run_command("edit DH1 0 60", input: script) == CommandResult {
      exit_code: 1,
      stdout: "holding 0.00-60.00\nsaved\n",
      stderr: """
        corelog: there's no command called ad; try help
        corelog: stopped at line 5
        corelog: the unsaved edits were dropped
        add 12 30 saprolite
        add 30 34 clay

        """,
    }
  })
}

test "Ctrl-C at a terminal lists what it dropped" with scenarios {
  with_hole(() => {
    ann = start_command("edit h 0 10", has_terminal: true)
    _ = ask(ann, "split 4")
    ann.signal(:int)
    expect ann.wait_for_exit(100ms) == 130
    expect "{ann.stdout()}{ann.stderr()}".ends_with("the unsaved edits were dropped\nsplit 4\n")
  })
}

type Mode = script | keep_going | terminal
type Way = refusal | end_of_input | closed_output | ctrl_c | terminated

test "however a session ends, it lists what's unsaved and nothing else" with scenarios {
  with_hole(() => {
    (mode, way, has_edits) = (each(Mode.all), each(Way.all), each(true, false))
    ann = start_command(
      if mode is :keep_going { "edit h 0 10 --keep-going" } else { "edit h 0 10" },
      has_piped_output: mode is :terminal,
      has_terminal: mode is :terminal,
    )

    _ = ask(
      ann,
      "split 2\nsave\n\n# tray 9\nsplit  4\n{if has_edits { "split 6" } else { "join 4" }}",
    )
    match way {
      :refusal => _ = ask(ann, "split 2")
      :end_of_input => {}
      :closed_output => {
        ann.close_output()
        _ = ask(ann, "show")
      }
      :ctrl_c => ann.signal(:int)
      :terminated => ann.signal(:term)
    }

    // Only a script ends at a refusal, and --keep-going carries on past a closed output too.
    is_over = match way {
      :refusal => mode is :script
      :end_of_input => false
      :closed_output => mode is not :keep_going
      :ctrl_c | :terminated => true
    }

    expect (ann.wait_for_exit(100ms) is not none) == is_over
    ann.close_input()
    expect ann.wait_for_exit(100ms) == match way {
      :refusal => if has_edits or mode is not :terminal { 1 } else { 0 }
      :end_of_input => if has_edits { 1 } else { 0 }
      :closed_output => 2
      :ctrl_c => 130
      :terminated => 143
    }

    closed = "corelog: \"standard output\": it's closed\n"
    var said = match way {
      :refusal => "corelog: there's already a boundary at 2.00\n"
      // The prompt fails too.
      :closed_output => closed.repeat(if mode is :terminal { 2 } else { 1 })
      else => ""
    }

    if mode is :script and way is :refusal | :closed_output {
      said.add("corelog: stopped at line 7\n")
    }

    if has_edits { said.add("{dropped}split 4\nsplit 6\n") }

    expect ann.stderr() == said
    expect saved().size == 5
  })
}

test "whenever a signal comes, each edit that was made is either saved or listed" with scenarios {
  with_hole(() => {
    ann = start_session("0 10")
    expect ask(ann, "split 4") == ""
    (_, signaled) =
      pause_at_each_operation(10ms, () => ask(ann, "move 10 12\nsave"), () => ann.signal(:term))

    if signaled is not none { expect ann.exit_code() == 143 }
    if read_file("h/log.csv") == first_log {
      expect ann.stderr() == "{dropped}split 4\n"
        or ann.stderr() == "{dropped}split 4\nmove 10 12\n"
    } else {
      power_loss()
      expect ann.stderr() == "" and saved()[1] == "rock 4.00 12.00 sand"
    }
  })
}

test "a signal doesn't wait for a save's turn" with scenarios {
  with_hole(() => {
    (_, tried) = pause_at_each_operation(
      1h,
      () => run_command("edit h 40 50", input: "split 45\nsave\n"),
      () => {
        ann = start_session("0 10")
        said = ask(ann, "split 4\nsave")
        ann.signal(:int)
        expect ann.wait_for_exit(100ms) == 130
        expect ann.stderr() == if said == "saved" { "" } else { "{dropped}split 4\n" }
      },
    )
  })
}

test "revert drops the edits even when the log is damaged, so that quit works" with scenarios {
  with_hole(() => {
    ann = start_session("0 10")
    expect ask(ann, "split 4") == ""
    write_file("h/log.csv", "rubbish")
    expect ask(ann, "revert").starts_with("corelog: the log can't be read")
    expect ask(ann, "unsaved\nquit") == "nothing is unsaved" and ann.exit_code() == 2
  })
}

test "a day of scripts on one hole" with scenarios {
  with_hole(() => {
    write_file("h/log.csv", "kind,from,to,label\nrock,0,12,laterite\n")
    expect run_command(
      "edit h 0 60",
      input: "add 12 30 saprolite\nsave\n\n# tray 9\nadd 30 34 clay\nad 34 60 basalt\nsave\n",
    )
      == CommandResult {
        exit_code: 1,
        stdout: "holding 0.00-60.00\nsaved\n",
        stderr: "corelog: there's no command called ad; try help\ncorelog: stopped at line 6\n"
          + "{dropped}add 30 34 clay\n",
      }

    expect run_command("edit h 0 60", input: "add 30 34 clay\nadd 33 60 basalt\nsave\n")
      == CommandResult {
        exit_code: 1,
        stdout: "holding 0.00-60.00\n",
        stderr: "corelog: rock 33.00-60.00 basalt overlaps rock 30.00-34.00 clay\n"
          + "corelog: stopped at line 2\n{dropped}add 30 34 clay\n",
      }

    expect run_command(
      "edit h 0 12 --keep-going",
      input: "unsaved\nmove  12   13.5\nsplit 99\nwiden 0 31\nsample 28 36 RC  1042\n"
        + "unsaved\nsave\nunsaved\n",
    )
      == CommandResult {
        exit_code: 1,
        stdout: "holding 0.00-12.00\nnothing is unsaved\n"
          + "holding 0.00-30.00\nholding 0.00-31.00\nholding 0.00-36.00\n"
          + "move 12 13.5\nsample 28 36 RC 1042\nsaved\nnothing is unsaved\n",
        stderr: "corelog: that's outside your claim on 0.00-30.00; widen it first\n",
      }

    expect run_command(
      "edit h 0 13.5",
      input: "split 5\nunsaved\njoin 5\nunsaved\nrelabel 5 ferricrete\nsplit 2.50\njoin 2.5\n"
        + "unsaved\nrevert\nunsaved\nquit\n",
    )
      == CommandResult {
        stdout: "holding 0.00-13.50\nsplit 5\nnothing is unsaved\n"
          + "relabel 5 ferricrete\nsplit 2.50\njoin 2.5\nnothing is unsaved\n",
      }

    expect run_command("edit h 28 36", input: "resample 30 29 35\n") == CommandResult {
      exit_code: 1,
      stdout: "holding 28.00-36.00\n",
      stderr: "{dropped}resample 30 29 35\n",
    }

    expect run_command("edit h 0 5", input: "unsaved\nsplit 200\nunsaved\n") == CommandResult {
      exit_code: 1,
      stdout: "holding 0.00-5.00\nnothing is unsaved\n",
      stderr: "corelog: that's outside your claim on 0.00-5.00; widen it first\n"
        + "corelog: stopped at line 2\n",
    }

    expect saved()
      == ["rock 0.00 13.50 laterite", "rock 13.50 30.00 saprolite", "sample 28.00 36.00 RC 1042"]
  })
}
