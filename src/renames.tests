// Renaming a rock, with the real main on a simulated machine.
import sim
import server/scenarios {
  CommandResult, check_all_or_nothing, check_concurrent, read_file, remove_file, run_command,
  start_command, write_file,
}
import ./scenes { ask, first_log, pause_at_each_operation, saved, start_session, with_hole }

// Expects a refusal that says `message`, prints nothing and leaves the log alone.
fn expect_refusal(command: Str, exit_code: u8, message: Str) {
  before = read_file("h/log.csv")
  result = run_command(command)
  expect result.exit_code == exit_code and result.stdout == "" and result.stderr.contains(message)
  expect read_file("h/log.csv") == before
}

test "a rock is renamed all through a hole, and nothing else is" with scenarios {
  with_hole(() => {
    imported = """
      kind,from,to,label,colour,note
      rock,0,12,laterite,red brown,
      rock,12,30,basalt,green,
      rock,30,41.5,dolerite,green,
      rock,41.5,50,basalt breccia,,basalt
      rock,50,60,basalt,,"fresh,  0.50"
      rock,64,70,Basalt,,
      rock,70,80,basalt,grey,basalt
      sample,28,36,RC1042,,0.50
      sample,72,73,basalt,,

      """

    write_file("h/log.csv", imported)
    expect run_command("init h") == CommandResult {}
    expect run_command("rename h basalt dolerite")
      == CommandResult { stdout: "renamed 3 intervals\n" }
    expect run_command("rename h 'basalt breccia' ' flow   top, altered '")
      == CommandResult { stdout: "renamed 1 interval\n" }
    expect_refusal("rename h basalt gabbro", 1, "no saved interval has the rock basalt\n")
    expect_refusal("rename h dolerite 'dolerite '", 1, "the same as the old one, dolerite\n")
    expect_refusal("rename h laterite ' '", 2, "can't be blank")

    expect run_command("show h").stdout == """
      rock     0.00  12.00  laterite
        colour: red brown
      rock    12.00  30.00  dolerite
        colour: green
      rock    30.00  41.50  dolerite
        colour: green
      rock    41.50  50.00  flow top, altered
        note: basalt
      rock    50.00  60.00  dolerite
        note: fresh,  0.50
      rock    64.00  70.00  Basalt
      rock    70.00  80.00  dolerite
        colour: grey
        note: basalt
      sample  28.00  36.00  RC1042
        note: 0.50
      sample  72.00  73.00  basalt

      """

    expect run_command("edit h 12 41.5", input: "join 30\nshow\nsave\n") == CommandResult {
      stdout: """
        holding 12.00-41.50
        rock    12.00  41.50  dolerite
          colour: green
        sample  28.00  36.00  RC1042
          note: 0.50
        saved

        """,
    }
  })
}

test "neither name may be blank or have a control character" with scenarios {
  with_hole(() => {
    bad = each("", "  ", "\u{a0}", "sand\t", "wet\nsand", "sand\u{7}", "\u{202e}sand")
    names = each("'{bad}' grit", "sand '{bad}'")
    expect_refusal("rename h {names}", 2, "can't be blank or have control characters")
  })
}

test "both names are single-spaced, as the log's are" with scenarios {
  with_hole(() => {
    spaced = each("wet  sand", " wet sand", "wet sand ")
    write_file("h/log.csv", first_log.replace("sand", spaced))
    expect_refusal("rename h '{spaced}' 'wet sand'", 1, "the same as the old one, wet sand\n")
    expect run_command("rename h '{each("wet sand", " wet   sand ")}' ' dry  sand'").stdout
      == "renamed 1 interval\n"
    expect read_file("h/log.csv")?.contains("\nrock,0.00,10.00,dry sand\n") == true
  })
}

test "a rename needs a sound log, and the lock file that sessions use" with scenarios {
  with_hole(() => {
    remove_file("h/depths.lock")
    expect_refusal("rename h sand grit", 2, "h/depths.lock")
    expect read_file("h/depths.lock") is none

    command = each("rename h sand grit", "rename h sand sand")
    write_file("h/log.csv", "{first_log}rock,5,6,clay\n")
    expect_refusal(command, 2, "the log can't be read")
    remove_file("h/log.csv")
    expect_refusal(command, 2, "\"h/log.csv\": no such file or folder")
  })
}

test "rename is in the program's help, and isn't a session's command" with scenarios {
  with_hole(() => {
    expect run_command("--help").stdout.contains("\n  rename HOLE OLD NEW ")
    expect ask(start_session("0 10"), "rename sand grit")
      == "corelog: there's no command called rename; try help"
  })
}

const sampled_log = """
  kind,from,to,label
  rock,0,10,basalt
  rock,10,20,shale
  rock,20,30,basalt
  rock,40,50,granite
  sample,28,42,S1

  """

test "nothing is renamed while somebody holds any of the rock, or of a sample over it"
    with scenarios {
  with_hole(() => {
    write_file("h/log.csv", sampled_log)
    (top, bottom, needed) = each(
      ("9.99", "15.00", "0.00-10.00"),
      ("15.00", "20.01", "20.00-30.00"),
      ("41.99", "50.00", "28.00-42.00"),
    )

    ann = start_session("{top} {bottom} --as ann")
    command = "rename h basalt dolerite"
    expect_refusal(command, 3, "corelog: that needs {needed}, but ann holds {top}-{bottom}\n")
    expect ask(ann, "quit") == "" and run_command(command).stdout == "renamed 2 intervals\n"
  })
}

test "sessions between and beside the renamed intervals go on, and undo nothing" with scenarios {
  with_hole(() => {
    write_file("h/log.csv", sampled_log)
    (ann, bob) = (start_session("10 20"), start_session("42 60"))
    expect ask(ann, "split 14") == "" and ask(bob, "add 50 60 basalt") == ""
    expect run_command("rename h basalt dolerite").stdout == "renamed 2 intervals\n"

    expect ask(ann, "move 10 11\nsave") == "holding 0.00-20.00\nsaved"
      and ask(bob, "save") == "saved"
    expect saved() == [
      "rock 0.00 11.00 dolerite",
      "rock 11.00 14.00 shale",
      "rock 14.00 20.00 shale",
      "rock 20.00 30.00 dolerite",
      "rock 40.00 50.00 granite",
      "rock 50.00 60.00 basalt",
      "sample 28.00 42.00 S1",
    ]
  })
}

test "a rename and any other change at once act as if one ran after the other" with scenarios {
  set_time_limit(120s)
  rename = ("rename h basalt dolerite", "")
  other = each(
    ("edit h 10 20", "relabel 15 basalt\nsave\n"),
    ("edit h 0 10", "move 10 12\nsave\n"),
    ("edit h 40 50", "relabel 45 gneiss\nsave\n"),
    ("fields h note", ""),
    ("rename h shale basalt", ""),
    ("rename h basalt gabbro", ""),
  )

  (first, second) = each((rename, other), (other, rename))
  with_hole(() => {
    write_file("h/log.csv", sampled_log)
    check_concurrent(
      first.0,
      second.0,
      reads: ["show h", "fields h"],
      busy: ["that needs", "stuck"],
      first_input: first.1,
      second_input: second.1,
    )
  })
}

test "a rename is all or nothing, whatever fails" with scenarios {
  with_hole(() => {
    write_file("h/log.csv", sampled_log)
    check_all_or_nothing("rename h basalt dolerite", reads: ["show h"])
  })
}

// Wherever the rename has got to, bob may take its depths, or save something that it then needs.
test "a rename never changes rock under a session that began while it ran" with scenarios {
  with_hole(() => {
    (depths, lines) = each(
      ("25 30", "split 26"),
      ("30 40", "add 30 40 basalt\nsave\nsplit 35"),
      ("25 35", "sample 29 35 S1\nsave\nnarrow 30 35"),
    )

    (renamed, seen) = pause_at_each_operation(
      1h,
      () => run_command("rename h basalt dolerite"),
      () => {
        bob = start_command("edit h {depths}")
        bob.type_text("{lines}\n")
        scenarios.wait(11s)
        (bob, bob.exit_code(), read_file("h/log.csv"))
      },
    )

    if seen is some((bob, none, found)) {
      expect read_file("h/log.csv") == found and ask(bob, "save") == "saved"
      expect renamed.exit_code == if found?.contains("dolerite") == true { 0 } else { 3 }
    } else {
      expect renamed.exit_code == 0 and saved()[2] == "rock 20.00 30.00 dolerite"
    }
  })
}

test "a rename never changes rock under a session in a lock file that's new since it began"
    with scenarios {
  with_hole(() => {
    // Ann's save is stopped during its turn, or else the rename has no wait.
    (_, seen) = pause_at_each_operation(
      1h,
      () => run_command("edit h 0 10", input: "split 4\nsave\n"),
      () => {
        rename = start_command("rename h basalt dolerite")
        scenarios.wait(1s)
        if rename.exit_code() is not none { return none }
        remove_file("h/depths.lock")
        expect run_command("init h").exit_code == 0
        some((rename, start_session("20 30")))
      },
    )

    if seen is some(some((rename, bob))) {
      expect rename.wait_for_exit(10s) is not none and rename.exit_code() == 2
      expect rename.stderr().contains("h/depths.lock") and rename.stdout() == ""
      expect ask(bob, "revert\nshow") == "rock  20.00  30.00  basalt"
    }
  })
}

// This is too many intervals of basalt for a lock on each.
const stripe_count = 1001

// There's a meter of clay below each meter of basalt.
fn striped_log() -> Text {
  rows = List.filled_by(
    2 * stripe_count,
    at => "rock,{at},{at + 1},{if at % 2 == 0 { "basalt" } else { "clay" }}\n",
  )
  "kind,from,to,label\n{rows.join("")}"
}

test "a large rename isn't refused by a session that begins between its intervals" with scenarios {
  with_hole(() => {
    write_file("h/log.csv", striped_log())

    // The rename works down the hole, with a file operation to lock each stripe and another for the
    // clay above it. So halfway through, it has the first clay but not yet the last.
    halfway = stripe_count - 1
    (clay, is_free) = each(("1 2", false), ("1999 2000", true))
    (renamed, newcomer) = sim.pause_at_file_operation(
      halfway,
      1h,
      () => run_command("rename h basalt dolerite"),
      _ => {
        session = start_command("edit h {clay}")
        scenarios.wait(1s)
        session
      },
    )

    expect newcomer is some(session) and session.stdout().starts_with("holding ") == is_free
    expect renamed == CommandResult { stdout: "renamed {stripe_count} intervals\n" }
  })
}

test "a rename isn't refused for an interval that has just become another rock" with scenarios {
  with_hole(() => {
    write_file("h/log.csv", sampled_log)
    (renamed, bob) = pause_at_each_operation(
      1h,
      () => run_command("rename h basalt dolerite"),
      () => {
        session = start_command("edit h 0 10")
        session.type_text("relabel 5 clay\nsave\n")
        scenarios.wait(1s)
        session
      },
    )

    is_relabeled = bob is some(session) and session.stdout().contains("saved")
    expect renamed == CommandResult {
      stdout: if is_relabeled { "renamed 1 interval\n" } else { "renamed 2 intervals\n" },
    }
  })
}
