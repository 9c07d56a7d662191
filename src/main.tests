// These tests run the real main on a simulated machine.
import io
import server/scenarios { CommandResult, read_file, remove_file, run_command, write_file }
import ./scenes { ask, first_log, saved, start_session, with_hole }

test "init makes an empty log, and keeps one that's there" with scenarios {
  with_hole(() => {
    expect run_command("init new") == CommandResult {}
    expect run_command("show new") == CommandResult { stdout: "nothing is logged\n" }
    expect read_file("h/log.csv") == first_log
    expect run_command("show h").stdout == """
      rock   0.00  10.00  sand
      rock  10.00  20.00  shale
      rock  20.00  30.00  basalt
      rock  40.00  50.00  granite

      """
  })
}

test "init doesn't hide a lost log from a session" with scenarios {
  with_hole(() => {
    ann = start_session("30 40")
    expect ask(ann, "add 30 40 clay") == ""
    remove_file("h/log.csv")
    expect run_command("init h") == CommandResult {
      exit_code: 2,
      stderr: "corelog: log.csv is missing; put it back, or else remove depths.lock to begin again\n",
    }

    expect run_command("show h").exit_code == 2
    expect ask(ann, "save") == "corelog: \"h/log.csv\": no such file or folder"
    write_file("h/log.csv", first_log)
    expect ask(ann, "save") == "saved" and saved().size == 5
  })
}

test "init sets up a folder with any of a hole's files, unless it has lost its log" with scenarios {
  with_hole(() => {
    (has_log, has_lock, has_cards) = (each(true, false), each(true, false), each(true, false))
    if has_log { write_file("x/log.csv", first_log) }
    if has_lock { write_file("x/depths.lock", "") }
    if has_cards { io.make_folders("x/sessions") }

    result = run_command("init x")
    if has_lock and not has_log {
      expect result.exit_code == 2 and result.stderr.contains("log.csv is missing")
      expect read_file("x/log.csv") is none and io.exists("x/sessions") == has_cards
    } else {
      expect result == CommandResult {} and run_command("edit x 0 10").exit_code == 0
      expect read_file("x/log.csv") == if has_log { first_log } else { "kind,from,to,label\n" }
    }
  })
}

test "a missing or damaged log is reported" with scenarios {
  with_hole(() => {
    expect run_command("show x")
      == CommandResult { exit_code: 2, stderr: "corelog: \"x/log.csv\": no such file or folder\n" }

    write_file("h/log.csv", "kind,from,to,label\nrock,5,2,sand\n")
    expect run_command(each("show h", "init h")) == CommandResult {
      exit_code: 2,
      stderr: "corelog: the log can't be read: line 2: 5.00 isn't above 2.00\n",
    }
  })
}

test "the chart has live claims, and only a session's own chart has its edits" with scenarios {
  with_hole(() => {
    ann = start_session("25 35 --as ann")
    expect ask(ann, "add 30 35 tuff\nchart").contains("tuff")
    expect run_command("chart h --from 20 --to 40 --rows 4").stdout == """
      depth  core        rock       sample  claim
      20.00  |........|  basalt
      25.00  |........|                     # ann 25.00-35.00
      30.00              << GAP >>          #
      35.00
      40.00
      10.00 m of 20.00-40.00 isn't logged

      """
  })
}

test "a stretch that's empty or upside down is a usage error" with scenarios {
  with_hole(() => {
    result = run_command(each("edit h 5 5", "edit h 6 5", "chart h --from 6 --to 5"))
    expect result.exit_code == 2 and result.stderr.contains("has to be above")
  })
}

test "a log that's imported out of order is edited beside its gaps, and charted" with scenarios {
  with_hole(() => {
    imported = """
      kind,from,to,label
      sample,42,44,S2
      rock,40,50,granite
      rock,0,10,clay
      rock,20,30,sand
      sample,8,12,S1
      rock,10,20,basalt

      """

    write_file("DH6/log.csv", imported)
    expect run_command("init DH6") == CommandResult {}

    first = "move 30 29\nsave\nnarrow 20 29\nremove 25\nsave\nquit\n"
    expect run_command("edit DH6 20 30", input: first) == CommandResult {
      stdout: "holding 20.00-30.00\nholding 20.00-30.01\nsaved\n"
        + "holding 20.00-29.00\nholding 10.00-29.01\nsaved\n",
    }

    second = "unsample 42\nnarrow 42 43\nquit\nsplit 43.005\nunsaved\nsave\nquit\n"
    expect run_command("edit DH6 42 43 --keep-going", input: second) == CommandResult {
      exit_code: 1,
      stdout: "holding 42.00-43.00\nholding 42.00-44.00\nunsample 42\nsaved\n",
      stderr: "corelog: there are unsaved edits; save or revert them first\n".repeat(2)
        + "corelog: 43.005 isn't a depth in meters, to the centimeter\n",
    }

    expect run_command("who DH6") == CommandResult { stdout: "nothing is claimed\n" }
    expect run_command("fields DH6 colour label") == CommandResult {
      exit_code: 2,
      stderr: "corelog: label is a column of every log, and can't be a field\n",
    }

    expect run_command("fields DH6") == CommandResult { stdout: "no fields\n" }
    expect run_command("chart DH6 --from 9 --to 45 --rows 4") == CommandResult {
      stdout: """
        depth  core        rock       sample  claim
         9.00  |........|  clay       # S1
        10.00  |--------|  basalt     #
        12.00  |--------|
        20.00              << GAP >>

        40.00  |vvvvvvvv|  granite
        45.00
        20.00 m of 9.00-45.00 isn't logged

        """,
    }
  })
}

test "init refuses a log whose intervals overlap by a centimeter" with scenarios {
  with_hole(() => {
    write_file("DH7/log.csv", "kind,from,to,label\nrock,0,10.01,clay\nrock,10,20,basalt\n")
    result = run_command("init DH7")
    expect result.exit_code == 2 and result.stdout == "" and result.stderr.contains("overlaps")
  })
}
