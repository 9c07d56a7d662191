// Fields and their values, with the real main on a simulated machine.
import server/scenarios { CommandResult, read_file, run_command, write_file }
import ./scenes { ask, first_log, start_session, with_hole }

const described_log = """
  kind,from,to,label,note,colour,Au
  rock,0.00,10.00,sand,"soft,  wet",red,
  rock,10.00,20.00,shale,,,
  rock,20.00,30.00,basalt,,green,
  sample,18.00,22.00,S1,,,0.50

  """

fn with_described_hole(scene: fn()) {
  with_hole(() => {
    write_file("h/log.csv", described_log)
    scene()
  })
}

test "both kinds of show put each value under its row, in column order" with scenarios {
  with_described_hole(() => {
    expect run_command("show h").stdout == """
      rock     0.00  10.00  sand
        note: soft,  wet
        colour: red
      rock    10.00  20.00  shale
      rock    20.00  30.00  basalt
        colour: green
      sample  18.00  22.00  S1
        Au: 0.50

      """

    expect ask(start_session("0 10"), "show")
      == "rock  0.00  10.00  sand\n  note: soft,  wet\n  colour: red"
  })
}

test "a save keeps every column and value" with scenarios {
  with_described_hole(() => {
    expect run_command("edit h 0 10", input: "relabel 5 grit\nsave\n").exit_code == 0
    expect read_file("h/log.csv") == described_log.replace("sand", "grit")
  })
}

test "a log with a repeated column is refused as damaged" with scenarios {
  with_hole(() => {
    write_file("h/log.csv", "kind,from,to,label,colour,colour\nrock,0,12,laterite,red,brown\n")
    expect run_command(each("init h", "show h", "edit h 0 10")) == CommandResult {
      exit_code: 2,
      stderr: "corelog: the log can't be read: two columns are called colour\n",
    }
  })
}

test "fields adds each new name once, at the end, and lists them all" with scenarios {
  with_described_hole(() => {
    _ann = start_session("0 60")
    expect run_command("fields h") == CommandResult { stdout: "note\ncolour\nAu\n" }
    expect run_command("fields h weathering colour Colour weathering")
      == CommandResult { stdout: "note\ncolour\nAu\nweathering\nColour\n" }
    expect read_file("h/log.csv")
      == described_log.replace("\n", ",,\n").replace("Au,,", "Au,weathering,Colour")
  })
}

test "fields leaves the file alone if no name is new, or any is bad" with scenarios {
  with_hole(() => {
    expect run_command("fields h") == CommandResult { stdout: "no fields\n" }
    (bad, message) = each(
      ("label", "label is a column of every log"),
      ("a\u{a0}b", "isn't one word"),
      ("a\u{7}", "isn't one word"),
    )
    refused = run_command("fields h colour {bad} note")
    expect refused.exit_code == 2 and refused.stdout == "" and refused.stderr.contains(message)
    expect read_file("h/log.csv") == first_log

    by_hand = "kind,from,to,label,note\r\nrock,0,5,sand,\r\n"
    write_file("h/log.csv", by_hand)
    expect run_command("fields h note").stdout == "note\n" and read_file("h/log.csv") == by_hand
  })
}

test "fields doesn't start a log, or replace a damaged one" with scenarios {
  with_hole(() => {
    write_file("h/log.csv", "rubbish")
    expect run_command("fields h note").exit_code == 2 and read_file("h/log.csv") == "rubbish"
    scenarios.remove_file("h/log.csv")
    expect run_command("fields h note").exit_code == 2 and read_file("h/log.csv") is none
  })
}

test "a save keeps a field that was added while its edits were unsaved" with scenarios {
  with_hole(() => {
    ann = start_session("0 10")
    expect ask(ann, "relabel 5 grit") == ""
    expect run_command("fields h note").exit_code == 0
    expect ask(ann, "save") == "saved"
    expect run_command("fields h").stdout == "note\n"
    expect run_command("show h").stdout.contains("grit")
  })
}
