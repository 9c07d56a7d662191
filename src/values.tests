// Fields and their values, with the real main on a simulated machine.
import server/scenarios { CommandResult, read_file, run_command, write_file }
import ./scenes { ask, first_log, start_session, with_hole }

const described_log = """
  kind,from,to,label,note,colour,Au
  rock,0.00,10.00,sand,"soft,  wet",red,
  rock,10.00,20.00,shale,,,
  rock,20.00,30.00,basalt,,green,
  sample,18.00,22.00,S1,,,0.50

  """

fn with_described_hole(scene: fn()) {
  with_hole(() => {
    write_file("h/log.csv", described_log)
    scene()
  })
}

test "both kinds of show put each value under its row, in column order" with scenarios {
  with_described_hole(() => {
    expect run_command("show h").stdout == """
      rock     0.00  10.00  sand
        note: soft,  wet
        colour: red
      rock    10.00  20.00  shale
      rock    20.00  30.00  basalt
        colour: green
      sample  18.00  22.00  S1
        Au: 0.50

      """

    expect ask(start_session("0 10"), "show")
      == "rock  0.00  10.00  sand\n  note: soft,  wet\n  colour: red"
  })
}

test "a save keeps every column and value" with scenarios {
  with_described_hole(() => {
    expect run_command("edit h 0 10", input: "relabel 5 grit\nsave\n").exit_code == 0
    expect read_file("h/log.csv") == described_log.replace("sand", "grit")
  })
}

test "a log with a repeated column is refused as damaged" with scenarios {
  with_hole(() => {
    write_file("h/log.csv", "kind,from,to,label,colour,colour\nrock,0,12,laterite,red,brown\n")
    expect run_command(each("init h", "show h", "edit h 0 10")) == CommandResult {
      exit_code: 2,
      stderr: "corelog: the log can't be read: two columns are called colour\n",
    }
  })
}

test "fields adds each new name once, at the end, and lists them all" with scenarios {
  with_described_hole(() => {
    _ann = start_session("0 60")
    expect run_command("fields h") == CommandResult { stdout: "note\ncolour\nAu\n" }
    expect run_command("fields h weathering colour Colour weathering")
      == CommandResult { stdout: "note\ncolour\nAu\nweathering\nColour\n" }
    expect read_file("h/log.csv")
      == described_log.replace("\n", ",,\n").replace("Au,,", "Au,weathering,Colour")
  })
}

test "fields leaves the file alone if no name is new, or any is bad" with scenarios {
  with_hole(() => {
    expect run_command("fields h") == CommandResult { stdout: "no fields\n" }
    (bad, message) = each(
      ("label", "label is a column of every log"),
      ("a\u{a0}b", "isn't one word"),
      ("a\u{7}", "isn't one word"),
    )
    refused = run_command("fields h colour {bad} note")
    expect refused.exit_code == 2 and refused.stdout == "" and refused.stderr.contains(message)
    expect read_file("h/log.csv") == first_log

    by_hand = "kind,from,to,label,note\r\nrock,0,5,sand,\r\n"
    write_file("h/log.csv", by_hand)
    expect run_command("fields h note").stdout == "note\n" and read_file("h/log.csv") == by_hand
  })
}

test "fields doesn't start a log, or replace a damaged one" with scenarios {
  with_hole(() => {
    write_file("h/log.csv", "rubbish")
    expect run_command("fields h note").exit_code == 2 and read_file("h/log.csv") == "rubbish"
    scenarios.remove_file("h/log.csv")
    expect run_command("fields h note").exit_code == 2 and read_file("h/log.csv") is none
  })
}

test "a save keeps a field that was added while its edits were unsaved" with scenarios {
  with_hole(() => {
    ann = start_session("0 10")
    expect ask(ann, "relabel 5 grit") == ""
    expect run_command("fields h note").exit_code == 0
    expect ask(ann, "save") == "saved"
    expect run_command("fields h").stdout == "note\n"
    expect run_command("show h").stdout.contains("grit")
  })
}

test "an open session can use a field as soon as it's added, and a typo adds none" with scenarios {
  with_hole(() => {
    ann = start_session("0 10")
    expect ask(ann, "describe 5 colour red")
      == "corelog: there's no field called colour; the log has no fields"
    expect run_command("fields h colour note").exit_code == 0
    expect ask(ann, "describe 5 colour red") == ""

    typo = each("color", "Colour", "label")
    expect ask(ann, "describe 5 {typo}{each(" grey", "")}")
      == "corelog: there's no field called {typo}; the log has colour, note"
    expect ask(ann, "save") == "saved"
    expect read_file("h/log.csv")
        ?.starts_with("kind,from,to,label,colour,note\nrock,0.00,10.00,sand,red,\n")
      == true
  })
}

test "describe and annotate are listed, reverted and in the help like any edit" with scenarios {
  with_described_hole(() => {
    ann = start_session("0 30")
    shown = ask(ann, "show")
    expect ask(ann, "describe  5 note\nannotate 20 Au  below   detection\nunsaved")
      == "describe 5 note\nannotate 20 Au below detection"
    expect ask(ann, "revert\nshow") == shown
    expect ask(ann, "describe 5 colour blue\ndescribe 5 colour red\nunsaved")
      == "nothing is unsaved"
    expect ask(ann, "help").contains("\n{each("describe", "annotate")} AT FIELD [VALUE]\n")
  })
}

test "a value needs its whole entry, and each sample that overlaps it" with scenarios {
  with_described_hole(() => {
    ann = start_session("18 19")
    bob = start_session("21 22 --as bob")
    (line, needed) =
      each(("describe 18 colour grey", "10.00-22.00"), ("annotate 18 Au", "18.00-22.00"))
    expect ask(ann, line) == "corelog: that needs {needed}, but bob holds 21.00-22.00"
    expect ask(bob, "quit") == "" and ask(ann, line) == "holding {needed}"
  })
}

test "a join that would lose a value says which" with scenarios {
  with_described_hole(() => {
    expect ask(start_session("0 30"), "join 10 silt\njoin 20 silt")
      == "corelog: colour is \"red\" above and \"green\" below, so describe them alike first"
  })
}

test "a change by hand to an unsaved entry's value, or its column, is a conflict" with scenarios {
  with_described_hole(() => {
    without_au = described_log.replace(",Au\n", "\n").replace(",0.50\n", ",\n").replace(",\n", "\n")
    (line, by_hand, changed) = each(
      ("describe 5 note hard", described_log.replace("red", "pink"), "rock 0.00-10.00 sand"),
      ("remove 5", described_log.replace("red", ""), "rock 0.00-10.00 sand"),
      ("split 5", described_log.replace("colour", "hue"), "rock 0.00-10.00 sand"),
      (
        "describe 15 colour grey",
        described_log.replace("colour", "Colour"),
        "the colour column of rock 10.00-20.00 shale",
      ),
      ("describe 5 Au trace", without_au, "the Au column of rock 0.00-10.00 sand"),
    )

    ann = start_session("0 40")
    expect ask(ann, line) == ""
    write_file("h/log.csv", by_hand)
    expect ask(ann, each("save", "split 25"))
      == "corelog: {changed} was changed in the saved log while it was being edited here"
    expect read_file("h/log.csv") == by_hand and ask(ann, "unsaved") == line

    write_file("h/log.csv", described_log)
    expect ask(ann, "save") == "saved"
  })
}

test "new, reordered and unused columns merge, and the save has the file's order" with scenarios {
  with_described_hole(() => {
    ann = start_session("0 10")
    expect ask(ann, "describe 5 colour pink") == ""
    by_hand = """
      kind,from,to,label,colour,new,note
      rock,0.00,10.00,sand,red,,"soft,  wet"
      rock,10.00,20.00,shale,,,
      rock,20.00,30.00,basalt,green,,
      sample,18.00,22.00,S1,,,

      """

    write_file("h/log.csv", by_hand)
    expect ask(ann, "save") == "saved" and read_file("h/log.csv") == by_hand.replace("red", "pink")
  })
}

test "another entry's value merges, even on a sample or a neighbor that the edit needed"
    with scenarios {
  with_described_hole(() => {
    ann = start_session("0 40")
    (line, row) = each(("describe 15 colour grey", "shale,,grey,"), ("remove 15", ""))
    expect ask(ann, line) == ""
    (was, now) = each(("0.50", "0.55"), ("green", "black"), (",Au", ",Au_ppm"))
    write_file("h/log.csv", described_log.replace(was, now))
    expect ask(ann, "save") == "saved"
    expect read_file("h/log.csv")
      == described_log.replace(was, now).replace("shale,,,", row).replace("rock,10.00,20.00,\n", "")
  })
}

test "a new label by hand on a sample or a neighbor that the edit needed is a conflict"
    with scenarios {
  with_described_hole(() => {
    ann = start_session("0 40")
    expect ask(ann, "remove 15") == ""
    (was, now) = each(("S1", "S2"), ("basalt", "tuff"))
    write_file("h/log.csv", described_log.replace(was, now))
    expect ask(ann, "save").contains("{now} was changed in the saved log")
  })
}

test "a chart by an unknown field is refused, even if there's nothing to draw" with scenarios {
  with_described_hole(() => {
    name = each("color", "label")
    expect run_command("chart h --by {name} --from {each(0, 99)}") == CommandResult {
      exit_code: 2,
      stderr: "corelog: there's no field called {name}; the log has note, colour, Au\n",
    }
  })
}

test "a hole is imported, described, listed and charted" with scenarios {
  with_hole(() => {
    imported = """
      kind,from,to,label,colour,note
      rock,0,12,laterite,red brown,"pisolitic,  hard"
      rock,12,30,saprolite,,
      rock,30,60,basalt,green,
      sample,28,36,RC1042,,0.50

      """

    write_file("h/log.csv", imported)
    expect run_command("init h") == CommandResult {}
    expect run_command("fields h weathering colour Au_ppm")
      == CommandResult { stdout: "colour\nnote\nweathering\nAu_ppm\n" }

    first =
      "describe 12  weathering  highly   weathered\nannotate 30 Au_ppm 1.20\nunsaved\nshow\nsave\n"
    expect run_command("edit h 12 30", input: first) == CommandResult {
      stdout: """
        holding 12.00-30.00
        holding 12.00-36.00
        describe 12 weathering highly weathered
        annotate 30 Au_ppm 1.20
        rock    12.00  30.00  saprolite
          weathering: highly weathered
        rock    30.00  60.00  basalt
          colour: green
        sample  28.00  36.00  RC1042
          note: 0.50
          Au_ppm: 1.20
        saved

        """,
    }

    second = """
      split 5
      describe 5 colour yellow
      join 5 laterite
      show
      describe 5 colour
      describe 5 weathering complete
      join 5
      move 12 13.5
      relabel 0 ferricrete
      resample 30 28 35
      save

      """

    expect run_command("edit h 0 12 --keep-going", input: second) == CommandResult {
      exit_code: 1,
      stdout: """
        holding 0.00-12.00
        rock  0.00   5.00  laterite
          colour: red brown
          note: pisolitic,  hard
        rock  5.00  12.00  laterite
          colour: yellow
          note: pisolitic,  hard
        holding 0.00-36.00
        saved

        """,
      stderr: "corelog: colour is \"red brown\" above and \"yellow\" below, so describe them alike first\n",
    }

    third =
      "describe 0 colour grey\ndescribe 13 colour red brown\nunsaved\ndescribe 0 color grey\nsave\n"
    expect run_command("edit h 0 13.5", input: third) == CommandResult {
      exit_code: 1,
      stdout: "holding 0.00-13.50\nnothing is unsaved\n",
      stderr: """
        corelog: there's no field called color; the log has colour, note, weathering, Au_ppm
        corelog: stopped at line 4

        """,
    }

    expect run_command("show h") == CommandResult {
      stdout: """
        rock     0.00  13.50  ferricrete
          colour: red brown
          note: pisolitic,  hard
          weathering: complete
        rock    13.50  30.00  saprolite
          weathering: highly weathered
        rock    30.00  60.00  basalt
          colour: green
        sample  28.00  35.00  RC1042
          note: 0.50
          Au_ppm: 1.20

        """,
    }

    expect run_command("chart h --by colour --to 66 --rows 6") == CommandResult {
      stdout: """
        depth  core        colour     sample    claim
         0.00  |........|  red brown
        13.50  |--------|  (none)
        28.00  |--------|             # RC1042
        30.00  |vvvvvvvv|  green      #
        35.00  |vvvvvvvv|
               |vvvvvvvv|
        60.00              << GAP >>
        66.00
        6.00 m of 0.00-66.00 isn't logged

        """,
    }
  })
}
