// Labels with stray spaces, with the real main on a simulated machine.
import server/scenarios { CommandResult, read_file, run_command, write_file }
import ./scenes { ask, start_session, with_hole }

test "a stray space doesn't make one rock into two" with scenarios {
  with_hole(() => {
    imported = """
      kind,from,to,label,note
      rock,0,10,sand,
      rock,10,20,sand ,"wet,  loose"
      rock,20,30, sand,
      rock,30,40,fine  sand,
      rock,40,50,fine sand ,
      rock,50,60,Sand ,
      sample,10,20, RC  7 ,

      """

    write_file("h/log.csv", imported)
    expect run_command("init h") == CommandResult {}
    expect run_command("chart h --rows 6").stdout == """
      depth  core        rock       sample  claim
       0.00  |........|  sand
      10.00  |........|  sand       # RC 7
      20.00  |........|  sand
      30.00  |--------|  fine sand
      40.00  |--------|  fine sand
      50.00  |vvvvvvvv|  Sand
      60.00
      0.00 m of 0.00-60.00 isn't logged

      """

    expect run_command("rename h sand silt") == CommandResult { stdout: "renamed 3 intervals\n" }
    expect run_command("edit h 30 50", input: "unsaved\njoin 40\nunsaved\nsave\n")
      == CommandResult { stdout: "holding 30.00-50.00\nnothing is unsaved\njoin 40\nsaved\n" }
    expect run_command("rename h ' fine   sand' grit")
      == CommandResult { stdout: "renamed 1 interval\n" }
    expect run_command("show h").stdout == """
      rock     0.00  10.00  silt
      rock    10.00  20.00  silt
        note: wet,  loose
      rock    20.00  30.00  silt
      rock    30.00  50.00  grit
      rock    50.00  60.00  Sand
      sample  10.00  20.00  RC 7

      """
  })
}

const tidy_log = """
  kind,from,to,label,note
  rock,0.00,10.00,fine sand,a  b
  rock,10.00,20.00,clay,a b
  rock,20.00,30.00,tuff,
  sample,5.00,6.00,RC 7,

  """

const untidy_log = tidy_log.replace("fine sand", " fine  sand").replace("RC 7", "RC   7 ")

test "labels are tidied whenever the log is written, whoever holds them" with scenarios {
  with_hole(() => {
    write_file("h/log.csv", untidy_log)
    ann = start_session("0 10")
    expect run_command(each("init h", "fields h note")).exit_code == 0
    expect read_file("h/log.csv") == untidy_log

    expect run_command(
      each("edit h 20 30", "fields h Au", "rename h tuff ash"),
      input: "save\n",
    ).exit_code == 0
    written = read_file("h/log.csv") else panic("the log has gone")
    expect written.contains(",fine sand,a  b") and written.contains(",RC 7,")
    expect ask(ann, "relabel 5 fine sand\nunsaved") == "nothing is unsaved"
  })
}

test "a change of spacing under an unsaved edit isn't a conflict" with scenarios {
  with_hole(() => {
    is_tidied = each(true, false)
    write_file("h/log.csv", if is_tidied { untidy_log } else { tidy_log })
    ann = start_session("0 10")
    expect ask(ann, "split 4") == ""
    write_file("h/log.csv", if is_tidied { tidy_log } else { untidy_log })
    expect ask(ann, "save") == "saved"
  })
}

test "a tab in a label is refused, and isn't taken for a space" with scenarios {
  with_hole(() => {
    write_file("h/log.csv", tidy_log.replace("clay", each("clay\t", "red\tclay")))
    shown = run_command("show h")
    expect shown.exit_code == 2 and shown.stderr.contains("control characters")
  })
}

test "a chart keeps the spacing of values, and of people's names" with scenarios {
  with_hole(() => {
    write_file("h/log.csv", tidy_log)
    _ann = start_session("0 10 --as 'ann  lee'")
    chart = run_command("chart h --by note").stdout
    expect chart.contains("|........|  a  b") and chart.contains("|--------|  a b")
    expect chart.contains("ann  lee")
  })
}
