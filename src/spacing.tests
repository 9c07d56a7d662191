// Labels with stray spaces, with the real main on a simulated machine.
import server/scenarios { CommandResult, run_command, write_file }
import ./scenes { with_hole }

test "a stray space doesn't make one rock into two" with scenarios {
  with_hole(() => {
    imported = """
      kind,from,to,label,note
      rock,0,10,sand,
      rock,10,20,sand ,"wet,  loose"
      rock,20,30, sand,
      rock,30,40,fine  sand,
      rock,40,50,fine sand ,
      rock,50,60,Sand ,
      sample,10,20, RC  7 ,

      """

    write_file("h/log.csv", imported)
    expect run_command("init h") == CommandResult {}
    expect run_command("chart h --rows 6").stdout == """
      depth  core        rock       sample  claim
       0.00  |........|  sand
      10.00  |........|  sand       # RC 7
      20.00  |........|  sand
      30.00  |--------|  fine sand
      40.00  |--------|  fine sand
      50.00  |vvvvvvvv|  Sand
      60.00
      0.00 m of 0.00-60.00 isn't logged

      """

    expect run_command("rename h sand silt") == CommandResult { stdout: "renamed 3 intervals\n" }
    expect run_command("edit h 30 50", input: "unsaved\njoin 40\nunsaved\nsave\n")
      == CommandResult { stdout: "holding 30.00-50.00\nnothing is unsaved\njoin 40\nsaved\n" }
    expect run_command("rename h ' fine   sand' grit")
      == CommandResult { stdout: "renamed 1 interval\n" }
    expect run_command("show h").stdout == """
      rock     0.00  10.00  silt
      rock    10.00  20.00  silt
        note: wet,  loose
      rock    20.00  30.00  silt
      rock    30.00  50.00  grit
      rock    50.00  60.00  Sand
      sample  10.00  20.00  RC 7

      """
  })
}
