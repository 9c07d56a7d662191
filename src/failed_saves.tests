// What's said of a save that fails, with the real main on a simulated machine.
import server/scenarios { CommandResult, run_command, set_disk_fault, write_file }
import ./scenes { saved, with_hole }

const warning = "may have been saved, so look at the log before typing them again"
const dropped = "corelog: the unsaved edits were dropped\n"
const warned_and_dropped = "corelog: a save failed, but some of these edits {warning}\n{dropped}"

test "edits that a failed save put in the log aren't just called dropped" with scenarios {
  with_hole(() => {
    write_file(
      "h/log.csv",
      "kind,from,to,label\nrock,0,10,clay\nrock,10,20,basalt\nrock,20,30,sand\n",
    )
    set_disk_fault(:error_after(1))
    result = run_command("edit h 0 30", input: "remove 5\nmove 10 0\nsave\n")
    set_disk_fault(:ok)
    expect saved() == ["rock 0.00 20.00 basalt", "rock 20.00 30.00 sand"]
    expect result.exit_code == 2 and result.stdout == "holding 0.00-30.00\n"

    (failure, rest) = result.stderr.cut('\n')
    expect failure.starts_with("corelog: \"h/log.csv\": ")
      and failure.ends_with("; the edits {warning}")
    expect rest == "corelog: stopped at line 3\n{warned_and_dropped}remove 5\nmove 10 0\n"
  })
}
