// Helpers for tests that run the real main on a simulated machine.
import sim
import server/scenarios { CommandResult, HostProcess, becomes_true, run_command, start_command }
import ./main as program

pub const first_log = """
  kind,from,to,label
  rock,0,10,sand
  rock,10,20,shale
  rock,20,30,basalt
  rock,40,50,granite

  """

pub const dropped = "corelog: the unsaved edits were dropped\n"

// Runs a test on a machine that has the hole h, with `first_log` in it.
pub fn with_hole(scene: fn()) {
  scenarios.run(program.main, autostart: false, files: [("h/log.csv", first_log)], () => {
    expect run_command("init h") == CommandResult {}
    scene()
  })
}

// The saved entries, as in "rock 0.00 10.00 sand".
pub fn saved() -> List<Text> {
  shown = run_command("show h")
  expect shown.exit_code == 0
  shown.stdout.lines().map(line => line.words().list().join(" "))
}

// Starts a session that stays open, and waits until it holds its depths.
pub fn start_session(arguments: Str) -> HostProcess {
  session = start_command("edit h {arguments} --keep-going")
  expect becomes_true(1s, () => session.stdout().starts_with("holding "))
  session
}

// Types a line, and returns what the session says to it.
pub fn ask(session: HostProcess, line: Str) -> Text {
  before = (session.stdout().size, session.stderr().size)
  session.type_text("{line}\n")
  scenarios.wait(1s)
  "{session.stdout()[before.0..]}{session.stderr()[before.1..]}".trim_end()
}

// The active claims, as in "0.00 10.00 ann".
pub fn claims() -> List<Text> {
  listed = run_command("who h")
  expect listed.exit_code == 0
  if listed.stdout == "nothing is claimed\n" { return [] }
  listed.stdout.lines().map(line => line.cut_text("process").0.words().list().join(" "))
}

// This is more than any command that's paused makes.
const operation_limit = 80

// Has the test run once for each file operation of `first`. The machine's processes are paused just
// before that one, for `timeout` at most, while `meanwhile` runs. Returns both results. The second
// is none in the last runs, where `first` ends without a pause.
pub fn pause_at_each_operation<A, B>(
  timeout: Duration,
  first: concurrent fn() -> A,
  meanwhile: concurrent fn() -> B,
) -> (A, B?) {
  operation = each(1..=operation_limit)
  results = sim.pause_at_file_operation(operation, timeout, first, _ => meanwhile())
  if operation == operation_limit { expect results.1 is none }  // So no operation was left out.
  results
}
