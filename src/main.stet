import cli
import io
import system
import ./holes { Hole }
import ./listings

// Lets several geologists log different depths of one drill hole at the same time.
// A hole is a folder, and depths are in meters, to the centimeter.
type Command =
  | init(hole: cli.File)  // set up a hole's folder, keeping any log.csv that's in it
  | show(hole: cli.File)  // list the saved intervals and samples

Command is cli.Cli

fn run(command: Command) {
  match command {
    :init(folder) => Hole { folder: folder.path() }.set_up()
    :show(folder) => {
      log = Hole { folder: folder.path() }.read_log()
      io.write_stdout(listings.entries(log.entries))
    }
  }
}

fn main() -> u8 {
  command = cli.read<Command>("corelog") catch e { return cli.report(e) }
  run(command) catch e {
    return io.report(2, "corelog: {system.unquoted_line("{e}")}")
  }

  0
}
