import cli
import file_details
import io
import sockets
import system { Fs }
import ./charts
import ./depth_locks { DepthLock }
import ./depths { Depth, Stretch }
import ./drafts { Draft }
import ./fields { Field, field_named, find_field }
import ./holes { Hole, TurnFailed }
import ./listings
import ./log_format
import ./logs { WrittenLabel }
import ./prompt { Ending }
import ./renames { NothingToRename }
import ./roster { Blocked, NoSeat, PersonName, Seat }
import ./sessions { Session }
import ./territory

// Every edit goes through the method that locks its depths, and takes in the log again if it has
// changed.
claim never uses Draft.apply except [Session.try_edit]

// And every edit is made inside the function that lists those that are left.
claim never uses Session.try_edit except [prompt.converse]

// Nobody waits for depths. After a refusal no lock is tried until another line has been read, or
// a rename has found that it no longer needs those depths. The only sleeps are for a turn at
// writing the log.
claim before depth_locks.lock_bytes(_, _) {
  after depth_locks.lock_bytes(_, refused) failed _ {
    io.read_stdin_line returned _
      or any territory.needed_to_rename returned needed { not needed.has(refused) }
  }
}

claim never uses territory.needed_to_rename except [renames.rename]
claim never uses Timer except [io.update, io.save_new]

// Nor does anybody wait on a named pipe. Apart from std's saves, which refuse one, a file is only
// read once it has been opened as a regular file.
claim never uses Fs.read except [io.File.read_all, io.update, io.save, io.save_new]

claim before io.File.read_all(file, _) {
  any file_details.open_regular_file(_) returned opened { identical(opened, file) }
}

// The log is only taken in by `Hole.read`, or during a turn at changing it.
claim never uses log_format.decode except [Hole.read, Hole.take_turn]

// Only a session's save, adding fields or a rename replaces the log. The rest is for a new hole,
// the locks and the cards. So only a narrowing unlocks depths.
claim never uses Hole.save except [Session.save]
claim never uses Hole.rename except [renames.rename]

claim never uses files except [
  files.read,
  Hole.save,
  Hole.add_fields,
  Hole.rename,
  Hole.set_up,
  io.open_to_write,
  depth_locks.lock_bytes,
  depth_locks.bridge,
  DepthLock.narrow,
  Seat.occupy,
  Seat.post,
]

// Lets several geologists log different depths of one drill hole at the same time.
// A hole is a folder, and depths are in meters, to the centimeter.
type Command =
  | init(hole: cli.File)  // set up a hole's folder, keeping any log.csv that's in it
  // claim a stretch, and edit it with commands on standard input
  | session(hole: cli.File, Editing)
  | show(hole: cli.File)             // list the saved intervals and samples
  | chart(hole: cli.File, Charting)  // draw a strip chart, with the gaps and the active claims
  | who(hole: cli.File)              // list who holds which depths
  // add an empty column for each new name, and list the log's fields
  | fields(hole: cli.File, names: List<Text>)
  | rename(hole: cli.File, Renaming)  // give the name NEW to every saved interval whose rock is OLD

data Editing {
  from: Depth,
  to: Depth,
  name: PersonName?,  // the name that others see, if it isn't $USER
  keep_going: Bool,   // carry on after a refusal, even if the commands aren't typed at a terminal
} where from < to, "FROM has to be above TO"

data Charting {
  from: Depth = 0,
  to: Depth?,  // where to stop, if not at the deepest depth that's logged or claimed
  rows: charts.Rows = charts.usual_rows,  // the height to scale it to
  by: Text?,  // a field whose values to draw in place of the rock types
} where to is not some(bottom) or from < bottom, "--from has to be above --to"

data Renaming { from: WrittenLabel, to: WrittenLabel }

Command is cli.Cli { session as "edit" }
Editing is cli.Cli { from as "FROM", to as "TO", name as "--as NAME" }
Renaming is cli.Cli { from as "OLD", to as "NEW" }

Charting is cli.Cli {
  from as "--from DEPTH", to as "--to DEPTH", by as "--by FIELD"
}

fn run(command: Command) -> Ending {
  match command {
    :init(folder) => Hole { folder: folder.path() }.set_up()
    :session(folder, editing) => return edit_hole(Hole { folder: folder.path() }, editing)
    :show(folder) => {
      log = Hole { folder: folder.path() }.read().log
      io.write_stdout(listings.entries(log.entries, log.fields))
    }
    :chart(folder, Charting { from, to, rows, by }) => {
      hole = Hole { folder: folder.path() }
      log = hole.read().log
      field: Field? = if by is some(name) { find_field(log.fields, name) } else { none }
      io.write_stdout(charts.draw(log, roster.active(hole), from, to, rows, field))
    }
    :who(folder) => io.write_stdout(listings.cards(roster.active(Hole { folder: folder.path() })))
    :fields(folder, names) => {
      hole = Hole { folder: folder.path() }
      wanted = names.map(name => field_named(name))
      log = if wanted.is_empty() { hole.read().log } else { hole.add_fields(wanted) }
      io.write_stdout(listings.field_names(log.fields))
    }
    :rename(folder, Renaming { from, to }) => {
      count = renames.rename(Hole { folder: folder.path() }, from, to)
      io.write_stdout(listings.renamed(count))
    }
  }

  :done
}

// After a signal, a session has this long to list its edits, in case nobody is reading them.
const time_to_list = 5s

fn edit_hole(hole: Hole, editing: Editing) -> Ending {
  name = editing.name else login_name() else "somebody"
  var session = Session.open(hole, name, Stretch { top: editing.from, bottom: editing.to })
  (ending, received) = sockets.until_signal(
    [:int, :term],
    time_to_list,
    () => prompt.converse(edit session, editing.keep_going),
  )
  if received is some(signal) { Signals.exit_with_signal(signal) }
  ending
}

fn login_name() -> PersonName? { PersonName.of("{try Env.get("USER")}") }

pub fn main() -> u8 {
  command = cli.read<Command>("corelog") catch e { return cli.report(e) }
  ending = run(command) catch e {
    match e {
      Blocked(_) | NoSeat(_) => prompt.report(:busy, "{e}")
      TurnFailed(turn) if turn.is_busy() => prompt.report(:busy, "{e}")
      NothingToRename(_) => prompt.report(:refused, "{e}")
      else => prompt.report(:file_trouble, "{e}")
    }
  }

  ending.exit_code
}
