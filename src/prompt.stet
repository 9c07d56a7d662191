// Reads a session's requests from standard input, and answers them.
import io
import system
import tasks
import unix { Stderr, Terminal }
import ./charts
import ./depth_locks { DepthLock }
import ./holes { TurnFailed }
import ./listings
import ./log_format { Damaged }
import ./logs
import ./requests { Request }
import ./roster { Blocked }
import ./sessions { Refusal, Session }

pub table Ending | exit_code: u8 {
  done           | 0
  refused        | 1
  file_trouble   | 2
  busy           | 3
}

pub fn report(ending: Ending, message: Str) -> Ending {
  Log.line("corelog: {system.unquoted_line(message)}")
  ending
}

const failed_save_warning = "a save failed, but some of these edits {holes.look_first}"

// Runs the session until its input ends, it stops or its task is canceled.
pub fn converse(edit session: Session, keep_going: Bool) -> Ending {
  // However it ends, even by a failure, the edits that are left have been listed.
  claim if session.draft.has_edits() {
    last Stderr.write(listed) returned _ and listed == listings.unsaved(session.unsaved.lines).bytes
  }

  claim before Stderr.write(_) {
    last report(_, said) returned _ and said == "the unsaved edits were dropped"
  }

  claim if session.draft.has_edits() and session.unsaved.may_be_saved {
    any report(_, said) returned _ { said == failed_save_warning }
  }

  // Until then, edits are only dropped, and depths only given up, when the latest line asks for
  // that.
  claim before Session.revert(_) { last requests.parse returned some(:revert) }
  claim before Session.narrow(_, kept) {
    last requests.parse returned some(:narrow(asked)) and asked == kept
  }

  // After a signal, the failure is only the cancel, and the program ends by that signal.
  ending = answer_lines(edit session, keep_going) catch e {
    if tasks.is_canceled() { :done } else { report(:file_trouble, "{e}") }
  }

  if not session.draft.has_edits() { return ending }

  if session.unsaved.may_be_saved { _ = report(ending, failed_save_warning) }
  dropped = report(:refused, "the unsaved edits were dropped")

  // If this fails, there's nowhere left to say so.
  _ = Stderr.write(listings.unsaved(session.unsaved.lines))
  if ending is :done { dropped } else { ending }
}

// A script stops at its first refusal unless `keep_going` is set, since the lines after that one
// were written for a log that it had changed. Either way, its exit code is that refusal's.
fn answer_lines(edit session: Session, keep_going: Bool) -> Ending {
  is_typed = Terminal.is_terminal(:input)
  var first_refusal: Ending? = none, line_number = 0
  say("holding {session.held()}")
  loop {
    line = (if is_typed { read_typed_line(session) } else { read_line() }) else break
    line_number += 1
    is_last = answer(edit session, line) catch e {
      // A line that a signal cut short wasn't refused.
      if tasks.is_canceled() { break }
      ending = match e {
        Blocked(_) => report(:busy, "{e}")
        TurnFailed(turn) if turn.is_busy() => report(:busy, "{e}")
        TurnFailed(_) | io.Error(_) | Damaged(_) => report(:file_trouble, "{e}")
        else => report(:refused, "{e}")
      }

      if is_typed { continue }
      if not keep_going { return report(ending, "stopped at line {line_number}") }
      first_refusal = first_refusal else ending
      continue
    }

    if is_last { break }
  }

  first_refusal else :done
}

// An `io.Reader` wouldn't do, since a terminal can be read again after Ctrl-D.
fn read_line() -> List<u8>? { io.read_stdin_line(system.no_limit) }

// It takes two Ctrl-Ds in a row to drop unsaved edits.
fn read_typed_line(session: Session) -> List<u8>? {
  has_edits = session.draft.has_edits()
  line = ask("{session.held()}{if has_edits { " (unsaved)" } else { "" }}> ")
  if line is none and has_edits {
    ask("type save, or Ctrl-D again to drop your edits> ")
  } else {
    line
  }
}

fn ask(prompt: Str) -> List<u8>? {
  io.write_stdout(prompt)
  line = read_line()
  if line is none { say("") }
  line
}

// Returns true if the session is over.
fn answer(edit session: Session, line: [u8]) -> Bool {
  // A line that isn't refused has been carried out, and "saved" is never said before it's true.
  claim if succeeds and requests.parse(line) returns some(request) {
    match request {
      :change(action) => any Session.try_edit(_, made, listed) returned _ {
        made == action and listed == logs.single_spaced(line)
      }
      :widen(more) => Session.widen(_, more) returned _
      :narrow(kept) => Session.narrow(_, kept) returned _
      :save => Session.save returned _
      :revert => Session.revert returned _
      else => true
    }
  }

  claim if requests.parse(line) returns some(:unsaved) { identical(session, old session) }

  // No line that's accepted ends a session that has unsaved edits.
  claim if succeeds and result { not session.draft.has_edits() }

  claim before say(said) { said != "saved" or Session.save returned _ }

  // Once the lock file is replaced, this session's seat may be somebody else's.
  claim before roster.Seat.post(_, _) { last DepthLock.is_in_force returned true }

  request = requests.parse(line) else return false
  held = session.held()
  match request {
    :change(action) => session.try_edit(action, logs.single_spaced(line))
    :widen(more) => session.widen(more)
    :narrow(kept) => session.narrow(kept)
    :show => {
      inside = session.draft.log.entries.filter(entry => entry.stretch.overlaps(held))
      io.write_stdout(listings.entries(inside, session.draft.log.fields))
    }
    :chart(window) => {
      session.catch_up()
      cards = session.cards()
      (from, to) = (window?.top else 0, window?.bottom)
      io.write_stdout(charts.draw(session.draft.log, cards, from, to, charts.usual_rows))
    }
    :who => io.write_stdout(listings.cards(session.cards()))
    :unsaved => io.write_stdout(listings.unsaved(session.unsaved.lines))
    :save => {
      session.save()
      say("saved")
    }
    :revert => session.revert()
    :help => io.write_stdout(requests.help)
    :quit => if session.draft.has_edits() { fail Refusal.unsaved }
  }

  if session.held() != held { say("holding {session.held()}") }
  request is :quit
}

fn say(line: Str) { io.write_stdout("{line}\n") }
