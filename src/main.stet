// retake MANUAL APP FOLDER
import cli
import io
import system
import ./album
import ./app { App }
import ./browser { Browser }
import ./manual { Manual }
import ./report
import ./session { Patience, Session }
import ./stand_in { Seats, Simulated, StandIn }
import ./worker { SessionCount }

// These leave no way around the claims of the functions that they list.
claim never uses Browser except [Session.reset, Session.perform, Session.undo]
claim never uses Session.undo except [worker.retake]
claim never uses worker.Found.add_image except [worker.retake]
claim never uses worker.Found.add_suspect except [worker.retake]
claim never uses worker.Found.add_failed_undo except [worker.try_undo]
claim never uses worker.Found.add_broken except [worker.try_reset, worker.try_step]

claim never uses files except [
  album.refuse_links,
  album.update,
  io.read_text,
  io.stat,
  io.make_folders,
  io.lock,
]

// Retakes a manual's screenshots, and reports new pictures, unchanged ones and broken steps.
data Options {
  manual: cli.File,            // the pictures and their recipes
  app: cli.File,               // the stand-in app's screens, as JSON
  folder: cli.File,            // where the pictures are kept
  sessions: SessionCount = 4,  // use at most N sessions at once
  timeout: Duration = 5s,      // wait this long for an action, and again for its screen
  settle: Duration = 100ms,    // a screen has settled once it's been still for this long
  check_undos: Bool,           // take each picture that came after an undo again, without undos
} where 1ms <= settle and settle * 2 <= timeout, "--settle has to be from 1ms to half of --timeout"

Options is cli.Cli {
  manual as "MANUAL", app as "APP", folder as "FOLDER", sessions as "-j --sessions N"
}

table Exit     | code: u8 {
  all_taken    | 0
  broken_steps | 1
  spoiled      | 1
  not_started  | 2
  lost_work    | 3
}

data CannotStart { message: Text }

fn read_text(file: cli.File) -> Text {
  io.read_text(file.path()) catch e { fail CannotStart { message: e.unquoted() } }
}

// The manual's file or the app's, with what it held when it was last read.
data Input { file: cli.File, text: Text, is_stream: Bool }

fn Input.read(file: cli.File) -> Input {
  found = io.stat(file.path()) catch e { fail CannotStart { message: e.unquoted() } }
  Input { file, text: read_text(file), is_stream: found is some(stat) and stat.kind is not :file }
}

// Reads the file again, and returns whether it has changed. A stream, such as a pipe, can only be
// read once.
fn Input.refresh(edit self) -> Bool {
  if @is_stream { return false }

  earlier = replace(edit @text, read_text(@file))
  @text != earlier
}

fn parse_manual(input: Input) -> Manual {
  manual.parse(input.text) catch mistake {
    fail CannotStart { message: "{input.file}:{mistake.line_number}: {mistake.problem.message}" }
  }
}

fn parse_app(input: Input) -> App {
  app.parse(input.text) catch e { fail CannotStart { message: "{input.file}: {e.message}" } }
}

// Runs take turns, so that a folder doesn't end up with pictures of two designs.
fn lock_folder(folder: cli.File) -> io.Lock {
  {
    io.make_folders(folder.path())
    if try_lock(folder.path(), 0s) is some(lock) { return lock }
    Log.line("retake: waiting for another run on {system.unquoted_line(folder.text())}")

    // A single wait with no limit would log its own advice, which is to end the other run.
    loop {
      if try_lock(folder.path(), 1m) is some(lock) { return lock }
    }
  } catch e {
    fail CannotStart { message: e.unquoted() }
  }
}

fn try_lock(folder: Path, wait: Duration) -> io.Lock? {
  io.lock("{folder}/", wait) catch io.Error { reason: :busy, .. } { none }
}

// The file held this text after the folder had been locked, unless it can only be read once.
spec fn is_current(path: Path, text: Text) -> Bool {
  is_stream = any io.stat(named) returned some(found) { named == path and found.kind is not :file }
  io.lock returned _
    and io.read_text(path: path) returned text
    and (is_stream or after io.lock returned _ { io.read_text(path: path) returned text })
}

fn run(options: Options) -> u8 {
  // The sessions go by the manual and the app as they are when the run's turn comes.
  claim before worker.retake_all(book, _, _, _) {
    any manual.parse(text) returned parsed {
      identical(parsed, book) and is_current(options.manual.path(), text)
    }
  }

  claim before Seats.new(design) {
    any app.parse(text) returned parsed {
      identical(parsed, design) and is_current(options.app.path(), text)
    }
  }

  // No session starts until this manual's files have been checked for links, in the run's turn.
  claim before worker.retake_all(book, _, _, _) {
    io.lock returned _ and after io.lock returned _ {
      any album.refuse_links(folder, pictures) returned _ {
        folder == options.folder.path() and identical(pictures, book.pictures[..])
      }
    }
  }

  // The sessions go by the command line.
  claim before worker.retake_all(_, sessions, _, check_undos) {
    sessions == options.sessions and check_undos == options.check_undos
  }

  claim before session.watch_until_still(_, settle) { settle == options.settle }
  claim before session.settled_screen(_, given) { given.timeout == options.timeout }
  claim before session.send(_, _, timeout) { timeout == options.timeout }

  // Nothing is saved until the folder is locked and all the sessions have finished, and what's
  // saved is what they found for this manual.
  claim before album.update(into, picture, findings) {
    into == options.folder.path()
      and io.lock returned _
      and any worker.retake_all(book, _, _, _) returned found {
        book.pictures.has(picture) and identical(findings, found)
      }
  }

  // A mistake that's there from the start is refused before the folder is touched.
  var manual_input = Input.read(options.manual), book = parse_manual(manual_input)
  var app_input = Input.read(options.app), design = parse_app(app_input)

  // Even a run that didn't wait may come after one that read a later design.
  folder = options.folder.path()
  _lock = lock_folder(options.folder)
  if manual_input.refresh() { book = parse_manual(manual_input) }
  if app_input.refresh() { design = parse_app(app_input) }
  album.refuse_links(folder, book.pictures) catch e { fail CannotStart { message: e.unquoted() } }

  patience = Patience { timeout: options.timeout, settle: options.settle }
  findings = with Simulated = Seats.new(design) {
    with Browser = StandIn {} {
      worker.retake_all(book, options.sessions, patience, options.check_undos)
    }
  }

  // Nothing is saved until every session has finished, since a step may yet break above a picture.
  outcomes = book.pictures.map(picture => album.update(folder, picture, findings))
  io.write_stdout(report.text(options.manual.text(), book.pictures, outcomes, findings)) catch e {
    return io.report(Exit.lost_work.code, "retake: the report is incomplete: {e}")
  }

  if outcomes.any(outcome => outcome is :unsaved(_)) { return Exit.lost_work.code }
  if not findings.broken.is_empty() { return Exit.broken_steps.code }
  is_any_spoiled = book.pictures.any(picture => findings.spoiled_by(picture) is not none)
  if is_any_spoiled { Exit.spoiled.code } else { Exit.all_taken.code }
}

fn main() -> u8 {
  options = cli.read<Options>("retake") catch e { return cli.report(e) }
  run(options) catch e {
    io.report(Exit.not_started.code, "retake: {system.unquoted_line(e.message)}")
  }
}
