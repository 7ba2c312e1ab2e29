// retake MANUAL APP FOLDER
import cli
import io
import system
import ./album
import ./app { App }
import ./browser { Browser }
import ./findings { Findings }
import ./manual { Manual }
import ./report { Report }
import ./session { Patience, Session }
import ./stand_in { Seats, Simulated, StandIn }
import ./turn { Turn }
import ./worker { SessionCount }

// These leave no way around the claims of the functions that they list.
claim never uses Seats.new except [take_pictures]
claim never uses worker.retake_all except [take_pictures]
claim never uses Browser except [take_pictures]
claim never uses Browser except [Session.reset, Session.perform, Session.undo]
claim never uses Session.undo except [worker.retake]
claim never uses worker.Found.add_image except [worker.retake]
claim never uses worker.Found.add_suspect except [worker.retake]
claim never uses worker.Found.add_failed_undo except [worker.try_undo]
claim never uses worker.Found.add_broken except [worker.follow_route]

claim never uses files except [
  album.refuse_links,
  album.update,
  io.read_text,
  io.stat,
  io.make_folders,
  io.lock,
]

// Retakes a manual's screenshots, and reports new pictures, unchanged ones and broken steps.
data Options {
  manual: cli.File,            // the pictures and their recipes
  app: cli.File,               // the stand-in app's screens, as JSON
  folder: cli.File,            // where the pictures are kept
  sessions: SessionCount = 4,  // use at most N sessions at once
  timeout: Duration = 5s,      // wait this long for an action, and again for its screen
  settle: Duration = 100ms,    // a screen has settled once it's been still for this long
  check_undos: Bool,           // take each picture that came after an undo again, without undos
} where 1ms <= settle and settle * 2 <= timeout, "--settle has to be from 1ms to half of --timeout"

Options is cli.Cli {
  manual as "MANUAL", app as "APP", folder as "FOLDER", sessions as "-j --sessions N"
}

table Exit      | code: u8 {
  all_taken     | 0
  needs_mending | 1  // a step is broken, or a picture is spoiled
  not_started   | 2
  lost_work     | 3
}

fn exit_after(report: Report) -> Exit {
  if report.has_unsaved { return :lost_work }
  if report.has_broken or report.has_spoiled { :needs_mending } else { :all_taken }
}

fn run(options: Options) -> u8 {
  // The sessions go by the command line, and by the manual and the app of this run's turn.
  claim before take_pictures(book, design, given) {
    identical(given, options) and any turn.begin(manual_file, app_file, folder) returned current {
      (manual_file, app_file, folder) == (options.manual, options.app, options.folder)
        and identical(book, current.book)
        and identical(design, current.design)
    }
  }

  // Nothing is saved until the folder is locked and all the sessions have finished, and what's
  // saved is what they found for this manual.
  claim before album.update(into, picture, findings) {
    into == options.folder.path()
      and io.lock returned _
      and any worker.retake_all(book, _, _, _) returned found {
        book.pictures.has(picture) and identical(findings, found)
      }
  }

  Turn { book, design, lock: _lock } = take turn.begin(options.manual, options.app, options.folder)
  findings = take_pictures(book, design, options)

  // Nothing is saved until every session has finished, since a step may yet break above a picture.
  outcomes = book.pictures.map(picture => album.update(options.folder.path(), picture, findings))
  report = Report(options.manual.text(), book.pictures, outcomes, findings)
  io.write_stdout(report.text) catch e {
    return io.report(Exit.lost_work.code, "retake: the report is incomplete: {e}")
  }

  exit_after(report).code
}

fn take_pictures(book: Manual, take design: App, options: Options) -> Findings {
  claim before Seats.new(given) { identical(given, old design) }
  claim before worker.retake_all(given, sessions, _, check_undos) {
    identical(given, book) and sessions == options.sessions and check_undos == options.check_undos
  }

  claim before session.watch_until_still(_, settle) { settle == options.settle }
  claim before session.settled_screen(_, given) { given.timeout == options.timeout }
  claim before session.send(_, _, timeout) { timeout == options.timeout }

  patience = Patience { timeout: options.timeout, settle: options.settle }
  with Simulated = Seats.new(design) {
    with Browser = StandIn {} {
      worker.retake_all(book, options.sessions, patience, options.check_undos)
    }
  }
}

fn main() -> u8 {
  options = cli.read<Options>("retake") catch e { return cli.report(e) }
  run(options) catch e {
    io.report(Exit.not_started.code, "retake: {system.unquoted_line(e.message)}")
  }
}
