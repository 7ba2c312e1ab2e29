// Runs take turns at a folder, so that it doesn't end up with pictures of two designs.
import cli
import io
import system
import ./album
import ./app { App }
import ./manual { Manual }

pub data CannotStart { message: Text }

// The manual and the app as they were when the turn came. It lasts until the lock is dropped.
pub data Turn { book: Manual, design: App, lock: io.Lock }

// Waits until no other run has the folder.
pub fn begin(manual_file: cli.File, app_file: cli.File, folder: cli.File) -> Turn {
  claim if succeeds {
    any manual.parse(text) returned parsed {
      identical(parsed, result.book) and is_current(manual_file.path(), text)
    }
  }

  claim if succeeds {
    any app.parse(text) returned parsed {
      identical(parsed, result.design) and is_current(app_file.path(), text)
    }
  }

  // This manual's files have been checked for links, with the folder locked.
  claim if succeeds {
    io.lock returned _ and after io.lock returned _ {
      any album.refuse_links(checked, pictures) returned _ {
        checked == folder.path() and identical(pictures, result.book.pictures[..])
      }
    }
  }

  // A mistake that's there from the start is refused before the folder is touched.
  var manual_input = Input.read(manual_file), book = parse_manual(manual_input)
  var app_input = Input.read(app_file), design = parse_app(app_input)

  // Even a run that didn't wait may come after one that read a later design.
  lock = lock_folder(folder)
  if manual_input.refresh() { book = parse_manual(manual_input) }
  if app_input.refresh() { design = parse_app(app_input) }
  album.refuse_links(folder.path(), book.pictures) catch e {
    fail CannotStart { message: e.unquoted() }
  }

  Turn { book, design, lock }
}

// The file held this text after the folder had been locked, unless it can only be read once.
spec fn is_current(path: Path, text: Text) -> Bool {
  is_stream = any io.stat(named) returned some(found) { named == path and found.kind is not :file }
  io.lock returned _
    and io.read_text(path: path) returned text
    and (is_stream or after io.lock returned _ { io.read_text(path: path) returned text })
}

fn read_text(file: cli.File) -> Text {
  io.read_text(file.path()) catch e { fail CannotStart { message: e.unquoted() } }
}

// The manual's file or the app's, with what it held when it was last read.
data Input { file: cli.File, text: Text, is_stream: Bool }

fn Input.read(file: cli.File) -> Input {
  found = io.stat(file.path()) catch e { fail CannotStart { message: e.unquoted() } }
  Input { file, text: read_text(file), is_stream: found is some(stat) and stat.kind is not :file }
}

// Reads the file again, and returns whether it has changed. A stream, such as a pipe, can only be
// read once.
fn Input.refresh(edit self) -> Bool {
  if @is_stream { return false }

  earlier = replace(edit @text, read_text(@file))
  @text != earlier
}

fn parse_manual(input: Input) -> Manual {
  manual.parse(input.text) catch mistake {
    fail CannotStart { message: "{input.file}:{mistake.line_number}: {mistake.problem.message}" }
  }
}

fn parse_app(input: Input) -> App {
  app.parse(input.text) catch e { fail CannotStart { message: "{input.file}: {e.message}" } }
}

fn lock_folder(folder: cli.File) -> io.Lock {
  {
    io.make_folders(folder.path())
    if try_lock(folder.path(), 0s) is some(lock) { return lock }
    Log.line("retake: waiting for another run on {system.unquoted_line(folder.text())}")

    // A single wait with no limit would log its own advice, which is to end the other run.
    loop {
      if try_lock(folder.path(), 1m) is some(lock) { return lock }
    }
  } catch e {
    fail CannotStart { message: e.unquoted() }
  }
}

fn try_lock(folder: Path, wait: Duration) -> io.Lock? {
  // Without the slash, if the folder had been removed, this would make a file in its place.
  io.lock("{folder}/", wait) catch io.Error { reason: :busy, .. } { none }
}
