// retake MANUAL
import cli
import io
import system
import ./manual { Manual }
import ./tree { Tree }

// Lists a manual's pictures in the order to take them.
data Options {
  manual: cli.File,  // the pictures and their recipes
}

Options is cli.Cli { manual as "MANUAL" }

// A failure that ends the run before any session starts.
data BadInput { message: Text }

fn read_manual(file: cli.File) -> Manual {
  text = io.read_text(file.path()) catch e { fail BadInput { message: e.unquoted() } }
  manual.parse(text) catch mistake {
    fail BadInput { message: "{file}:{mistake.line_number}: {mistake.problem.message}" }
  }
}

fn main() -> u8 {
  options = cli.read<Options>("retake") catch e { return cli.report(e) }
  book = read_manual(options.manual) catch e {
    return io.report(2, "retake: {system.unquoted_line(e.message)}")
  }

  for picture in Tree.merge(book.pictures).tour(book.undos) { Console.print(picture.name) }
  0
}
