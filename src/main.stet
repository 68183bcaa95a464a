// bells [FILE]
//
// Reads a carillon arrangement from the file, or from standard input, and prints a limb for each
// note.
import cli
import glue
import io
import system
import ./arrangement
import ./checks
import ./plan
import ./report

// Assigns a carillon arrangement's notes to two fists and two feet.
data Options { file: cli.File? }

Options is cli.Cli { file as "FILE" }

data Failure { exit_code: u8, message: Text }

fn read_text(file: cli.File?) -> Text {
  bytes = io.reader_or_stdin(file?.path()).read_all() catch e {
    fail Failure { exit_code: 2, message: "{e}" }
  }

  bytes.into_text() else fail Failure { exit_code: 2, message: "the arrangement isn't UTF-8 text" }
}

fn run(options: Options) {
  // What's printed is the report of the plan that was made for the arrangement that was read.
  claim if succeeds {
    any read_text(file) returned source {
      any arrangement.read(text) returned piece {
        any plan.make(planned, _) returned made {
          identical(file, options.file)
            and text == source
            and identical(planned, piece)
            and io.printed() == report.text(piece, made).bytes
        }
      }
    }
  }

  source = read_text(options.file)
  piece = arrangement.read(source) catch e {
    fail Failure { exit_code: 2, message: "line {e.line}: {e.message}" }
  }

  made = plan.make(piece) catch e {
    reason = match e {
      glue.LibraryError(error) => error.message
      checks.Contradiction(contradiction) => contradiction.message
    }

    fail Failure { exit_code: 1, message: "the Python module failed: {reason}" }
  }

  io.with_stdout(add => add(report.text(piece, made))) catch e {
    fail Failure { exit_code: 3, message: "the output is incomplete: {e}" }
  }
}

fn main() -> u8 {
  options = cli.read<Options>("bells") catch e { return cli.report(e) }
  run(options) catch failure {
    return io.report(failure.exit_code, "bells: {system.unquoted_line(failure.message)}")
  }

  0
}
