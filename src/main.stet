// classify [FILE]
//
// Sorts operation tables into classes that differ only by relabeling.
import cli
import io
import system
import ./classes
import ./input { Input, Mistake }
import ./pieces { Sizes, Source }
import ./report

// Sorts operation tables into classes that differ only by relabeling. A table is n lines of n
// numbers from 0 to n - 1. Blank lines separate the tables, and # starts a comment.
data Options {
  file: cli.FileOrDash?,  // the tables, which are otherwise read from standard input
}

Options is cli.Cli { file as "FILE" }

fn read_input(path: Path?) -> Input {
  var source = Source.open(path, Sizes {}), all = Input {}
  while source.next_batch(input => input) is some(batch) {
    for piece in take batch {
      all.lines.extend(piece.result.lines.map(line => piece.lines_before + line))
      all.tables.append(piece.result.tables)
    }
  }

  all
}

// Prints the message on standard error, with any control characters escaped, and returns the code.
fn report_error(exit_code: u8, message: Str) -> u8 {
  io.report(exit_code, "classify: {system.unquoted_line(message)}")
}

fn main() -> u8 {
  options = cli.read<Options>("classify") catch e { return cli.report(e) }
  given = read_input(options.file?.path()) catch e {
    return match e {
      Mistake(mistake) => report_error(1, mistake.message())
      io.Error(error) => report_error(2, "{error}")
    }
  }

  found = classes.classify(given.tables)
  io.with_stdout(add => report.write(given, found, add)) catch e {
    return report_error(3, "the output is incomplete: {e}")
  }

  0
}
