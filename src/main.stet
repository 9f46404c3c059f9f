// classify [--headings] [--width N] [FILE]
//
// Sorts operation tables into classes that differ only by relabeling.
import cli
import io
import system
import ./census { Census }
import ./fitting { Width }
import ./mistakes { Mistake }
import ./pieces { Sizes, Source }
import ./report

// Sorts operation tables into classes that differ only by relabeling. A table is n lines of n
// numbers from 0 to n - 1, or else has a heading that names its elements, in which case the title
// and the ruling are optional:
//
// * | e a
// --+----
// e | e a
// a | a e
//
// Blank lines separate the tables, and # starts a comment.
data Options {
  file: cli.FileOrDash?,  // the tables, which are otherwise read from standard input
  headings: Bool,         // print plain representatives with headings too
  width: Width?,          // break lines that are longer than N, except a representative's
}

Options is cli.Cli { file as "FILE", width as "--width N" }

// Prints the message on standard error, with any control characters escaped, and returns the code.
fn report_error(exit_code: u8, message: Str) -> u8 {
  io.report(exit_code, "classify: {system.unquoted_line(message)}")
}

fn take_census(path: Path?) -> Census {
  claim Census.of.calls.size <= 1
  claim if succeeds { last Census.of returned made and identical(made, result) }

  var source = Source.open(path, Sizes {})
  Census.of(edit source)
}

fn main() -> u8 {
  // Nothing but the help is printed until the whole input has been read without a mistake.
  claim never uses Stdout except [cli.read, cli.report, report.write]
  claim before report.write(written, _, _) {
    last take_census returned taken and identical(taken, written)
  }

  claim if result == 0 { cli.read failed _ or report.write returned _ }

  options = cli.read<Options>("classify") catch e { return cli.report(e) }
  census = take_census(options.file?.path()) catch e {
    return match e {
      Mistake(mistake) => report_error(1, mistake.message())
      io.Error(error) => report_error(2, "{error}")
    }
  }

  _ = report.write(census, options.headings, options.width) catch e {
    // This is how a shell reports a program whose reader has gone away.
    if e.reason is :closed { return 141 }
    return report_error(3, "the output is incomplete: {e}")
  }

  0
}
