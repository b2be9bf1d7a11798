// The command. It exits with 1 for a rejected pattern, with 2 for a wrong command line or a file
// that can't be read, and with 3 if the output can't be written.
import cli
import io
import printf
import ./floor
import ./pattern { Rejection }

// Checks that a repeating tile pattern leaves no gaps or overlaps.
data Options {
  file: cli.FileOrDash,  // the pattern, or - for standard input
}

Options is cli.Cli { file as "FILE" }

fn main() -> u8 {
  options = cli.read<Options>("tiles") catch e { return cli.report(e) }
  source = io.reader_or_stdin(options.file.path()).read_all() catch e {
    return io.report(2, "tiles: {e}")
  }

  _ = floor.check(pattern.parse(source)) catch e { return report_rejection(options.file, e) }
  0
}

fn report_rejection(file: cli.FileOrDash, rejection: Rejection) -> u8 {
  for problem in rejection.problems {
    io.print_error(printf.replace_control_chars("{file.text()}:{problem.line}: {problem.message}"))
  }

  1
}
