// The command. It exits with 1 for a rejected pattern, with 2 for a wrong command line or a file
// that can't be read, and with 3 if the output can't be written.
import cli
import io
import printf
import ./drawing
import ./floor { Floor }
import ./geometry { Point }
import ./pattern
import ./syntax { Rejection }

// No drawing is printed or saved until the pattern has passed.
claim before io.save_or_print(_, _) { floor.check returned _ }

// Checks that a repeating tile pattern leaves no gaps or overlaps, and draws it as SVG.
data Options {
  file: cli.FileOrDash,  // the pattern, or - for standard input
  out: cli.File?,        // save the drawing here, in place of printing it
  width: PatchSide?,     // the width of floor to draw (default: about four repeats)
  height: PatchSide?,    // the height of floor to draw (default: the width)
  check: Bool,           // only check the pattern, and draw nothing
}

Options is cli.Cli {
  file as "FILE", out as "-o --out", width as "--width MM", height as "--height MM"
}

// In millimeters, so that a unit is a nanometer.
type PatchSide = Decimal(6) where 0.001 <= it <= 1_000_000, "must be from 0.001 to 1000000 mm"

fn main() -> u8 {
  // A rejection always shows in the exit code, even with --check.
  claim if pattern.parse failed _ or floor.check failed _ { result == 1 }

  options = cli.read<Options>("tiles") catch e { return cli.report(e) }
  source = io.reader_or_stdin(options.file.path()).read_all() catch e {
    return io.report(2, "tiles: {e}")
  }

  passed = floor.check(pattern.parse(source)) catch e { return report_rejection(options.file, e) }
  if options.check { return 0 }
  write_drawing(passed, source, options) catch e {
    io.report(3, "tiles: can't write the drawing: {e}")
  }
}

// Returns the exit code.
fn write_drawing(passed: Floor, source: [u8], options: Options) -> u8 {
  out = options.out?.path()
  if out is some(output) and holds_pattern(output, options.file, source) {
    return io.report(2, "tiles: the drawing would overwrite the pattern")
  }

  width = options.width?.units else drawing.default_side(passed)
  size = Point { x: width, y: options.height?.units else width }
  io.save_or_print(out, add => drawing.draw(passed, size, line => add("{line.xml()}\n")))
  0
}

// A pattern that came through a pipe or a redirection can only be known by its text.
fn holds_pattern(output: Path, file: cli.FileOrDash, source: [u8]) -> Bool {
  if file.path() is some(input) and io.is_same_file(input, output) { return true }
  stat = io.stat(output) else return false
  stat.kind is :file and stat.size == source.size and io.read(output) == source
}

fn report_rejection(file: cli.FileOrDash, rejection: Rejection) -> u8 {
  for problem in rejection.problems {
    io.print_error(printf.replace_control_chars("{file.text()}:{problem.line}: {problem.message}"))
  }

  1
}
