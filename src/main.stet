// The command. It exits with 1 for a rejected pattern or room, with 2 for a wrong command line or a
// file that can't be read, and with 3 if the output can't be written.
import cli
import io
import printf
import ./count
import ./drawing
import ./geometry { Point }
import ./pattern
import ./pieces { Percent }
import ./room as rooms { Room }
import ./syntax { Rejection }
import ./tiling { Tiling }

// No drawing or count is printed or saved until the pattern has passed, or if the room was
// rejected.
claim before io.save_or_print(_, _) { tiling.check returned _ }
claim before io.save_or_print(_, _) { not rooms.parse failed _ }

// Checks that a repeating tile pattern leaves no gaps or overlaps, and draws it as SVG.
data Options {
  file: cli.FileOrDash,   // the pattern, or - for standard input
  out: cli.File?,         // save the drawing or the count here, in place of printing it
  width: PatchSide?,      // the width of floor to draw (default: about four repeats)
  height: PatchSide?,     // the height of floor to draw (default: the width)
  room: cli.FileOrDash?,  // lay the pattern in this room
  count: Bool,            // count the room's tiles, in place of drawing them
  sliver: Percent?,       // list the pieces that are under this share of a tile (default: 25)
  check: Bool,            // only check the pattern and any room, and output nothing
}

Options is cli.Cli {
  file as "FILE",
  out as "-o --out",
  width as "--width MM",
  height as "--height MM",
  room as "--room FILE",
  sliver as "--sliver PERCENT"
}

// In millimeters, so that a unit is a nanometer.
type PatchSide = Decimal(6) where 0.001 <= it <= 1_000_000, "must be from 0.001 to 1000000 mm"

// A file, and what was read from it.
type Input { file: cli.FileOrDash, source: List<u8> }

fn main() -> u8 {
  // A rejection always shows in the exit code, even with --check.
  claim if pattern.parse failed _ or tiling.check failed _ or rooms.parse failed _ { result == 1 }

  options = cli.read<Options>("tiles") catch e { return cli.report(e) }
  if options.conflict() is some(message) { return cli.report(cli.invalid("tiles", message)) }
  (pattern_input, room_input) = read_inputs(options) catch e { return io.report(2, "tiles: {e}") }

  // The room's problems are reported even if the pattern has some too.
  verdict: Tiling? = tiling.check(pattern.parse(pattern_input.source)) catch e {
    report_rejection(pattern_input.file, e)
    none
  }

  var room: Room? = none
  if room_input is some(input) {
    room = rooms.parse(input.source) catch e {
      report_rejection(input.file, e)
      return 1
    }
  }

  passed = verdict else return 1
  if options.check { return 0 }

  product: LogLine = if options.count { "count" } else { "drawing" }
  {
    if overwritten(options.out?.path(), pattern_input, room_input) is some(victim) {
      return io.report(2, "tiles: the {product} would overwrite the {victim}")
    }

    write_output(passed, room, options)
  } catch e {
    return io.report(3, "tiles: can't write the {product}: {e}")
  }

  0
}

fn Options.conflict(self) -> LogLine? {
  if times_given("--room") > 1 { return "--room takes one file, which may hold several areas" }
  if @sliver is not none and not @count { return "--sliver needs --count" }
  room = @room else {
    return if @count { "--count needs --room" } else { none }
  }

  if @width is not none or @height is not none {
    "--width and --height can't be used with --room"
  } else if @file.path() is none and room.path() is none {
    "the pattern and the room can't both be standard input"
  } else {
    none
  }
}

// std/cli keeps only an option's last value, unless it's a list, which its help says to repeat. It
// refuses a value that looks like an option, so only an operand after `--` can be mistaken for one.
fn times_given(option: Str) -> Size {
  words = Env.args()
  end = words.find_where(word => word == "--") else words.size
  words[..end].count(word => word.cut('=').0 == option)
}

fn read_inputs(options: Options) -> (Input, Input?) {
  pattern_input = read_input(options.file)
  room_file = options.room else return (pattern_input, none)
  (pattern_input, read_input(room_file))
}

fn read_input(file: cli.FileOrDash) -> Input {
  Input { file, source: io.reader_or_stdin(file.path()).read_all() }
}

fn write_output(passed: Tiling, room: Room?, options: Options) {
  io.save_or_print(options.out?.path(), add => match room {
    some(laid_in) if options.count => {
      limit = options.sliver else count.default_sliver_limit
      for line in count.lines(passed, laid_in, limit) { add("{line}\n") }
    }
    some(laid_in) => drawing.draw_room(passed, laid_in, line => add("{line.xml()}\n"))
    none => {
      width = options.width?.units else drawing.default_side(passed)
      size = Point { x: width, y: options.height?.units else width }
      drawing.draw(passed, size, line => add("{line.xml()}\n"))
    }
  })
}

// Names the input that the output would replace.
fn overwritten(out: Path?, pattern_input: Input, room_input: Input?) -> LogLine? {
  output = try out
  if pattern_input.is_in(output) { return "pattern" }
  if room_input is some(input) and input.is_in(output) { "room" } else { none }
}

// What came through a pipe or a redirection can only be known by its text.
fn Input.is_in(self, output: Path) -> Bool {
  if @file.path() is some(path) and io.is_same_file(path, output) { return true }
  stat = io.stat(output) else return false
  stat.kind is :file and stat.size == @source.size and io.read(output) == @source
}

fn report_rejection(file: cli.FileOrDash, rejection: Rejection) {
  for problem in rejection.problems {
    io.print_error(printf.replace_control_chars("{file.text()}:{problem.line}: {problem.message}"))
  }
}
