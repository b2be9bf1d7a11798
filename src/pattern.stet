// Reads a pattern file. README.md describes the syntax.
import colors { Color }
import ./geometry { Point }
import ./lengths { Length }

// A reason to reject a pattern, and the line to look at.
pub data Problem { line: Int, message: Text }

pub data Rejection { problems: List<Problem> } where not problems.is_empty()

// A tile in its place in the motif. Its corners run clockwise.
pub data Tile { line: Int, shape: Text, corners: List<Point>, color: Color }

pub data Repeat { line: Int, first: Point, second: Point }

pub data Pattern { joint: Length, grout: Color, repeat: Repeat, tiles: List<Tile> }
  where joint >= 0, not tiles.is_empty()

const default_grout = colors.rgb(0xc8, 0xc2, 0xb6)

table Keyword | usage: Str                                     | is_required: Bool | may_repeat: Bool {
  joint       | "joint WIDTH"                                  | true              | false
  grout       | "grout COLOR"                                  | false             | false
  repeat      | "repeat X,Y X,Y"                               | true              | false
  shape       | "shape NAME X,Y X,Y X,Y ..."                   | false             | true
  tile        | "tile SHAPE at X,Y [turn DEGREES] color COLOR" | true              | true
}

// What's wrong with the line that's being read.
type BadLine { message: Text }

// A shape whose line was refused has no corners. It's kept so that its tiles aren't blamed too.
type Shape { line: Int, corners: List<Point>? }

// What has been read so far.
type Draft {
  first_lines: Map<Keyword, Int> = Map(),
  joint: Length? = none,
  grout: Color = default_grout,
  repeat: Repeat? = none,
  shapes: Map<Text, Shape> = Map(),
  tiles: List<Tile> = [],
}

// Fails with a problem for each line that's wrong.
pub fn parse(source: [u8]) -> Pattern {
  var draft = Draft {}, problems = List<Problem>(), line = 0
  for bytes in (source.strip_prefix("\u{feff}") else source).trim_end().split('\n') {
    line += 1
    draft.read_line(line, bytes) catch e { problems.push(Problem { line, message: e.message }) }
  }

  for keyword in Keyword.all {
    if keyword.is_required and not draft.first_lines.has(keyword) {
      problems.push(Problem { line, message: "the file ends with no `{keyword.usage}` line" })
    }
  }

  if not problems.is_empty() { fail Rejection { problems } }
  joint = draft.joint else panic("a missing or bad joint line is a problem")
  repeat = draft.repeat else panic("a missing or bad repeat line is a problem")
  Pattern { joint, grout: draft.grout, repeat, tiles: draft.tiles }
}

fn Draft.read_line(edit self, line: Int, bytes: [u8]) {
  if bytes.utf8() is some(text) { return @read_text(line, text) }

  // Its keyword and name still count as given, so that other lines aren't blamed for lacking them.
  @read_text(line, bytes.utf8_lossy()) catch _ {}
  fail BadLine { message: "the line isn't UTF-8 text" }
}

fn Draft.read_text(edit self, line: Int, text: Str) {
  words = text.cut_text("//").0.words().list()
  first = words.first() else return
  keyword = Keyword.from_name(first) else fail BadLine {
    message: "expected joint, grout, repeat, shape or tile, but found `{first}`",
  }

  first_line = @first_lines.get_or_insert(keyword, line)
  if first_line != line and not keyword.may_repeat {
    fail BadLine { message: "the {keyword.name} was already given on line {first_line}" }
  }

  match words {
    ["joint", width] => @joint = parse_joint(width)
    ["grout", color] => @grout = parse_color(color)
    ["repeat", a, b] => @repeat = Repeat { line, first: parse_point(a), second: parse_point(b) }
    ["shape", name, ..] => @add_shape(line, name, words[2..])
    ["tile", name, "at", place, "color", color] => {
      @add_tile(line, name, parse_point(place), 0.0, parse_color(color))
    }
    ["tile", name, "at", place, "turn", turn, "color", color] => {
      @add_tile(line, name, parse_point(place), parse_turn(turn), parse_color(color))
    }
    else => fail BadLine { message: "expected `{keyword.usage}`" }
  }
}

fn Draft.add_shape(edit self, line: Int, name: Str, words: [Str]) {
  if @shapes.get(name) is some(earlier) {
    fail BadLine { message: "the shape `{name}` was already given on line {earlier.line}" }
  }

  edit shape = @shapes.get_or_insert(name, Shape { line, corners: none })
  shape.corners = parse_outline(words)
}

fn Draft.add_tile(edit self, line: Int, name: Str, place: Point, turn: F64, color: Color) {
  shape = @shapes.get(name)
    else fail BadLine { message: "no shape `{name}` comes before this line" }
  outline = shape.corners else return
  corners = outline.map(corner => corner.turned(turn).plus(place))
  @tiles.push(Tile { line, shape: name, corners, color })
}

fn parse_outline(words: [Str]) -> List<Point> {
  if words.size < 3 { fail BadLine { message: "expected `{Keyword.shape.usage}`" } }
  corners = words.map(word => parse_point(word))
  for edge in geometry.edges(corners) {
    if edge.length() <= F64(lengths.tolerance) {
      fail BadLine { message: "the corner {edge.to} is given twice" }
    }
  }

  if geometry.self_contact(corners) is some((a, b)) {
    fail BadLine {
      message: "the edge from {a.from} to {a.to} runs into the one from {b.from} to {b.to}",
    }
  }

  geometry.clockwise(corners)
}

fn parse_length(word: Str) -> Length {
  lengths.parse(word) else {
    limit = lengths.show(lengths.max_length)
    fail BadLine { message: "`{word}` isn't a number of millimeters from -{limit} to {limit}" }
  }
}

fn parse_joint(word: Str) -> Length {
  width = parse_length(word)
  if width < 0 { fail BadLine { message: "the joint can't be negative" } }
  width
}

fn parse_point(word: Str) -> Point {
  (x, some(y)) = word.cut(',')
    else fail BadLine { message: "`{word}` isn't a point, such as 10,20" }
  Point { x: parse_length(x), y: parse_length(y) }
}

fn parse_turn(word: Str) -> F64 {
  if word.to_float() is some(degrees) and -360.0 <= degrees <= 360.0 { return degrees }
  fail BadLine { message: "`{word}` isn't a number of degrees from -360 to 360" }
}

fn parse_color(word: Str) -> Color {
  if colors.parse(word) is some(color) and color.alpha() == 255 { return color }
  fail BadLine { message: "`{word}` isn't a solid color, such as teal or #1f6f78" }
}
