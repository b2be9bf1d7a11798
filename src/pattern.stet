// Reads a pattern file. README.md describes the syntax.
import colors { Color }
import ./geometry { Point }
import ./lengths { Length }
import ./syntax { BadLine, Keyword, parse_length, parse_outline, parse_point, parse_turn }

// A tile in its place in the motif. Its corners run clockwise.
pub data Tile { line: Int, shape: Text, corners: List<Point>, color: Color }

pub data Repeat { line: Int, first: Point, second: Point }

pub data Pattern { joint: Length, grout: Color, repeat: Repeat, tiles: List<Tile> }
  where joint >= 0, not tiles.is_empty()

const default_grout = colors.rgb(0xc8, 0xc2, 0xb6)

const keywords: List<Keyword> = [
  Keyword { usage: "joint WIDTH", is_required: true },
  Keyword { usage: "grout COLOR" },
  Keyword { usage: "repeat X,Y X,Y", is_required: true },
  Keyword { usage: "shape NAME X,Y X,Y X,Y ...", may_repeat: true },
  Keyword {
    usage: "tile SHAPE at X,Y [turn DEGREES] color COLOR",
    is_required: true,
    may_repeat: true,
  },
]

// A shape whose line was refused has no corners. It's kept so that its tiles aren't blamed too.
type Shape { line: Int, corners: List<Point>? }

// What has been read so far.
type Draft {
  joint: Length? = none,
  grout: Color = default_grout,
  repeat: Repeat? = none,
  shapes: Map<Text, Shape> = Map(),
  tiles: List<Tile> = [],
}

// Fails with a problem for each line that's wrong.
pub fn parse(source: [u8]) -> Pattern {
  var draft = Draft {}
  syntax.read_lines(
    source,
    keywords,
    (line, keyword, words) => draft.read_line(line, keyword, words),
  )
  joint = draft.joint else panic("a missing or bad joint line is a problem")
  repeat = draft.repeat else panic("a missing or bad repeat line is a problem")
  Pattern { joint, grout: draft.grout, repeat, tiles: draft.tiles }
}

fn Draft.read_line(edit self, line: Int, keyword: Keyword, words: [Str]) {
  match words {
    ["joint", width] => @joint = parse_joint(width)
    ["grout", color] => @grout = parse_color(color)
    ["repeat", a, b] => @repeat = Repeat { line, first: parse_point(a), second: parse_point(b) }
    ["shape", name, ..] => @add_shape(line, keyword, name, words[2..])
    ["tile", name, "at", place, "color", color] => {
      @add_tile(line, name, parse_point(place), 0.0, parse_color(color))
    }
    ["tile", name, "at", place, "turn", turn, "color", color] => {
      @add_tile(line, name, parse_point(place), parse_turn(turn), parse_color(color))
    }
    else => fail keyword.misuse()
  }
}

fn Draft.add_shape(edit self, line: Int, keyword: Keyword, name: Str, words: [Str]) {
  if @shapes.get(name) is some(earlier) {
    fail BadLine { message: "the shape `{name}` was already given on line {earlier.line}" }
  }

  edit shape = @shapes.get_or_insert(name, Shape { line, corners: none })
  shape.corners = parse_outline(keyword, words)
}

fn Draft.add_tile(edit self, line: Int, name: Str, place: Point, turn: F64, color: Color) {
  shape = @shapes.get(name)
    else fail BadLine { message: "no shape `{name}` comes before this line" }
  outline = shape.corners else return
  corners = outline.map(corner => corner.turned(turn).plus(place))
  @tiles.push(Tile { line, shape: name, corners, color })
}

fn parse_joint(word: Str) -> Length {
  width = parse_length(word)
  if width < 0 { fail BadLine { message: "the joint can't be negative" } }
  width
}

fn parse_color(word: Str) -> Color {
  if colors.parse(word) is some(color) and color.alpha() == 255 { return color }
  fail BadLine { message: "`{word}` isn't a solid color, such as teal or #1f6f78" }
}

// A Color prints with its opacity, which some SVG readers don't accept.
pub fn hex(color: Color) -> Text { "#{(color.rgba >> 8).hex(6)}" }
