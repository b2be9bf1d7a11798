// What pattern files and room files share: lines that start with a keyword, and the values in them.
import ./geometry { Point }
import ./lengths { Length }

// A reason to reject a file, and the line to look at.
pub data Problem { line: Int, message: Text }

pub data Rejection { problems: List<Problem> } where not problems.is_empty()

// What's wrong with the line that's being read.
pub data BadLine { message: Text }

// A kind of line. Its usage starts with the keyword itself.
pub data Keyword { usage: Text, is_required: Bool = false, may_repeat: Bool = false }

fn Keyword.name(self) -> Str { @usage.cut(' ').0 }

pub fn Keyword.misuse(self) -> BadLine { BadLine { message: "expected `{@usage}`" } }

// Passes on the number, keyword and words of each line. Fails with a problem for each that's wrong
// or missing.
pub fn read_lines(source: [u8], keywords: [Keyword], read: fn(Int, Keyword, [Str]) fails BadLine) {
  var first_lines = Map<Text, Int>(), problems = List<Problem>(), line = 0
  for bytes in with_line_feeds(source.strip_prefix("\u{feff}") else source).trim_end().split('\n') {
    line += 1
    text = bytes.utf8_lossy()
    words = text.cut_text("//").0.words().list()
    var fault: Text? = none
    if words.first() is some(first) {
      read(line, accept_keyword(edit first_lines, keywords, line, first), words) catch e {
        fault = e.message
      }
    }

    // Its keyword and name still count as given, so that other lines aren't blamed for lacking
    // them.
    if bytes.utf8() is none { fault = "the line isn't UTF-8 text" }
    if fault is some(message) { problems.push(Problem { line, message }) }
  }

  for keyword in keywords {
    if keyword.is_required and not first_lines.has(keyword.name()) {
      problems.push(Problem { line, message: "the file ends with no `{keyword.usage}` line" })
    }
  }

  if not problems.is_empty() { fail Rejection { problems } }
}

// A line may also end at a carriage return, or at the pair CR LF.
fn with_line_feeds(source: [u8]) -> List<u8> { source.replace("\r\n", "\n").replace("\r", "\n") }

fn accept_keyword(
  edit first_lines: Map<Text, Int>,
  keywords: [Keyword],
  line: Int,
  word: Str,
) -> Keyword {
  keyword = keywords.first_where(known => known.name() == word) else {
    names = keywords.map(known => Text(known.name()))
    (others, last) = (names[..names.size - 1].join(", "), names[names.size - 1])
    fail BadLine { message: "expected {others} or {last}, but found `{word}`" }
  }

  first_line = first_lines.get_or_insert(word, line)
  if first_line != line and not keyword.may_repeat {
    fail BadLine { message: "the {word} was already given on line {first_line}" }
  }

  keyword
}

// Returns the corners in clockwise order.
pub fn parse_outline(keyword: Keyword, words: [Str]) -> List<Point> {
  if words.size < 3 { fail keyword.misuse() }
  corners = words.map(word => parse_point(word))
  for edge in geometry.edges(corners) {
    if edge.length() <= F64(lengths.tolerance) {
      fail BadLine { message: "the corner {edge.to} is given twice" }
    }
  }

  if geometry.self_contact(corners) is some((a, b)) {
    fail BadLine {
      message: "the edge from {a.from} to {a.to} runs into the one from {b.from} to {b.to}",
    }
  }

  geometry.clockwise(corners)
}

pub fn parse_length(word: Str) -> Length {
  lengths.parse(word) else {
    limit = lengths.show(lengths.max_length)
    fail BadLine { message: "`{word}` isn't a number of millimeters from -{limit} to {limit}" }
  }
}

pub fn parse_point(word: Str) -> Point {
  (x, some(y)) = word.cut(',')
    else fail BadLine { message: "`{word}` isn't a point, such as 10,20" }
  Point { x: parse_length(x), y: parse_length(y) }
}

pub fn parse_turn(word: Str) -> F64 {
  if word.to_float() is some(degrees) and -360.0 <= degrees <= 360.0 { return degrees }
  fail BadLine { message: "`{word}` isn't a number of degrees from -360 to 360" }
}
