import ./helpers { bad_pattern_lines, point }

const sample = """
  joint 2.5  // a comment
  repeat 100,0 0,100

  shape wedge 0,0 0,10 20,0
  tile wedge at 5,5 turn 90 color #f80
  """

test "a shape is made clockwise, turned and then moved" {
  corners: List<Point> = [point(5, 25), point(-5, 5), point(5, 5)]
  expect parse(sample) == Pattern {
    joint: 2_500_000,
    grout: default_grout,
    repeat: Repeat { line: 2, first: point(100, 0), second: point(0, 100) },
    tiles: [Tile { line: 5, shape: "wedge", corners, color: colors.rgb(255, 136, 0) }],
  }
}

expect parse("{sample}\ngrout Navy").grout == colors.rgb(0, 0, 128)

test "a file from Windows reads the same" {
  expect parse("\u{feff}" + sample.replace("\n", "\r\n")) == parse(sample)
}

test "each mistake is reported at its line" {
  (line, message) = each(
    ("tiles", "expected joint, grout, repeat, shape or tile, but found `tiles`"),
    ("joint 3", "the joint was already given on line 1"),
    ("repeat 1,0 0,1", "the repeat was already given on line 2"),
    ("grout", "expected `grout COLOR`"),
    ("grout \"/><script>", "`\"/><script>` isn't a solid color, such as teal or #1f6f78"),
    ("grout transparent", "`transparent` isn't a solid color, such as teal or #1f6f78"),
    ("shape wedge 0,0 1,0 0,1", "the shape `wedge` was already given on line 4"),
    ("shape s 0,0 1,0", "expected `shape NAME X,Y X,Y X,Y ...`"),
    ("shape s 0,0 1,0 7", "`7` isn't a point, such as 10,20"),
    ("shape s 0,0 1,0 0,1e9", "`1e9` isn't a number of millimeters from -1000000 to 1000000"),
    ("shape s 0,0 1,0 0,1 0,0", "the corner 0,0 is given twice"),
    ("shape s 0,0 2,2 2,0 0,2", "the edge from 0,0 to 2,2 runs into the one from 2,0 to 0,2"),
    ("tile wedge at 0,0", "expected `tile SHAPE at X,Y [turn DEGREES] color COLOR`"),
    ("tile hex at 0,0 color red", "no shape `hex` comes before this line"),
    ("tile wedge at 0,0 turn 361 color red", "`361` isn't a number of degrees from -360 to 360"),
  )

  expect bad_pattern_lines("{sample}\n{line}\n") == ["6: {message}"]
}

expect bad_pattern_lines(concat([sample.bytes, [10, 0xff]])) == ["6: the line isn't UTF-8 text"]

test "all bad lines are reported, but a bad shape's tiles aren't blamed" {
  expect bad_pattern_lines(sample.replace("2.5", "-1").replace("20,0", "0,10"))
    == ["1: the joint can't be negative", "4: the corner 0,10 is given twice"]
}

test "a shape with too few corners doesn't get its tiles blamed" {
  expect bad_pattern_lines(sample.replace(" 20,0", ""))
    == ["4: expected `shape NAME X,Y X,Y X,Y ...`"]
}

test "a line that isn't UTF-8 isn't also said to be missing" {
  (before, after) = sample.cut_text("a comment")
  expect bad_pattern_lines(concat([before.bytes, [0xb1], (after else "").bytes]))
    == ["1: the line isn't UTF-8 text"]
}

test "however a line goes on after its keyword and name, no other line is blamed" (
  words_kept: u8,
  tail: List<u8>,
) {
  (line, opening_words) = each((1, 1), (2, 1), (4, 2), (5, 1))
  var lines = sample.lines().map(text => copy text.bytes)
  words = sample.lines()[line - 1].words().list()
  kept = words.first_items(opening_words + Int(words_kept) % words.size)
  lines[line - 1] = concat([kept.join(" "), " ", tail.filter(byte => byte is not ('\n' | '\r'))])
  found = bad_pattern_lines(lines.join("\n"))
  expect found.size <= 1 and found.all(complaint => complaint.starts_with("{line}: "))
}

test "an empty file lacks three lines" {
  expect bad_pattern_lines("") == [
    "1: the file ends with no `joint WIDTH` line",
    "1: the file ends with no `repeat X,Y X,Y` line",
    "1: the file ends with no `tile SHAPE at X,Y [turn DEGREES] color COLOR` line",
  ]
}
