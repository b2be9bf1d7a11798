import ./helpers { bad_room_lines, point }

const sample = """
  fixture 1,1 2,1 1,2  // a comment
  start 5,-6 turn 30

  walls 0,0 0,10 20,0
  fixture 50,50 60,50 50,60
  """

test "the lines come in any order, and outlines are made clockwise" {
  expect parse(sample) == Room {
    areas: [[point(20, 0), point(0, 10), point(0, 0)]],
    fixtures: [
      [point(1, 1), point(2, 1), point(1, 2)],
      [point(50, 50), point(60, 50), point(50, 60)],
    ],
    start: Start { place: point(5, -6), turn: 30.0 },
  }
}

expect parse("walls 0,0 1,0 0,1").start == Start { place: point(0, 0), turn: 0.0 }
expect parse("walls 0,0 1,0 0,1\nstart 3,4").start == Start { place: point(3, 4), turn: 0.0 }
expect parse("\u{feff}" + sample.replace("\n", "\r\n")) == parse(sample)

test "each mistake in a room is reported at its line" {
  (line, message) = each(
    ("joint 3", "expected walls, fixture or start, but found `joint`"),
    ("walls 0,0 1,0", "expected `walls X,Y X,Y X,Y ...`"),
    ("start 0,0", "the start was already given on line 2"),
    ("fixture", "expected `fixture X,Y X,Y X,Y ...`"),
    ("fixture 0,0 1,0", "expected `fixture X,Y X,Y X,Y ...`"),
    ("fixture 0,0 1,0 7", "`7` isn't a point, such as 10,20"),
    ("fixture 0,0 1,0 0,1 0,0", "the corner 0,0 is given twice"),
    ("fixture 0,0 2,2 2,0 0,2", "the edge from 0,0 to 2,2 runs into the one from 2,0 to 0,2"),
  )

  expect bad_room_lines("{sample}\n{line}\n") == ["6: {message}"]
}

test "every bad line of a room is reported, and bad walls aren't also said to be missing" {
  expect bad_room_lines("start 0,0 turn 361\nwalls 0,0 1,0") == [
    "1: `361` isn't a number of degrees from -360 to 360",
    "2: expected `walls X,Y X,Y X,Y ...`",
  ]
}

test "missing walls are reported at the last line" {
  expect bad_room_lines("start 0,0 turn\n// nothing") == [
    "1: expected `start X,Y [turn DEGREES]`",
    "2: the file ends with no `walls X,Y X,Y X,Y ...` line",
  ]
}

test "each walls line is an area, in the order of the lines" {
  expect parse("walls 5,0 6,0 5,1\nstart 3,4\nwalls 0,0 0,1 1,0").areas
    == [[point(5, 0), point(6, 0), point(5, 1)], [point(1, 0), point(0, 1), point(0, 0)]]
}

test "every bad walls line is reported, even among good ones" {
  expect bad_room_lines("walls 0,0 1,0 7\nwalls 0,0 1,0 0,1\nwalls 0,0 1,0 0,1 0,0")
    == ["1: `7` isn't a point, such as 10,20", "3: the corner 0,0 is given twice"]
}
