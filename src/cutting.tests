import ./room as rooms
import ./syntax

const square = "0,0 100,0 100,100 0,100"
const hall = "walls -500,-500 500,-500 500,500 -500,500"

// The room's lines are separated by semicolons. The tile and the room are both turned.
fn turned_fit(tile: Str, lines: Str, degrees: F64) -> Fit {
  room = rooms.parse(lines.replace(";", "\n"))
  floor = Floor.of(Room {
    areas: room.areas.map(walls => turned(walls, degrees)),
    fixtures: room.fixtures.map(fixture => turned(fixture, degrees)),
  })

  corners = turned(tile.words().map(word => syntax.parse_point(word)), degrees)
  fit = floor.fit(corners)
  expect floor.leaves_out(corners) == (fit is :left_out)
  fit
}

fn turned(corners: [Point], degrees: F64) -> List<Point> {
  corners.map(corner => corner.turned(degrees))
}

fn summary(fit: Fit) -> Text {
  match fit {
    :left_out => "left out"
    :whole => "whole"
    :cut(pieces) =>
      pieces.map(piece => piece.percent).sorted().map(percent => "{percent}%").join(" ")
  }
}

test "a square's fit is the same however it and its room are turned" (degrees: u8) {
  (lines, expected) = each(
    (hall, "whole"),
    ("walls {square}", "whole"),
    ("walls 0.01,0.01 99.99,0.01 99.99,99.99 0.01,99.99", "whole"),
    ("walls 0.011,0 100,0 100,100 0.011,100", "100%"),
    ("walls 100,0 200,0 200,100 100,100", "left out"),
    ("walls 99.99,0 200,0 200,100 99.99,100", "left out"),
    ("walls 99.989,0 200,0 200,100 99.989,100", "0%"),
    ("walls 10,10 60,10 60,60 10,60", "25%"),
    ("walls 0,0 24.5,0 24.5,100 0,100", "25%"),
    ("walls 0,0 24.4999,0 24.4999,100 0,100", "24%"),
    ("walls 0,0 50,0 0,50", "13%"),
    ("{hall}; fixture {square}", "left out"),
    ("{hall}; fixture 0.01,0.01 99.99,0.01 99.99,99.99 0.01,99.99", "left out"),
    ("{hall}; fixture 0,0 100,0 0,100; fixture 100,0 100,100 0,100", "left out"),
    ("{hall}; fixture 0,0 50,0 50,100 0,100; fixture 50.01,0 100,0 100,100 50.01,100", "left out"),
    ("{hall}; fixture 100,0 200,0 200,100 100,100; fixture 50,0 0,-50 100,-50", "whole"),
    ("{hall}; fixture 40,40 41,40 41,41 40,41", "100%"),
    ("{hall}; fixture 0,0 60,0 60,50 0,50; fixture 40,0 100,0 100,50 40,50", "50%"),
    ("{hall}; fixture 50,-9 50.008,-8 50.008,109 50,108", "whole"),
    (
      "{hall}; fixture 50,-9 50.008,-8 50.008,109 50,108; fixture 50.006,-9 50.014,-8 50.014,109 50.006,108",
      "50% 50%",
    ),
    ("walls 0,0 99.985,0 99.985,100 0,100; fixture 99.992,0 200,0 200,100 99.992,100", "100%"),
    ("walls 0,0 40,0 60,100 0,100; walls 40,0 100,0 100,100 60,100", "whole"),
    ("walls -9,-9 50,-9 50,109 -9,109; walls 50,-20 120,-20 120,120 50,120", "whole"),
    ("walls 0,0 50,0 50,100 0,100; walls 50.01,0 100,0 100,100 50.01,100", "whole"),
    ("walls 0,0 50,0 50,100 0,100; walls 50.011,0 100,0 100,100 50.011,100", "50% 50%"),
    ("walls 0,0 40,0 40,100 0,100; walls 30,0 60,0 60,100 30,100", "60%"),
    ("{hall}; walls {square}; fixture 0,0 100,0 0,100", "50%"),
  )

  expect summary(turned_fit(square, lines, F64(degrees))) == expected
}

test "what joins and splits a square's pieces is the same however it's turned" (degrees: u8) {
  set_time_limit(120s)
  (lines, expected) = each(
    // A neck along a side, between two corners, and between a corner and a side.
    ("{hall}; fixture 10,0.01 50,0.01 50,109 10,109", "10% 50%"),
    ("{hall}; fixture 10,0.011 50,0.011 50,109 10,109", "60%"),
    (
      "{hall}; fixture 30.007,-9 109,-9 109,30 30.007,30; fixture -9,30.007 30,30.007 30,109 -9,109",
      "9% 49%",
    ),
    (
      "{hall}; fixture 30.008,-9 109,-9 109,30 30.008,30; fixture -9,30.008 30,30.008 30,109 -9,109",
      "58%",
    ),
    ("{hall}; fixture 20,0.01 30,100 10,100", "15% 75%"),
    ("{hall}; fixture 20,0.011 30,100 10,100", "90%"),
    // Parts that meet at a point, however sharp.
    ("{hall}; fixture 20,0 20.1,100 19.9,100", "20% 80%"),
    ("{hall}; fixture 20,50 19,0 21,0; fixture 20,50 21,100 19,100", "20% 80%"),
    ("{hall}; fixture 50,0 100,50 50,100 0,50", "13% 13% 13% 13%"),
    ("walls 0,0 20,0 20,20 0,20; walls 20,20 50,20 50,50 20,50", "4% 9%"),
    // Areas that touch, overlap or miss each other by a hairline.
    ("walls 0,0 20,0 20,20 0,20; walls 20,19 50,19 50,49 20,49", "13%"),
    ("walls 0,0 20,0 20,20 0,20; walls 19,19 49,19 49,49 19,49", "13%"),
    ("walls 0,0 20,0 20,20 0,20; walls 20.01,10 50,10 50,40 20.01,40", "13%"),
    ("walls 0,0 20,0 20,20 0,20; walls 20.011,10 50,10 50,40 20.011,40", "4% 9%"),
    ("walls 0,0 20,0 20,20 0,20; walls 20,10 50,10 50,40 20.009,40", "13%"),
    ("walls 0,0 20,0 20,20 0,20; walls 20.004,20 50,20 50,50 20.004,50", "4% 9%"),
    ("walls 0,0 20,0 20,20 0,20; walls 20.01,0 40,0 40,40 0,40 0,20.01 20.01,20.01", "16%"),
    // A hairline that runs into a real cut, or along the tile's side, leads nowhere.
    (
      "walls 0,0 50,0 50,100 0,100; walls 50.004,0 100,0 100,100 50.004,100; fixture -9,10 109,10 109,80 -9,80",
      "10% 20%",
    ),
    ("walls 0,0.008 100,0.008 100,100 0,100; fixture 10,0.016 50,0.016 50,109 10,109", "10% 50%"),
    // A piece may have a hole, and another piece in that.
    (
      "walls 40,40 60,40 60,60 40,60; walls 0,0 100,0 100,100 90,100 90,10 10,10 10,100 0,100; walls 0,90 100,90 100,100 0,100",
      "4% 36%",
    ),
    // A half still goes up.
    ("{hall}; fixture 24.5,-9 99.5,-9 99.5,109 24.5,109", "1% 25%"),
    ("{hall}; fixture 24.4999,-9 99.5001,-9 99.5001,109 24.4999,109", "0% 24%"),
    // A lone piece has the area of the hairlines too.
    ("{hall}; fixture 24.495,-9 99.995,-9 99.995,109 24.495,109", "25%"),
  )

  expect summary(turned_fit(square, lines, F64(degrees))) == expected
}

test "one straight wall may leave two pieces of a concave tile" (degrees: u8) {
  tile = "0,0 100,0 100,100 60,100 60,50 20,50 20,100 0,100"
  (top, expected) =
    each(("60", "10% 20%"), ("50", "13% 25%"), ("49.99", "13% 25%"), ("49.989", "38%"))
  walls = "walls -9,{top} 109,{top} 109,109 -9,109"
  expect summary(turned_fit(tile, walls, F64(degrees))) == expected
}

fn box_of(lines: Str) -> Text {
  :cut(pieces) = turned_fit(square, lines, 0.0) else return "not cut"
  pieces.map(piece => "{piece.bounds.low} {piece.bounds.high}").sorted().join("; ")
}

test "each piece has a box, which leaves out any hairline" {
  expect box_of("walls 70,-10 200,-10 200,120") == "80,0 100,20"
  expect box_of("{hall}; fixture 5,-9 97,-9 97,109 5,109") == "0,0 5,100; 97,0 100,100"
  expect box_of("{hall}; fixture 5,-9 99.995,-9 99.995,109 5,109") == "0,0 5,100"
  expect box_of("{hall}; fixture 0.005,-9 109,-9 109,90 0.005,90") == "0,90 100,100"
}

test "a concave tile is whole around a fixture in its notch" {
  tile = "0,0 100,0 100,100 60,100 60,40 40,40 40,100 0,100"
  expect turned_fit(tile, "{hall}; fixture 40,40 60,40 60,200 40,200", 0.0) == :whole
  expect turned_fit(tile, "walls 40,40 60,40 60,200 40,200", 0.0) == :left_out
}

test "a tile that's all hairline goes by most of its outline" {
  tile = "0,0 100,0 50,0.005"
  expect turned_fit(tile, "walls 0,-9 60,-9 60,9 0,9", 0.0) == :whole
  expect turned_fit(tile, "walls 0,-9 40,-9 40,9 0,9", 0.0) == :left_out
}
