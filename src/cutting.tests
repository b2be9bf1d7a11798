import ./room as rooms
import ./syntax

const square = "0,0 100,0 100,100 0,100"
const hall = "walls -500,-500 500,-500 500,500 -500,500"

// The room's lines are separated by semicolons. The tile and the room are both turned.
fn turned_fit(tile: Str, lines: Str, degrees: F64) -> Fit {
  room = rooms.parse(lines.replace(";", "\n"))
  plan = Plan.of(Room {
    areas: room.areas.map(walls => turned(walls, degrees)),
    fixtures: room.fixtures.map(fixture => turned(fixture, degrees)),
  })

  plan.fit(turned(tile.words().map(word => syntax.parse_point(word)), degrees))
}

fn turned(corners: [Point], degrees: F64) -> List<Point> {
  corners.map(corner => corner.turned(degrees))
}

fn summary(fit: Fit) -> Text {
  match fit {
    :left_out => "left out"
    :whole => "whole"
    :cut(remnant) => "{remnant.percent}%"
  }
}

test "a square's fit is the same however it and its room are turned" (degrees: u8) {
  (lines, expected) = each(
    (hall, "whole"),
    ("walls {square}", "whole"),
    ("walls 0.01,0.01 99.99,0.01 99.99,99.99 0.01,99.99", "whole"),
    ("walls 0.011,0 100,0 100,100 0.011,100", "100%"),
    ("walls 100,0 200,0 200,100 100,100", "left out"),
    ("walls 99.99,0 200,0 200,100 99.99,100", "left out"),
    ("walls 99.989,0 200,0 200,100 99.989,100", "0%"),
    ("walls 10,10 60,10 60,60 10,60", "25%"),
    ("walls 0,0 24.5,0 24.5,100 0,100", "25%"),
    ("walls 0,0 24.4999,0 24.4999,100 0,100", "24%"),
    ("walls 0,0 50,0 0,50", "13%"),
    ("{hall}; fixture {square}", "left out"),
    ("{hall}; fixture 0.01,0.01 99.99,0.01 99.99,99.99 0.01,99.99", "left out"),
    ("{hall}; fixture 0,0 100,0 0,100; fixture 100,0 100,100 0,100", "left out"),
    ("{hall}; fixture 0,0 50,0 50,100 0,100; fixture 50.01,0 100,0 100,100 50.01,100", "left out"),
    ("{hall}; fixture 100,0 200,0 200,100 100,100; fixture 50,0 0,-50 100,-50", "whole"),
    ("{hall}; fixture 40,40 41,40 41,41 40,41", "100%"),
    ("{hall}; fixture 0,0 60,0 60,50 0,50; fixture 40,0 100,0 100,50 40,50", "50%"),
    ("{hall}; fixture 50,-9 50.008,-8 50.008,109 50,108", "whole"),
    (
      "{hall}; fixture 50,-9 50.008,-8 50.008,109 50,108; fixture 50.006,-9 50.014,-8 50.014,109 50.006,108",
      "100%",
    ),
    ("walls 0,0 99.985,0 99.985,100 0,100; fixture 99.992,0 200,0 200,100 99.992,100", "100%"),
    ("walls 0,0 40,0 60,100 0,100; walls 40,0 100,0 100,100 60,100", "whole"),
    ("walls -9,-9 50,-9 50,109 -9,109; walls 50,-20 120,-20 120,120 50,120", "whole"),
    ("walls 0,0 50,0 50,100 0,100; walls 50.01,0 100,0 100,100 50.01,100", "whole"),
    ("walls 0,0 50,0 50,100 0,100; walls 50.011,0 100,0 100,100 50.011,100", "100%"),
    ("walls 0,0 40,0 40,100 0,100; walls 30,0 60,0 60,100 30,100", "60%"),
    ("{hall}; walls {square}; fixture 0,0 100,0 0,100", "50%"),
  )

  expect summary(turned_fit(square, lines, F64(degrees))) == expected
}

fn box_of(lines: Str) -> Text {
  :cut(remnant) = turned_fit(square, lines, 0.0) else return "not cut"
  "{remnant.bounds.low} {remnant.bounds.high}"
}

test "the box is around every piece that's left, but no hairline" {
  expect box_of("walls 70,-10 200,-10 200,120") == "80,0 100,20"
  expect box_of("{hall}; fixture 5,-9 97,-9 97,109 5,109") == "0,0 100,100"
  expect box_of("{hall}; fixture 5,-9 99.995,-9 99.995,109 5,109") == "0,0 5,100"
  expect box_of("{hall}; fixture 0.005,-9 109,-9 109,90 0.005,90") == "0,90 100,100"
}

test "a concave tile is whole around a fixture in its notch" {
  tile = "0,0 100,0 100,100 60,100 60,40 40,40 40,100 0,100"
  expect turned_fit(tile, "{hall}; fixture 40,40 60,40 60,200 40,200", 0.0) == :whole
  expect turned_fit(tile, "walls 40,40 60,40 60,200 40,200", 0.0) == :left_out
}

test "a tile that's all hairline goes by most of its outline" {
  tile = "0,0 100,0 50,0.005"
  expect turned_fit(tile, "walls 0,-9 60,-9 60,9 0,9", 0.0) == :whole
  expect turned_fit(tile, "walls 0,-9 40,-9 40,9 0,9", 0.0) == :left_out
}
