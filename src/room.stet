// Reads a room file. README.md describes the syntax.
import ./geometry { Point }
import ./syntax { Keyword, parse_outline, parse_point, parse_turn }

// Where the pattern's 0,0 goes, and how many degrees the pattern is turned clockwise about it.
pub data Start { place: Point = geometry.origin, turn: F64 = 0.0 }

// Each area is given by its walls. The floor is inside any area and outside every fixture. All the
// outlines run clockwise.
pub data Room {
  areas: List<List<Point>>,
  fixtures: List<List<Point>> = [],
  start: Start = Start {},
}

pub fn Room.wall_corners(self) -> List<Point> { @areas.flat_map(walls => walls) }

const keywords: List<Keyword> = [
  Keyword { usage: "walls X,Y X,Y X,Y ...", is_required: true, may_repeat: true },
  Keyword { usage: "fixture X,Y X,Y X,Y ...", may_repeat: true },
  Keyword { usage: "start X,Y [turn DEGREES]" },
]

// Fails with a problem for each line that's wrong.
pub fn parse(source: [u8]) -> Room {
  var room = Room { areas: [] }
  syntax.read_lines(source, keywords, (_, keyword, words) => room.read_line(keyword, words))
  room
}

fn Room.read_line(edit self, keyword: Keyword, words: [Str]) {
  match words {
    ["walls", ..] => @areas.push(parse_outline(keyword, words[1..]))
    ["fixture", ..] => @fixtures.push(parse_outline(keyword, words[1..]))
    ["start", place] => @start = Start { place: parse_point(place) }
    ["start", place, "turn", turn] => {
      @start = Start { place: parse_point(place), turn: parse_turn(turn) }
    }
    else => fail keyword.misuse()
  }
}
