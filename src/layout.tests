import ./helpers { point }
import ./pattern
import ./room as rooms
import ./tiling { check }

type Place = Int where -30 <= it <= 30
type Lean = Int where -3 <= it <= 3
type Far = Int where -20_000 <= it <= 20_000
type Degrees = Int where -360 <= it <= 360

// A concave tile and a triangle, which fill the parallelogram of these two vectors.
const first = point(12, 3)
const second = point(-3, 9)
const shapes = "shape a 0,0 12,3 9,12 -3,9 2,6\nshape b 0,0 2,6 -3,9"

fn written(skew: Int, move: Point) -> Tiling {
  check(pattern.parse("""
    joint 0
    repeat {second.plus(first.times(skew))} {first.times(-1)}
    {shapes}
    tile a at {first.times(move.x).plus(second.times(move.y))} color red
    tile b at {first.times(move.y)} color blue
    """))
}

// A line for each copy on the floor, with its corners and its fit.
fn laid(tiling: Tiling, room: Room) -> List<Text> {
  layout = Layout.of(tiling, room)
  var copies = List<Text>()
  for tile in tiling.pattern.tiles {
    for batch in layout.batches_of(tile).filter(batch => batch.fit is not :left_out) {
      before = copies.size
      layout.cell.each_shift_among(batch.indexes, shift => {
        copies.push("{layout.copy_at(tile, shift)} {batch.fit}")
      })

      expect copies.size - before == batch.size()
    }
  }

  copies.sorted()
}

test "every copy on the floor is laid once, however the motif and repeat are written" (
  x: Place,
  y: Place,
  turn: Degrees,
  skew: Lean,
  across: Far,
  down: Far,
) {
  set_time_limit(120s)
  room = rooms.parse("""
    walls -30,-30 30,-30 30,-12 5,10 0,30 -30,30
    fixture -40,-3 -20,0 -40,3
    start {x},{y} turn {turn}
    """)

  floor = Floor.of(room)
  var expected = List<Text>()
  for tile in written(0, geometry.origin).pattern.tiles {
    for i in -11..=11 {
      for j in -11..=11 {
        corners = geometry.shifted(tile.corners, first.times(i).plus(second.times(j)))
          .map(corner => corner.turned(F64(turn)).plus(point(x, y)))
        if not Bounds.around(corners).meets(Bounds.around(room.wall_corners())) { continue }
        fit = floor.fit(corners)
        if fit is not :left_out { expected.push("{corners} {fit}") }
      }
    }
  }

  expect laid(written(skew, Point { x: across, y: down }), room) == expected.sorted()
}

test "a turned pattern doesn't drift in a kilometer" {
  tiling = check(
    pattern.parse("joint 0\nrepeat 1,0 0,1\nshape s 0,0 1,0 1,1 0,1\ntile s at 0,0 color red")
  )
  block = Bounds { low: point(900_000, 0), high: point(900_003, 2) }
  room = Room {
    areas: [block.corners().map(corner => corner.turned(37.0))],
    start: Start { turn: 37.0 },
  }

  copies = laid(tiling, room)
  expect copies.size == 6 and copies.all(line => line.ends_with("whole"))
}

test "a room that's all fixture has no tiles" {
  room = rooms.parse("walls 0,0 50,0 0,50\nfixture 0,0 50,0 0,50")
  expect laid(written(0, geometry.origin), room).is_empty()
}
