import ./geometry { Point }

type Small = Int where 0 <= it <= 20
type Corners = (Small, Small, Small, Small)

fn box(corners: Corners) -> Bounds {
  Bounds.around([Point { x: corners.0, y: corners.1 }, Point { x: corners.2, y: corners.3 }])
}

test "each box that meets the target is found once" (all: List<Corners>, target: Corners) {
  boxes = all.map(box)
  var found = List<Int>()
  Index.of(boxes).each_meeting(box(target), position => found.push(position))
  expect found.sorted()
    == List.filled_by(boxes.size, i => i).filter(i => boxes[i].meets(box(target)))
  expect Index.of(boxes).any_meeting(box(target), i => i % 2 == 1) == found.any(i => i % 2 == 1)
}
