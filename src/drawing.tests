import ./floor { check }
import ./pattern

type Place = Int where -40 <= it <= 40
type Extent = Int where 1 <= it <= 40

test "every tile in the patch is drawn once" (
  x: Place,
  y: Place,
  stagger: Place,
  width: Extent,
  height: Extent,
) {
  bricks = check(pattern.parse("""
    joint 1
    repeat 10,0 {stagger},5
    shape brick 0,0 9,0 9,4 0,4
    tile brick at {x},{y} color red
    """))

  var drawn = List<Text>()
  draw(bricks, Point { x: width, y: height }.times(lengths.millimeter), line => {
    if line.text().starts_with("<polygon") { drawn.push(line.text()) }
  })

  var expected = List<Text>()
  for top in -4..=height {
    for left in -9..=width {
      if (top - y) % 5 != 0 or (left - x - (top - y) / 5 * stagger) % 10 != 0 { continue }
      points = "{left},{top} {left + 9},{top} {left + 9},{top + 4} {left},{top + 4}"
      expected.push("<polygon points=\"{points}\" fill=\"#ff0000\"/>")
    }
  }

  expect drawn.sorted() == expected.sorted()
}
