// Draws a patch of floor as SVG: a rectangle of grout, and a polygon on it for each tile. In
// a room, a mask hides all that's off the floor.
import colors { Color }
import markup
import ./geometry { Bounds, Point, origin }
import ./layout { Layout }
import ./lengths { show }
import ./pattern { hex }
import ./room { Room }
import ./tiling { Tiling }

// The picture's longer side, in pixels. Everything inside it is in millimeters.
const picture_pixels = 900

// A wall's line is 1.5 pixels wide.
const lines_per_picture = 600

// The side of a square patch that shows four repeats, or fewer if the cell is very slender.
pub fn default_side(tiling: Tiling) -> Int {
  side = min(4.0 * tiling.cell.long.vector().length(), 200.0 * tiling.cell.short.vector().length())
  geometry.whole(side).round_up(lengths.millimeter)
}

// Draws the patch from 0,0 to `size`. It's written a line at a time, since it may be very large.
pub fn draw<E>(tiling: Tiling, size: Point, write_line: fn(Html) fails E) {
  require size.x > 0, size.y > 0

  write_line("""
    {opening_tag(Bounds { low: origin, high: size })}
    <rect width="{show(size.x)}" height="{show(size.y)}" fill="{hex(tiling.pattern.grout)}"/>
    """)

  for tile in tiling.pattern.tiles {
    // These are the shifts that bring the tile's bounds onto the patch.
    bounds = Bounds.around(tile.corners)
    shifts = Bounds { low: origin.minus(bounds.high), high: size.minus(bounds.low) }
    tiling.cell.each_shift_within(shifts, shift => {
      write_line(polygon(geometry.shifted(tile.corners, shift), tile.color))
    })
  }

  write_line("</svg>")
}

// Draws the tiles on a room's floor, in a frame that just holds all its areas.
pub fn draw_room<E>(tiling: Tiling, room: Room, write_line: fn(Html) fails E) {
  frame = Bounds.around(room.wall_corners())
  (low, size) = (frame.low, frame.high.minus(frame.low))
  (x, y, width, height) = (show(low.x), show(low.y), show(size.x), show(size.y))

  // The outlines all run clockwise, so one path fills them even where they cross.
  (walls, fixtures) = (path_data(room.areas), path_data(room.fixtures))
  write_line("""
    {opening_tag(frame)}
    <mask id="floor" maskUnits="userSpaceOnUse" x="{x}" y="{y}" width="{width}" height="{height}">
    <path d="{walls}" fill="white"/>
    """)

  if not room.fixtures.is_empty() { write_line("<path d=\"{fixtures}\" fill=\"black\"/>") }
  write_line("""
    </mask>
    <g mask="url(#floor)">
    <rect x="{x}" y="{y}" width="{width}" height="{height}" fill="{hex(tiling.pattern.grout)}"/>
    """)

  layout = Layout.of(tiling, room)
  for tile in tiling.pattern.tiles {
    layout.each_copy_of(tile, corners => write_line(polygon(corners, tile.color)))
  }

  line_width = show(max(size.x, size.y) / lines_per_picture)
  write_line("""
    </g>
    <path d="{path_data(room.areas + room.fixtures)}" fill="none" stroke="#222222" stroke-width="{line_width}"/>
    </svg>
    """)
}

fn opening_tag(frame: Bounds) -> Html {
  size = frame.high.minus(frame.low)
  longer = max(size.x, size.y)
  width = (picture_pixels * size.x).ceil_div(longer)
  height = (picture_pixels * size.y).ceil_div(longer)
  view = [frame.low.x, frame.low.y, size.x, size.y].map(show).join(" ")
  "<svg xmlns=\"http://www.w3.org/2000/svg\" width=\"{width}\" height=\"{height}\" viewBox=\"{view}\">"
}

fn path_data(outlines: [List<Point>]) -> Text {
  outlines.map(corners => "M {corners.map(corner => "{corner}").join(" L ")} Z").join(" ")
}

fn polygon(corners: [Point], color: Color) -> Html {
  points = corners.map(corner => "{corner}").join(" ")
  "<polygon points=\"{points}\" fill=\"{hex(color)}\"/>"
}
