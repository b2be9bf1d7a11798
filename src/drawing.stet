// Draws a patch of floor as SVG: a rectangle of grout, and a polygon on it for each tile.
import colors { Color }
import markup
import ./floor { Floor }
import ./geometry { Bounds, Point, origin }
import ./lengths { show }
import ./pattern { hex }

// The picture's longer side, in pixels. Everything inside it is in millimeters.
const picture_pixels = 900

// The side of a square patch that shows four repeats, or fewer if the cell is very slender.
pub fn default_side(floor: Floor) -> Int {
  side = min(4.0 * floor.cell.long.vector().length(), 200.0 * floor.cell.short.vector().length())
  geometry.whole(side).round_up(lengths.millimeter)
}

// Draws the patch from 0,0 to `size`. It's written a line at a time, since it may be very large.
pub fn draw<E>(floor: Floor, size: Point, write_line: fn(Html) fails E) {
  require size.x > 0, size.y > 0

  longer = max(size.x, size.y)
  width = (picture_pixels * size.x).ceil_div(longer)
  height = (picture_pixels * size.y).ceil_div(longer)
  write_line("""
    <svg xmlns="http://www.w3.org/2000/svg" width="{width}" height="{height}" viewBox="0 0 {show(size.x)} {show(size.y)}">
    <rect width="{show(size.x)}" height="{show(size.y)}" fill="{hex(floor.pattern.grout)}"/>
    """)

  for tile in floor.pattern.tiles {
    // These are the shifts that bring the tile's bounds onto the patch.
    bounds = Bounds.around(tile.corners)
    shifts = Bounds { low: origin.minus(bounds.high), high: size.minus(bounds.low) }
    floor.cell.each_shift_within(shifts, shift => {
      write_line(polygon(geometry.shifted(tile.corners, shift), tile.color))
    })
  }

  write_line("</svg>")
}

fn polygon(corners: [Point], color: Color) -> Html {
  points = corners.map(corner => "{corner}").join(" ")
  "<polygon points=\"{points}\" fill=\"{hex(color)}\"/>"
}
