import ./syntax

fn outline(text: Str) -> List<Point> {
  geometry.clockwise(text.words().map(word => syntax.parse_point(word)))
}

fn real_bounds(corners: [Point]) -> Bounds? {
  border = Border.of(geometry.edges(corners))
  found = runs(border, at => geometry.signed_distance(corners, at.vector()) < 0.0)
  if found.is_empty() { none } else { bounds_of(found) }
}

fn box_of(text: Str) -> Text {
  bounds = real_bounds(outline(text)) else return "none"
  "{bounds.low} {bounds.high}"
}

test "a strip is real if it's over 0.01 mm wide, at any angle" (degrees: u8) {
  (width, is_real) = each(("0.000002", false), ("0.005", false), ("0.01", false), ("0.01002", true))
  strip = outline("0,0 100,0 100,{width} 0,{width}").map(corner => corner.turned(F64(degrees)))
  expect real_bounds(strip) == if is_real { Bounds.around(strip) } else { none }
}

test "a real part's box reaches its tips, however sharp" (degrees: u8) {
  corners = outline(each("0,0 100,0 0,100", "0,0 100,0 0,0.02", "0,0 50,-0.1 100,0 50,0.1 60,0"))
    .map(corner => corner.turned(F64(degrees)))
  expect real_bounds(corners) == Bounds.around(corners)
}

test "a hairline is left out of the box of the part that it's joined to" {
  width = each("0.000001", "0.003", "0.005", "0.008", "0.01")
  expect box_of("0,0 {width},0 {width},90 100,90 100,100 0,100") == "0,90 100,100"
  expect box_of("0,0 {width},90 100,90 100,100 0,100") == "0,90 100,100"
  expect box_of("0,0 50,0 50,-9 {width.replace("0.", "50.")},0 100,0 100,10 0,10") == "0,0 100,10"
}

test "a hairline is still one where it forks or turns a corner" (degrees: u8) {
  corners = outline(
    each(
      "0,0 100,0 100,0.01 0.01,0.01 0.01,100 0,100",
      "0,0 100,0 100,0.01 50.01,0.01 50.01,50 50,50 50,0.01 0,0.01",
      "0,0 100,0 100,0.01 0.03732,0.01 86.60754,49.99134 86.60254,50",
    )
  )

  expect real_bounds(corners.map(corner => corner.turned(F64(degrees)))) is none
}

test box_of {
  "0,0 0.011,0 0.011,0.011 0,0.011"                   => "0,0 0.011,0.011"
  "0,0 0.011,0 0.011,90 100,90 100,100 0,100"         => "0,0 100,100"
  "0,0 100,0 100,0.004 0,5"                           => "0,0 100,5"
  "0,0 0.002,-0.002 10,-0.002 10,10 0,10"             => "0,-0.002 10,10"
  "0,0 10,0 10,9.995 90,9.995 90,0 100,0 100,10 0,10" => "0,0 100,10"
}

// The overrun of the edge before the inside corner stops the circle short of the corner after it.
expect box_of("-75,87.5 -76.295,90.738 -80.0022,90.0066 -80,90") == "-80.002,87.5 -75,90.738"
