// Points and polygons in a plane, and the SVG paths that draw them.

pub data Point { x: F64, y: F64 }

pub fn Point.new(x: F64, y: F64) -> Point { Point { x, y } }

pub type Polygon = List<Point>

pub fn rectangle(left: Int, right: Int, low: Int, high: Int) -> Polygon {
  [(left, low), (left, high), (right, high), (right, low)].map(((x, y)) => Point(F64(x), F64(y)))
}

// A line through the points, which doesn't return to the first.
pub fn open_path(points: [Point]) -> Text {
  "M" + points.map(point => "{number(point.x)} {number(point.y)}").join("L")
}

pub fn closed_path(polygons: [Polygon]) -> Text {
  polygons.map(polygon => open_path(polygon) + "Z").join("")
}

// A length to a hundredth of a millimeter, with no decimals if it's whole.
fn number(length: F64) -> Text {
  length.to_fixed(if length == length.round() { 0 } else { 2 })
}

expect closed_path([rectangle(0, 2, -1, 3)]) == "M0 -1L0 3L2 3L2 -1Z"
expect open_path([Point(0.125, 1.0), Point(2.0 / 3.0, 0.0)]).ends_with("1L0.67 0")
