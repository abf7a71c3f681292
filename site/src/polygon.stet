// Points and polygons in a plane, and the SVG paths that draw them.

pub data Point { x: F64, y: F64 }

pub fn Point.new(x: F64, y: F64) -> Point { Point { x, y } }

pub type Polygon = List<Point>

// A line through the points, which doesn't return to the first.
pub fn open_path(points: [Point]) -> Text {
  "M" + points.map(point => "{number(point.x)} {number(point.y)}").join("L")
}

pub fn closed_path(polygons: [Polygon]) -> Text {
  polygons.map(polygon => open_path(polygon) + "Z").join("")
}

// A length to a hundredth of a millimeter, with no decimals if it's whole.
fn number(length: F64) -> Text {
  length.to_fixed(if length == length.round() { 0 } else { 2 })
}

expect open_path([Point(0.125, 1.0), Point(2.0 / 3.0, 0.0)]).ends_with("1L0.67 0")

// The part of a polygon where `inside` isn't negative. That has to be a linear function.
pub fn clipped(polygon: [Point], inside: fn(Point) -> F64) -> Polygon {
  var kept = Polygon()
  for i, point in polygon {
    next = polygon[(i + 1) % polygon.size]
    (here, there) = (inside(point), inside(next))
    if here >= 0.0 { kept.push(point) }
    if here * there < 0.0 {
      share = here / (here - there)
      kept.push(Point(point.x + (next.x - point.x) * share, point.y + (next.y - point.y) * share))
    }
  }

  kept
}

pub data Bounds { left: F64, right: F64, low: F64, high: F64 }

pub fn Bounds.around(points: [Point]) -> Bounds {
  first = points[0]
  var bounds = Bounds { left: first.x, right: first.x, low: first.y, high: first.y }
  for point in points {
    bounds.left = min(bounds.left, point.x)
    bounds.right = max(bounds.right, point.x)
    bounds.low = min(bounds.low, point.y)
    bounds.high = max(bounds.high, point.y)
  }

  bounds
}

pub fn Bounds.width(self) -> F64 { @right - @left }
pub fn Bounds.height(self) -> F64 { @high - @low }

pub fn Bounds.corners(self) -> Polygon {
  [Point(@left, @low), Point(@left, @high), Point(@right, @high), Point(@right, @low)]
}

// The part of a polygon that's within the bounds, if there is one.
pub fn Bounds.crop(self, polygon: [Point]) -> Polygon? {
  across = clipped(clipped(polygon, point => point.x - @left), point => @right - point.x)
  kept = clipped(clipped(across, point => point.y - @low), point => @high - point.y)
  if kept.size >= 3 { kept } else { none }
}

test "cropping keeps the part that's inside" {
  bounds = Bounds { left: 0.0, right: 2.0, low: 0.0, high: 9.0 }
  gable = [Point(0.0, 0.0), Point(4.0, 4.0), Point(8.0, 0.0)]
  expect closed_path([bounds.crop(gable) else []]) == "M0 0L2 2L2 0Z"
  expect Bounds { ..bounds, low: 3.0 }.crop(gable) is none
}
