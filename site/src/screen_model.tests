// Follows the preview's paths through their SVG transforms, as a browser would.
import ./card { Card }
import ./polygon { Point }
import ./tracing { number }

// A matrix has four decimals, which from the lowest viewpoint can put a point this far out.
pub const rounding = 0.25

pub data Matrix { a: F64, b: F64, c: F64, d: F64, e: F64, f: F64 }

pub fn Matrix.new(transform: Str) -> Matrix {
  terms = transform.strip_prefix("matrix(")?.strip_suffix(")") else ""
  [a, b, c, d, e, f] =
    terms.words().list().map(term => number(term)) else panic("{transform} isn't a matrix")
  Matrix { a, b, c, d, e, f }
}

pub fn Matrix.to_screen(self, point: Point) -> Point {
  Point(@a * point.x + @c * point.y + @e, @b * point.x + @d * point.y + @f)
}

pub fn Matrix.from_screen(self, point: Point) -> Point {
  (x, y, scale) = (point.x - @e, point.y - @f, @a * @d - @b * @c)
  Point((@d * x - @c * y) / scale, (@a * y - @b * x) / scale)
}

pub fn corners(path: Str) -> List<Point> {
  numbers = path
    .replace("M", " ")
    .replace("L", " ")
    .replace("Z", " ")
    .words()
    .list()
    .map(word => number(word))
  List.filled_by(numbers.size / 2, i => Point(numbers[2 * i], numbers[2 * i + 1]))
}

// Expects a face of the shut card to be under the cover, and a building's to be 3 mm inside the
// edge and 8 mm from the sides. Faces are drawn up to half a millimeter wide, to hide the seams.
pub fn expect_covered(path: Str, face: Matrix, cover: Matrix, card: Card, is_built: Bool) {
  (side, edge) = if is_built {
    (card.half_width - 8, card.leaf - 3)
  } else {
    (card.half_width, card.leaf)
  }

  expect corners(path).size >= 4
  for corner in corners(path) {
    under = cover.from_screen(face.to_screen(corner))
    expect under.x.abs() <= F64(side) + 0.5 + rounding
    expect -rounding <= under.y <= F64(edge) + rounding
  }
}

// Whether a filled path covers a point of the screen. A hole runs the other way round, and cancels.
pub fn covers(path: Str, matrix: Matrix, point: Point) -> Bool {
  var winding = 0
  for part in path.split('Z') {
    ring = corners(part).map(corner => matrix.to_screen(corner))
    for i, from in ring {
      to = ring[(i + 1) % ring.size]
      if (from.y <= point.y) == (to.y <= point.y) { continue }
      crossing = from.x + (to.x - from.x) * (point.y - from.y) / (to.y - from.y)
      if crossing > point.x {
        winding += if to.y > from.y { 1 } else { -1 }
      }
    }
  }

  winding != 0
}
