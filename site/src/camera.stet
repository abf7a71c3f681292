// Where the card's paper appears on the screen. The view has no perspective, so each panel is its
// own shape on the sheet, moved by one matrix.
import ./card { Card }
import ./folds { Plane }
import ./polygon { Bounds, Point }

// In degrees: how far the camera has gone round to the right, how far it looks down, and how far
// the card is open.
pub data Camera { turn: F64 = 13.0, tilt: F64 = 19.0, opening: F64 = 90.0 }

// The point that's `up` along the backdrop and `forward` along the ground.
pub fn Camera.project(self, x: F64, up: F64, forward: F64) -> Point {
  (turn, tilt, opening) = (@turn.to_radians(), @tilt.to_radians(), @opening.to_radians())
  along_table = forward + up * opening.cos()
  nearness = x * turn.sin() + along_table * turn.cos()
  Point(
    x * turn.cos() - along_table * turn.sin(),
    nearness * tilt.sin() - up * opening.sin() * tilt.cos(),
  )
}

// How far up and forward a place on the sheet ends up, if its panel lies in `plane`.
pub fn lift(plane: Plane, at: F64) -> (F64, F64) {
  match plane {
    :upright(front) => (at + F64(front), F64(front))
    :level(top) => (F64(top), F64(top) - at)
  }
}

pub fn Camera.place(self, plane: Plane, on_sheet: Point) -> Point {
  (up, forward) = lift(plane, on_sheet.y)
  @project(on_sheet.x, up, forward)
}

// How far right of the card's middle a point on the screen is, if it's on a panel in `plane`.
pub fn Camera.across_at(self, plane: Plane, on_screen: Point) -> F64 {
  (origin, along) = (@place(plane, Point(0.0, 0.0)), @place(plane, Point(0.0, 1.0)))
  area(origin, along, on_screen) / area(origin, along, @place(plane, Point(1.0, 0.0)))
}

// How far above the ground that point is, while the card is open.
pub fn Camera.height_at(self, plane: Plane, on_screen: Point) -> F64 {
  (origin, across) = (@place(plane, Point(0.0, 0.0)), @place(plane, Point(1.0, 0.0)))
  along = area(origin, across, on_screen) / area(origin, across, @place(plane, Point(0.0, 1.0)))
  lift(plane, along).0
}

// The area of the parallelogram on these corners. Its sign is the side of `a` to `b` that `c` is
// on.
fn area(a: Point, b: Point, c: Point) -> F64 {
  (b.x - a.x) * (c.y - a.y) - (b.y - a.y) * (c.x - a.x)
}

// `place` as an SVG transform.
pub fn Camera.transform(self, plane: Plane) -> Text {
  origin = @place(plane, Point(0.0, 0.0))
  (across, along) = (@place(plane, Point(1.0, 0.0)), @place(plane, Point(0.0, 1.0)))
  terms = [
    across.x - origin.x,
    across.y - origin.y,
    along.x - origin.x,
    along.y - origin.y,
    origin.x,
    origin.y,
  ]
  "matrix({terms.map(term => term.to_fixed(4)).join(" ")})"
}

// A move on the screen, in millimeters to the right and up a wall of the fully open card.
pub fn Camera.move_on_wall(self, across: F64, down: F64) -> (Int, Int) {
  (unit_right, unit_up) = (@project(1.0, 0.0, 0.0), @project(0.0, 1.0, 0.0))
  right = across / unit_right.x
  rise = (down - right * unit_right.y) / unit_up.y
  (right.round().to_int_clamped(-1000, 1000), rise.round().to_int_clamped(-1000, 1000))
}

// Whether the inside of the backdrop is toward the camera, and not the card's cover.
pub fn Camera.sees_inside(self) -> Bool {
  (across, up) = (@project(1.0, 0.0, 0.0), @project(0.0, 1.0, 0.0))
  across.x * up.y < across.y * up.x
}

// The part of the screen that holds the card, however far it's open.
pub fn Camera.frame(self, card: Card) -> Bounds {
  (side, leaf) = (F64(card.half_width + 8), F64(card.leaf + 6))
  var corners = [-side, side].map(x => @project(x, 0.0, 0.0))
  for degrees in 0..91 by 10 {
    swung = Camera { ..self, opening: F64(degrees) }
    corners += [-side, side].map(x => swung.project(x, leaf, 0.0))
  }

  Bounds.around(corners)
}
