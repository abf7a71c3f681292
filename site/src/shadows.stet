// The shadows that the paper casts on itself. The light is fixed to the card, high on the right, so
// they're worked out once for a design and not again as the card moves.
import ./camera { lift }
import ./folds { Plane }
import ./pieces { Piece }
import ./polygon { Bounds, Point, Polygon, clipped }

// How far a ray moves across and down for each millimeter that it goes toward the backdrop.
const drift = -0.75
const drop = 0.55

pub fn shadows_on(receiver: Piece, casters: [Piece]) -> List<Polygon> {
  onto = receiver.panel.plane
  var found = List<Polygon>()
  for caster in casters {
    if not could_shade(caster, receiver) { continue }
    for ring in caster.rings {
      found.push(receiver.bounds.crop(cast(ring, caster.panel.plane, onto)) else continue)
    }
  }

  found
}

// A quick test that rules out most pairs.
fn could_shade(caster: Piece, receiver: Piece) -> Bool {
  (from, onto) = (caster.panel.plane, receiver.panel.plane)
  (a, b) = (ray_length(from, caster.bounds.low, onto), ray_length(from, caster.tip, onto))
  (shortest, longest) = (max(0.0, min(a, b)), max(a, b))
  longest > 0.0
    and caster.bounds.left + drift * longest < receiver.bounds.right
    and caster.bounds.right + drift * shortest > receiver.bounds.left
}

// The shadow that a ring in one plane casts on another, both in the sheet's coordinates.
fn cast(ring: [Point], from: Plane, onto: Plane) -> Polygon {
  clipped(ring, point => ray_length(from, point.y, onto)).map(point => {
    length = ray_length(from, point.y, onto)
    Point(point.x + drift * length, point.y + (1.0 - drop) * length)
  })
}

// How far toward the backdrop a ray goes from a place on one plane until it meets the other.
fn ray_length(from: Plane, at: F64, onto: Plane) -> F64 {
  (up, forward) = lift(from, at)
  match onto {
    :upright(front) => forward - F64(front)
    :level(top) => (up - F64(top)) / drop
  }
}

test "a wall's shadow falls down and to the left on the backdrop, and never forward" {
  wall = Bounds { left: 0.0, right: 10.0, low: 0.0, high: 30.0 }.corners()
  shadow = cast(wall, :upright(20), :upright(0))
  expect shadow.map(point => (point.x.round(), point.y.round()))
    == [(-15.0, 9.0), (-15.0, 39.0), (-5.0, 39.0), (-5.0, 9.0)]
  expect cast(wall, :upright(20), :upright(30)).is_empty()
}
