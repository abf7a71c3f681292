import ./camera { Camera }
import ./design { Design }
import ./outline { outline }
import ./plan { Plan }
import ./polygon { Bounds, Point }
import ./screen_model { Matrix, corners, expect_covered, rounding }

// These are as far as the card can be dragged, and the slider moved.
type Turn = Int where -60 <= it <= 60
type Tilt = Int where 5 <= it <= 60
type Opening = Int where 0 <= it <= 90

test "any city is drawn under the shut cover, from any viewpoint" (
  design: Design,
  turn: Turn,
  tilt: Tilt,
) {
  camera = Camera { turn: F64(turn), tilt: F64(tilt), opening: 0.0 }
  expect not camera.sees_inside()
  cover = Matrix(camera.transform(:upright(0)))
  for face in Scene(Plan(design).sheet).back_to_front(turn >= 0, false) {
    expect_covered(
      face.paper,
      Matrix(camera.transform(face.plane)),
      cover,
      design.card,
      face.owner is not none,
    )
  }
}

test "each strip is drawn unbroken from edge to edge, however far the card is open" (
  design: Design,
  turn: Turn,
  opening: Opening,
) {
  camera = Camera { turn: F64(turn), opening: F64(opening) }
  leaf = F64(design.card.leaf)
  for faces in Scene(Plan(design).sheet).strips {
    x = corners(faces[0].paper)[0].x
    var reached = camera.project(x, 0.0, leaf)
    for face in faces {
      // A face's path begins by going up its left side.
      (matrix, side) = (Matrix(camera.transform(face.plane)), corners(face.paper))
      expect is_near(matrix.to_screen(Point(x, side[0].y)), reached)
      reached = matrix.to_screen(Point(x, side[1].y))
    }

    expect is_near(reached, camera.project(x, leaf, 0.0))
  }
}

test "each strip is drawn with all of its paper but what the windows and doorways take" (
  design: Design,
) {
  sheet = Plan(design).sheet
  leaf = F64(design.card.leaf)
  for i, faces in Scene(sheet).strips {
    strip = sheet.strips[i]
    bounds = Bounds { left: F64(strip.left), right: F64(strip.right), low: -leaf, high: leaf }
    var remaining = bounds.width() * bounds.height(), error = 0.001
    for cutout in sheet.cutouts {
      hole = bounds.crop(outline(cutout)) else continue
      if cutout.role != :crown { remaining -= area(hole) }

      // Paths are written to a hundredth of a millimeter.
      error += 0.01 * (Bounds.around(hole).width() + Bounds.around(hole).height())
    }

    for face in faces {
      for ring in face.paper.split('Z') { remaining -= area(bounds.crop(corners(ring)) else []) }
    }

    expect remaining.abs() < error
  }
}

// This is negative for a hole, whose ring runs the other way round.
fn area(ring: [Point]) -> F64 {
  var total = 0.0
  for i, from in ring {
    to = ring[(i + 1) % ring.size]
    total += (to.x - from.x) * (from.y + to.y) / 2.0
  }

  total
}

fn is_near(a: Point, b: Point) -> Bool { (a.x - b.x).hypot(a.y - b.y) < rounding }
