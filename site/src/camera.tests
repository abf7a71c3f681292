import ./folds { Plane }
import ./polygon { Point }

fn is_near(a: Point, b: Point) -> Bool { (a.x - b.x).abs() + (a.y - b.y).abs() < 0.001 }

test "from the side, a ridge swings from above its wall to beyond it" {
  // A wall that's 30 high and 12 forward has its ridge at 18 on the sheet.
  side = Camera { turn: -90.0, tilt: 0.0 }
  expect is_near(side.place(:upright(12), Point(0.0, 18.0)), Point(12.0, -30.0))
  expect is_near(
    Camera { ..side, opening: 0.0 }.place(:upright(12), Point(0.0, 18.0)),
    Point(42.0, 0.0),
  )
}

test "a wall and its roof stay joined at every angle" {
  camera = Camera { opening: F64(each(0..=90)) }
  ridge = Point(7.0, 18.0)
  expect is_near(camera.place(:upright(12), ridge), camera.place(:level(30), ridge))
}

test "the cover comes into view as the backdrop passes the line of sight" {
  expect Camera { turn: 0.0, tilt: 20.0, opening: 21.0 }.sees_inside()
  expect not Camera { turn: 0.0, tilt: 20.0, opening: 19.0 }.sees_inside()
}

test "a point on the screen is traced back to its place across a wall or a roof" {
  camera = Camera { turn: each(-60.0, 0.0, 13.0), opening: each(45.0, 90.0) }
  plane = each(Plane.upright(12), Plane.level(30))
  expect (camera.across_at(plane, camera.place(plane, Point(-7.0, 18.0))) + 7.0).abs() < 0.001
  expect (camera.height_at(plane, camera.place(plane, Point(-7.0, 18.0))) - 30.0).abs() < 0.001
}
