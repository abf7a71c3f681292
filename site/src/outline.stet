// The shapes of windows, doorways, crowns and the moon.
import ./cutout { Cutout, Shape }
import ./polygon { Bounds, Point, Polygon }

const curve_steps = 8

// A cutout's edge on the sheet. It goes up the left side and down the right, so that leaving the
// polygon open leaves a crown joined to its wall.
pub fn outline(cutout: Cutout) -> Polygon {
  half = F64(cutout.right - cutout.left) / 2.0
  (middle, low) = (F64(cutout.left) + half, F64(cutout.low))
  height = F64(cutout.high - cutout.low)
  right = right_side(cutout.shape, half, height)
  left = if cutout.shape == :crescent {
    hollow(half, height)
  } else {
    right.map(point => Point(-point.x, point.y))
  }

  (left + right.reversed()).map(point => Point(middle + point.x, low + point.y))
}

// The right side of a shape from the bottom up, measured from the middle of its base.
fn right_side(shape: Shape, half: F64, height: F64) -> Polygon {
  (foot, tip) = (Point(half, 0.0), Point(0.0, height))
  match shape {
    :square => [foot, Point(half, height)]
    :gable => [foot, tip]
    :spire => [foot, Point(half * 0.45, height * 0.3), tip]
    :round => {
      quarter_ellipse(half, height / 2.0, 0.0).reversed()
        + quarter_ellipse(half, height / 2.0, height)
    }
    :arched => [foot] + quarter_ellipse(half, max(0.0, height - half), height)
    :pointed => {
      rise = min(height, half * 1.8)
      [foot] + curve(t => Point(half * (1.0 - t * t), height - rise * (1.0 - t)))
    }
    :dome => quarter_ellipse(half, 0.0, height * 0.72)[..curve_steps] + [tip]
    :crescent => {
      back = arc(120, (cos, sin) => Point(half * (1.25 * cos - 0.25), height * (0.5 + 0.5 * sin)))
      [Point(-half, 0.1 * height)] + back + [Point(-half, 0.9 * height)]
    }
  }
}

// The inside of a crescent, between its horns. In a box that's 4 wide to 5 high, this is half of a
// circle, and the crescent's back is most of a larger one.
fn hollow(half: F64, height: F64) -> Polygon {
  arc(80, (cos, sin) => Point(half * (cos - 1.0), height * (0.5 + 0.4 * sin)))
}

// A point for every ten degrees, from `degrees` below the level to as many above.
fn arc(degrees: Int, point_at: fn(F64, F64) -> Point) -> Polygon {
  List.filled_by(degrees / 5 + 1, step => {
    angle = F64(10 * step - degrees).to_radians()
    point_at(angle.cos(), angle.sin())
  })
}

fn quarter_ellipse(half: F64, from: F64, to: F64) -> Polygon {
  curve(t => {
    angle = (t * 90.0).to_radians()
    Point(half * angle.cos(), from + (to - from) * angle.sin())
  })
}

fn curve(point_at: fn(F64) -> Point) -> Polygon {
  List.filled_by(curve_steps + 1, step => point_at(F64(step) / F64(curve_steps)))
}

// The sheet judges a cutout by its bounds, so its shape mustn't stray outside them.
test "every shape stays within its bounds" (shape: Shape, width: u8, height: u8) {
  (right, high) = (Int(width) + 11, Int(height) - 19)
  cutout = Cutout { owner: 0, role: :window, shape, front: 9, left: 10, right, low: -20, high }
  for point in outline(cutout) {
    expect 10.0 <= point.x <= F64(right) and -20.0 <= point.y <= F64(high)
  }
}

test "a crescent just fills its bounds, and only its two horns reach the left" {
  bounds = Bounds { left: 0.0, right: 16.0, low: 0.0, high: 20.0 }
  edge = outline(Cutout.in_backdrop(:crescent, 0, 16, 0, 20))
  expect Bounds.around(edge) == bounds
  expect edge.filter(point => point.x == 0.0) == [Point(0.0, 18.0), Point(0.0, 2.0)]
  expect edge.filter(point => point.y == 10.0) == [Point(8.0, 10.0), Point(16.0, 10.0)]
}
