// The shapes of windows, doorways and crowns.
import ./cutout { Cutout, Shape }
import ./polygon { Point, Polygon }

const curve_steps = 8

// A cutout's edge on the sheet. It goes up the left side and down the right, so that leaving the
// polygon open leaves a crown joined to its wall.
pub fn outline(cutout: Cutout) -> Polygon {
  half = F64(cutout.right - cutout.left) / 2.0
  (middle, low) = (F64(cutout.left) + half, F64(cutout.low))
  side = right_side(cutout.shape, half, F64(cutout.high - cutout.low))
  side.map(point => Point(middle - point.x, low + point.y))
    + side.reversed().map(point => Point(middle + point.x, low + point.y))
}

// Half of a shape from the bottom up, measured from the middle of its base.
fn right_side(shape: Shape, half: F64, height: F64) -> Polygon {
  (foot, tip) = (Point(half, 0.0), Point(0.0, height))
  match shape {
    :square => [foot, Point(half, height)]
    :gable => [foot, tip]
    :spire => [foot, Point(half * 0.45, height * 0.3), tip]
    :round => {
      quarter_ellipse(half, height / 2.0, 0.0).reversed()
        + quarter_ellipse(half, height / 2.0, height)
    }
    :arched => [foot] + quarter_ellipse(half, max(0.0, height - half), height)
    :pointed => {
      rise = min(height, half * 1.8)
      [foot] + curve(t => Point(half * (1.0 - t * t), height - rise * (1.0 - t)))
    }
    :dome => quarter_ellipse(half, 0.0, height * 0.72)[..curve_steps] + [tip]
  }
}

fn quarter_ellipse(half: F64, from: F64, to: F64) -> Polygon {
  curve(t => {
    angle = (t * 90.0).to_radians()
    Point(half * angle.cos(), from + (to - from) * angle.sin())
  })
}

fn curve(point_at: fn(F64) -> Point) -> Polygon {
  List.filled_by(curve_steps + 1, step => point_at(F64(step) / F64(curve_steps)))
}

// The sheet judges a cutout by its bounds, so its shape mustn't stray outside them.
test "every shape stays within its bounds" (shape: Shape, width: u8, height: u8) {
  (right, high) = (Int(width) + 11, Int(height) - 19)
  cutout = Cutout { owner: 0, role: :window, shape, front: 9, left: 10, right, low: -20, high }
  for point in outline(cutout) {
    expect 10.0 <= point.x <= F64(right) and -20.0 <= point.y <= F64(high)
  }
}
