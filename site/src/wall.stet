// Which of a building's boxes show a front, and which of those fronts make one wall. Each tier is
// taller and further back than the last, until evening out puts it inside another or flush with it.
import ./volume { Volume }

// The boxes that aren't inside another, each just once.
pub fn outermost(boxes: [Volume]) -> List<Volume> {
  claim every box in result { boxes.has(box) }
  claim every box in boxes {
    result.has(box) != any other in boxes { other != box and is_inside(box, other) }
  }

  var found = List<Volume>()
  for i, box in boxes {
    invariant every kept: Volume {
      found.has(kept)
        == (boxes[..i].has(kept)
          and not any other in boxes { other != kept and is_inside(kept, other) })
    }

    is_hidden = boxes.any(other => is_inside(box, other) and other != box)
    if not is_hidden and not found.has(box) { found.push(box) }
  }

  found
}

pub fn is_inside(box: Volume, other: Volume) -> Bool {
  other.left <= box.left
    and box.right <= other.right
    and box.top <= other.top
    and box.front <= other.front
}

// The bounds of some fronts that overlap in one plane. `roofs` has the height of each.
pub type Wall {
  pub readonly left: Int,
  pub readonly right: Int,
  pub readonly top: Int,
  roofs: List<Int>,
}

// The wall that a box is part of, among its building's `boxes`. That's usually its own front alone.
pub fn Wall.new(box: Volume, boxes: [Volume]) -> Wall {
  var wall = Wall { left: box.left, right: box.right, top: box.top, roofs: [] }
  for other in boxes {
    is_flush = other.front == box.front and other.left < box.right and box.left < other.right
    if not is_flush { continue }
    wall.left = min(wall.left, other.left)
    wall.right = max(wall.right, other.right)
    wall.top = max(wall.top, other.top)
    wall.roofs.push(other.top)
  }

  wall
}

// The lowest roof that's at least this high, or else the highest that there is.
pub fn Wall.roof_over(self, height: Int) -> Int {
  @roofs.filter(roof => roof >= height).min() else @top
}
