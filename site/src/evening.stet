// Evens out a card's boxes, so that no two of their edges are just one square of the grid apart.
import ./card { grid }
import ./volume { Volume }

// The heights, the depths and the distances from the middle that each lose a square.
pub type Evening { tops: Set<Int> = Set(), fronts: Set<Int> = Set(), sides: Set<Int> = Set() }

pub fn Evening.idle() -> Evening { Evening {} }

pub fn Evening.new(boxes: [Volume]) -> Evening {
  Evening {
    tops: moving([0] + boxes.map(box => box.top)),
    fronts: moving([0] + boxes.map(box => box.front)),
    sides: moving(boxes.map(box => box.left.abs()) + boxes.map(box => box.right.abs())),
  }
}

// The lengths that are one square past a length that stays.
fn moving(lengths: [Int]) -> Set<Int> {
  var found = Set<Int>()
  for length in lengths.sorted() {
    if lengths.has(length - grid) and not found.has(length - grid) { found.add(length) }
  }

  found
}

// Returns none if the box is left with no width, height or depth.
pub fn Evening.of(self, box: Volume) -> Volume? {
  (left, right) = (@side(box.left), @side(box.right))
  (top, front) = (moved(box.top, @tops), moved(box.front, @fronts))
  if left >= right or top < grid or front < grid { return none }
  Volume { owner: box.owner, left, right, top, front }
}

fn Evening.side(self, x: Int) -> Int {
  if x < 0 { -moved(-x, @sides) } else { moved(x, @sides) }
}

fn moved(length: Int, those_moving: Set<Int>) -> Int {
  if those_moving.has(length) { length - grid } else { length }
}
