// Evens out a card's trimmed volumes, so that no two of their edges are just one square of the grid
// apart.
import ./card { easy_width, grid }
import ./volume { Volume }

// The heights, the depths and the distances from the middle that each lose a square.
pub type Evening { tops: Set<Int> = Set(), fronts: Set<Int> = Set(), sides: Set<Int> = Set() }
  claim every side in @sides { side >= grid }

// Two lengths are the same, or else far enough apart to cut between.
pub spec fn are_spaced(a: Int, b: Int) -> Bool { a == b or (a - b).abs() >= easy_width }

// Any two of the boxes' sides are spaced, and so are their roofs and the ground, and their fronts
// and the backdrop.
pub spec fn are_even(boxes: [Volume]) -> Bool {
  every a in boxes {
    every b in boxes { are_even_pair(a, b) }
  }
}

pub spec fn are_even_pair(a: Volume, b: Volume) -> Bool {
  a.top >= easy_width
    and a.front >= easy_width
    and are_spaced(a.top, b.top)
    and are_spaced(a.front, b.front)
    and are_spaced(a.left, b.left)
    and are_spaced(a.left, b.right)
    and are_spaced(a.right, b.right)
}

// No side, top or front has moved more than 3 mm, and each toward the middle, the ground or the
// backdrop.
pub spec fn is_nudged_from(box: Volume, volume: Volume) -> Bool {
  box.owner == volume.owner
    and 0 <= volume.top - box.top <= 3
    and 0 <= volume.front - box.front <= 3
    and (volume.left - box.left).abs() <= 3
    and (volume.right - box.right).abs() <= 3
    and box.left.abs() <= volume.left.abs()
    and box.right.abs() <= volume.right.abs()
}

// Evening out could leave nothing of this volume.
pub spec fn is_slight(volume: Volume) -> Bool {
  volume.top < easy_width or volume.front < easy_width or volume.right - volume.left <= easy_width
}

pub fn Evening.idle() -> Evening { Evening {} }

pub fn Evening.new(trimmed: [Volume]) -> Evening {
  Evening {
    tops: moving([0] + trimmed.map(volume => volume.top)),
    fronts: moving([0] + trimmed.map(volume => volume.front)),
    sides: moving(
      trimmed.map(volume => volume.left.abs()) + trimmed.map(volume => volume.right.abs())
    ),
  }
}

// The lengths that are one square past a length that stays.
fn moving(lengths: [Int]) -> Set<Int> {
  claim every n: Int {
    result.has(n) == (lengths.has(n) and lengths.has(n - grid) and not result.has(n - grid))
  }

  var found = Set<Int>()
  sorted = lengths.sorted()
  for i, length in sorted {
    invariant every n: Int {
      found.has(n) == (sorted[..i].has(n) and lengths.has(n - grid) and not found.has(n - grid))
    }

    if lengths.has(length - grid) and not found.has(length - grid) { found.add(length) }
  }

  found
}

// Returns none if the volume is left with no width, height or depth.
pub fn Evening.of(self, volume: Volume) -> Volume? {
  claim if result is some(box) { is_nudged_from(box, volume) } else { is_slight(volume) }

  (left, right) = (@side(volume.left), @side(volume.right))
  (top, front) = (moved(volume.top, @tops), moved(volume.front, @fronts))
  if left >= right or top < grid or front < grid { return none }
  Volume { owner: volume.owner, left, right, top, front }
}

fn Evening.side(self, x: Int) -> Int {
  if x < 0 { -moved(-x, @sides) } else { moved(x, @sides) }
}

fn moved(length: Int, those_moving: Set<Int>) -> Int {
  if those_moving.has(length) { length - grid } else { length }
}

pub proof fn evens_out(trimmed: [Volume], a: Volume, b: Volume) {
  require trimmed.has(a) and trimmed.has(b) and a.is_on_grid() and b.is_on_grid()
  claim if Evening(trimmed).of(a) is some(first) and Evening(trimmed).of(b) is some(second) {
    are_even_pair(first, second)
  }

  evening = Evening(trimmed)
  prove are_spaced(moved(a.top, evening.tops), 0)
  prove are_spaced(moved(a.front, evening.fronts), 0)
  prove are_spaced(moved(a.top, evening.tops), moved(b.top, evening.tops))
  prove are_spaced(moved(a.front, evening.fronts), moved(b.front, evening.fronts))
  prove are_spaced(evening.side(a.left), evening.side(b.left))
  prove are_spaced(evening.side(a.left), evening.side(b.right))
  prove are_spaced(evening.side(a.right), evening.side(b.right))
}
