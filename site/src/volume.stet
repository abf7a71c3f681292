// The room that a building asks for, and how much of it a card can give.
import ./card { Card, grid }

// A solid that stands on the ground with its back against the backdrop. `left` and `right` are
// measured from the middle of the card, `top` from the ground and `front` from the backdrop.
// `owner` is the position of its building in the design. Only a finished one, which has been
// trimmed and evened out, is called a box.
pub data Volume { owner: Int, left: Int, right: Int, top: Int, front: Int }
  where left < right and top >= grid and front >= grid

pub fn Volume.width(self) -> Int { @right - @left }

// Shutting the card flattens a volume until its top front edge is `top + front` from the spine, and
// `reach` is the most that may be.
pub spec fn Volume.fits(self, card: Card, reach: Int) -> Bool {
  @top + @front <= reach and -card.half_span <= @left and @right <= card.half_span
}

pub spec fn Volume.is_on_grid(self) -> Bool {
  @left % grid == 0 and @right % grid == 0 and @top % grid == 0 and @front % grid == 0
}

// Cuts a volume down until it fits, or returns none if it's wholly off the side. It loses height
// before depth, so that whatever stands on it still has a roof to stand on.
pub fn Volume.trimmed(self, card: Card, reach: Int) -> Volume? {
  proved require reach >= 2 * grid
  claim (result is none) == (@right <= -card.half_span or @left >= card.half_span)
  claim if @fits(card, reach) { result == self }
  claim if result is some(kept) {
    kept.fits(card, reach)
      and kept.top <= @top
      and kept.front <= @front
      and kept.top + kept.front == min(@top + @front, reach)
  }

  // It's still the same building's, and covers all of its width that's within the card's margins.
  claim if result is some(kept) {
    kept.owner == @owner
      and kept.left == max(@left, -card.half_span)
      and kept.right == min(@right, card.half_span)
  }

  // It loses depth only once it's as low as a block can be.
  claim if result is some(kept) { kept.front == @front or kept.top == grid }
  claim if result is some(kept) and @is_on_grid() and reach % grid == 0 { kept.is_on_grid() }

  left = max(@left, -card.half_span)
  right = min(@right, card.half_span)
  if left >= right { return none }
  front = min(@front, reach - grid)
  Volume { owner: @owner, left, right, top: min(@top, reach - front), front }
}

// The volume and its reflection in the middle of the card, which are one volume if they meet.
pub fn Volume.with_twin(self) -> List<Volume> {
  claim every volume in result {
    volume.owner == @owner and volume.top == @top and volume.front == @front
  }

  claim if @is_on_grid() {
    every volume in result { volume.is_on_grid() }
  }

  claim every x: Int {
    (any volume in result { volume.left <= x < volume.right })
      == (@left <= x < @right or -@right <= x < -@left)
  }

  if @left > 0 or @right < 0 {
    return [self, Volume { ..self, left: -@right, right: -@left }]
  }

  half = max(-@left, @right)
  [Volume { ..self, left: -half, right: half }]
}

pub fn highest_roof(volumes: [Volume]) -> Int? {
  claim (result is none) == volumes.is_empty()
  claim if result is some(roof) {
    (every volume in volumes { volume.top <= roof })
      and any volume in volumes { volume.top == roof }
  }

  volumes.map(volume => volume.top).max()
}
