// The crescent that can be cut out of the backdrop.
import ./card { Card }
import ./cutout { Cutout }
import ./volume { Volume }

const width = 16
const height = 20
const from_top = 15
const from_right = 20

// This is only a proposal. A tall building may be cut from the same paper, and then the sheet
// refuses it.
pub fn moon(card: Card) -> Cutout {
  claim result.right - result.left == 16 and result.high - result.low == 20
  claim card.leaf - result.high == 15 and card.half_width - result.right == 20
  claim result.role == :window and result.front == 0

  (right, high) = (card.half_width - from_right, card.leaf - from_top)
  Cutout.in_backdrop(:crescent, right - width, right, high - height, high)
}

// A box's paper runs up the sheet as far as the box is high.
pub fn crowds_moon(box: Volume, card: Card, gap: Int) -> Bool {
  place = moon(card)
  place.is_near(box.left, box.right, gap) and place.low < box.top + gap
}
