// The sizes of card. Every length in the program is in millimeters.
import json { Json }

// Buildings are laid out on a grid of this size, so that no panel is too small to fold.
pub const grid = 3

// Paper that's narrower than this is hard to cut or fold by hand.
pub const easy_width = 6

// A card is two leaves that meet at the spine: the ground and the backdrop. `leaf` is the distance
// from the spine to the edge of either. Buildings may use `reach` of that when the card is shut,
// and `half_span` to each side of the middle.
pub table Card | label: Str | half_width: Int | leaf: Int | half_span: Int | reach: Int {
  large        | "7 × 5 in" | 89              | 127       | 81             | 123
  a6           | "A6"       | 74              | 105       | 66             | 102
  square       | "Square"   | 62              | 124       | 54             | 120
}

pub Card is Json

claim every card: Card {
  card.reach + 3 <= card.leaf and card.half_span + 8 <= card.half_width
}

// Buildings have all the room that those margins leave, to the nearest square of the grid.
claim every card: Card {
  card.reach + grid + 3 > card.leaf and card.half_span + grid + 8 > card.half_width
}

pub fn Card.width(self) -> Int { 2 * @half_width }

// Rounds a length down to the grid.
pub fn snap(length: Int) -> Int { length.floor_div(grid) * grid }

expect [snap(0), snap(5), snap(6)] == [0, 3, 6]
