// The boxes that a design should have, worked out slowly from README.md's rules.
import ./card { Card }
import ./design { Design }
import ./volume { Volume }

table easy_reach(card: Card) -> Int {
  :large  => 120
  :a6     => 99
  :square => 117
}

pub fn expected_boxes(design: Design) -> List<Volume> {
  reach = if design.is_easy_to_cut { easy_reach(design.card) } else { design.card.reach }
  trimmed = design.wanted_volumes().filter_map(volume => volume.trimmed(design.card, reach))
  if not design.is_easy_to_cut { return trimmed }

  var heights: List<Int> = [0], depths: List<Int> = [0], sides = List<Int>()
  for box in trimmed {
    heights.push(box.top)
    depths.push(box.front)
    sides.extend([box.left.abs(), box.right.abs()])
  }

  trimmed.filter_map(box => {
    (top, front) = (evened(box.top, heights), evened(box.front, depths))
    [left, right] = [box.left, box.right].map(
      x => evened(x.abs(), sides) * if x < 0 { -1 } else { 1 }
    ) else panic("a box has two sides")
    if left == right or top == 0 or front == 0 { return none }
    Volume { owner: box.owner, left, right, top, front }
  })
}

fn evened(length: Int, list: [Int]) -> Int {
  var last_that_stayed = list.min() else panic("the length is in the list")
  for number in list.sorted() {
    if number > length { break }
    if number != last_that_stayed + 3 { last_that_stayed = number }
  }

  last_that_stayed
}
