import ./volume { Volume }

const house = Volume { owner: 0, left: -24, right: 24, top: 30, front: 30 }

fn evened(boxes: [Volume]) -> List<Volume> {
  evening = Evening(boxes)
  boxes.filter_map(box => evening.of(box))
}

test "a length moves onto the last that stayed, if it's 3 mm past it" {
  lengths = [27, 15, 12, 21, 15, 18]
  expect evened(lengths.map(top => Volume { ..house, top })).map(box => box.top)
    == [27, 12, 12, 18, 12, 18]
  expect evened(lengths.map(front => Volume { ..house, front })).map(box => box.front)
    == [27, 12, 12, 18, 12, 18]
}

test "sides move toward the middle, and the left and the right count together" {
  boxes = [Volume { ..house, left: -48, right: -24 }, Volume { ..house, left: 27, right: 51 }]
  expect evened(boxes) == [boxes[0], Volume { ..house, left: 24, right: 48 }]
}

test "the middle draws a side to it only if another side is there" {
  slim = Volume { ..house, left: -3, right: 3 }
  half = Volume { ..house, left: 0 }
  expect evened([slim]) == [slim] and evened([slim, half]) == [half]
}

test "a box that has no width, height or depth left is dropped" {
  sliver =
    each(Volume { ..house, left: 21 }, Volume { ..house, top: 3 }, Volume { ..house, front: 3 })
  expect evened([sliver]).is_empty()
}

expect evened([]).is_empty()
