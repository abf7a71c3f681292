import ./volume { Volume }

const tower = Volume { owner: 0, left: 0, right: 9, top: 60, front: 12 }
const terrace = Volume { owner: 1, left: 0, right: 9, top: 15, front: 33 }

test "a tower stands on the terrace in front of it, whichever came first" {
  expected: List<Block> = [
    Block { owner: 1, base: 0, top: 15, back: 12, front: 33 },
    Block { owner: 0, base: 15, top: 60, back: 0, front: 12 },
  ]
  expect Strip.settle(0, 9, [tower, terrace]).blocks == expected
  expect Strip.settle(0, 9, [terrace, tower]).blocks == expected
}

test "a box inside another gets no block, even if they share a face" {
  inside = Volume { ..tower, owner: 1, top: each(30, 60), front: each(6, 12) }
  expect Strip.settle(0, 9, [tower, inside]).blocks.map(block => block.owner) == [0]
}

expect Strip.settle(0, 9, []).blocks.is_empty()
