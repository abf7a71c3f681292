const tower = Volume { owner: 0, left: 60, right: 90, top: 99, front: 30 }

test "a volume loses the height that would poke out, and the width that's off the side" {
  expect tower.trimmed(:large, 123) == Volume { ..tower, right: 81, top: 93 }
  expect tower.trimmed(:a6, 102) == Volume { ..tower, right: 66, top: 72 }
  expect tower.trimmed(:square, 120) is none
}

test "a volume that's too deep by itself keeps one low step" {
  expect Volume { ..tower, front: 300 }.trimmed(:a6, 102)
    == Volume { ..tower, right: 66, top: 3, front: 99 }
}

test "twins that meet become one volume" {
  expect tower.with_twin() == [tower, Volume { ..tower, left: -90, right: -60 }]
  expect Volume { ..tower, left: 0 }.with_twin() == [Volume { ..tower, left: -90 }]
}
