const lower = Volume { owner: 0, left: -18, right: 18, top: 36, front: 24 }
const upper = Volume { ..lower, left: -12, right: 12, top: 48 }

test "a box that's inside another is left out, and so is a second copy" {
  expect outermost([lower, Volume { ..upper, top: 36 }, upper, lower]) == [lower, upper]
}

test "boxes that are flush make one wall, and each height goes to the lowest that reaches it" {
  wall = Wall(each(lower, upper), [lower, upper])
  expect (wall.left, wall.right, wall.top) == (-18, 18, 48)
  expect [1, 36, 37, 48, 60].map(height => wall.roof_over(height)) == [36, 36, 48, 48, 48]
}

test "a box that's further back, or only touches at the side, isn't part of a wall" {
  other = each(Volume { ..upper, front: 18 }, Volume { ..upper, left: 18, right: 30 })
  wall = Wall(lower, [lower, other])
  expect (wall.left, wall.right, wall.top, wall.roof_over(48)) == (-18, 18, 36, 36)
}
