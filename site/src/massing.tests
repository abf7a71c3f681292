import ./building { Building }

fn outline(building: Building) -> List<(Int, Int, Int, Int)> {
  volumes(building, 0).map(volume => (volume.left, volume.right, volume.top, volume.front))
}

test "a tower has a tall shaft, and tiers that step in" {
  tower = Building { kind: :tower, width: 30, height: 75, depth: 27, parts: 3 }
  expect outline(tower) == [(-15, 15, 45, 27), (-12, 12, 60, 24), (-9, 9, 75, 21)]
  expect outline(Building { ..tower, lean: -100 })
    == [(-15, 15, 45, 27), (-15, 9, 60, 24), (-15, 3, 75, 21)]
}

test "stairs go back as far as they go up" {
  stairs = Building { kind: :stairs, width: 36, height: 18, depth: 60, parts: 3 }
  expect outline(stairs) == [(-18, 18, 6, 60), (-15, 15, 12, 54), (-12, 12, 18, 48)]
}

test "a twin stands across the middle" {
  arch = Building {
    kind: :arch,
    position: 30,
    width: 24,
    height: 18,
    depth: 9,
    parts: 2,
    has_twin: true,
  }

  expect outline(arch) == [(18, 42, 18, 9), (-42, -18, 18, 9)]
}

test "a building has the size on its dials, and each tier stands on the last" (building: Building) {
  found = tiers(building, 0)
  expect found[0].front == building.depth and found[0].right - found[0].left == building.width
  expect found[found.size - 1].top == building.height
  for i in 1..found.size {
    (below, above) = (found[i - 1], found[i])
    expect below.top < above.top and above.front < below.front
    expect below.left <= above.left and above.right <= below.right
  }
}
