import ./strip { Strip }
import ./volume { Volume }

fn tower_on_terrace() -> Strip {
  tower = Volume { owner: 0, left: 0, right: 9, top: 60, front: 12 }
  Strip.settle(0, 9, [tower, Volume { ..tower, owner: 1, top: 15, front: 33 }])
}

test "creases alternate, a height and then a depth apart" {
  found = creases(tower_on_terrace())
  expect found.map(crease => crease.at) == [-33, -18, 3, 48, 60]
  expect found.map(crease => crease.bend) == [:inward, :outward, :inward, :outward, :inward]
}

test "panels fill the strip from edge to edge" {
  expect panels(tower_on_terrace(), 100) == [
    Panel { plane: :level(0), low: -100, high: -33 },
    Panel { plane: :upright(33), low: -33, high: -18, owner: 1 },
    Panel { plane: :level(15), low: -18, high: 3, owner: 1 },
    Panel { plane: :upright(12), low: 3, high: 48, owner: 0 },
    Panel { plane: :level(60), low: 48, high: 60, owner: 0 },
    Panel { plane: :upright(0), low: 60, high: 100 },
  ]
}
