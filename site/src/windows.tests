import ./design { Design }
import ./helpers { easy_plan, standing }
import ./plan { Plan }

const house = Building { kind: :tower, width: 18, height: 18, depth: 12, windows: :square }

test "windows fill a front in centered rows" {
  plan = Plan(Design { buildings: [house] })
  expect standing(plan.sheet.cutouts)
    == [(-6, -2, 3, 7), (2, 6, 3, 7), (-6, -2, 10, 14), (2, 6, 10, 14)]
  expect plan.omitted.is_empty()
}

test "a tall window is shortened to fit a low wall, but no further than square" {
  low = Building { ..house, width: 12, height: 12, windows: :tall }
  expect standing(Plan(Design { buildings: [low] }).sheet.cutouts) == [(-2, 2, 3, 9)]
  expect Plan(Design { buildings: [Building { ..low, height: 9 }] }).sheet.cutouts.is_empty()
}

test "a window that's too wide for its tower is omitted" {
  narrow = Building { ..house, width: 12, window_width: 8 }
  expect Plan(Design { gap: 2, buildings: [narrow] }).sheet.cutouts.size == 1
  plan = Plan(Design { gap: 3, buildings: [narrow] })
  expect plan.sheet.cutouts.is_empty() and plan.omitted.size == 1
}

test "a window beside a neighbor is omitted, and one behind it isn't counted" {
  porch = Building { kind: :terrace, position: 6, width: 12, height: 6, depth: 24 }
  plan = Plan(Design { buildings: [house, porch] })
  expect standing(plan.sheet.cutouts) == [(-6, -2, 10, 14), (2, 6, 10, 14)]
  expect standing(plan.omitted) == [(-6, -2, 3, 7)]
}

test "a window that overhangs its tier leaves room for its twin's" {
  // The top tier runs from 3 to 9 mm right of the middle, and is flush with the wall.
  tower = Building { ..house, position: 12, height: 90, depth: 27, parts: 3, lean: -100 }
  twins = Building { ..tower, has_twin: true, window_width: 12 }
  wall = Building { kind: :terrace, width: 48, height: 90, depth: 21 }
  cutouts = Plan(Design { buildings: [twins, wall] }).sheet.cutouts
  expect standing(cutouts.filter(cutout => cutout.front == wall.depth))
    == [(2, 14, 75, 87), (-14, -2, 75, 87)]
}

test "tiers that share a wall share its rows of windows" {
  // One wall is 36 mm wide up to 36 mm, and 24 wide from there to 48.
  plan = easy_plan([Building { ..house, width: 36, height: 48, depth: 24, parts: 2 }])
  expect plan.omitted.is_empty()
  expect plan.sheet.cutouts.map(window => (window.left, window.low + window.front)) == [
    (-12, 7), (-2, 7), (8, 7),
    (-12, 17), (-2, 17), (8, 17),
    (-2, 27),
    (-2, 37),
  ]
}
