import ./building { Building }
import ./cities { City }
import ./design { Design }
import ./plan { Plan }

const tower = Building { kind: :tower, width: 24, height: 45, depth: 15 }

// Each place's left, right, low and high.
fn places(design: Design) -> List<(Int, Int, Int, Int)> {
  narrow_places(Plan(design).sheet).map(patch => (patch.left, patch.right, patch.low, patch.high))
}

test "a tower whose tiers step in by 3 mm has four ribbons and two ledges" {
  tiered = Building { ..tower, width: 36, height: 90, depth: 24, parts: 3 }
  expect places(Design { buildings: [tiered] }) == [
    (-18, -15, 33, 54), (-15, -12, 54, 72), (12, 15, 54, 72), (15, 18, 33, 54),
    (-15, 15, 30, 33), (-12, 12, 51, 54),
  ]
}

test "Old town has 12 ribbons, and the longest is 51 mm" {
  ribbons = between_slits(Plan(City.old_town.design()).sheet.slits)
    .filter(patch => patch.right - patch.left == 3)
  expect ribbons.size == 12 and ribbons.map(patch => patch.high - patch.low).max() == 51
}

test "folds that are 3 mm apart up the sheet aren't narrow unless they face each other" {
  other = Building { ..tower, position: 39, height: 48, depth: 18 }
  expect places(Design { buildings: [Building { ..tower, position: -36 }, other] }).is_empty()
}

test "two slits that nearly meet end to end leave a narrow bridge" {
  // These two walls are flush, and meet only from 18 to 21 mm up.
  low = Building { ..tower, position: -12, height: 21 }
  porch = Building { ..tower, position: 12, height: 18, depth: 30 }
  expect places(Design { buildings: [low, Building { ..tower, position: 12 }, porch] })
    == [(-1, 1, 3, 6)]
}

test "the top edge isn't narrow, however near to it a ridge comes in the shut card" {
  tallest = Building { ..tower, height: 120, depth: 24 }
  expect places(Design { card: :a6, buildings: [tallest] }).is_empty()
  expect places(Design { card: :a6, buildings: [Building { ..tallest, height: 75 }] }).is_empty()
}

test "a card that's easy to cut has no narrow place" (design: Design) {
  expect places(Design { ..design, is_easy_to_cut: true }).is_empty()
}

test "a millimeter is in a narrow place just if it's between two near slits or two near folds" (
  design: Design,
) {
  sheet = Plan(Design { ..design, is_easy_to_cut: false }).sheet

  // These are the squares that have a slit on their left, and those with a fold along their foot.
  var slit = Set<(Int, Int)>(), folded = Set<(Int, Int)>()
  for cut in sheet.slits {
    for at in cut.low..cut.high { slit.add((cut.x, at)) }
  }

  for fold in fold_lines(sheet) {
    for x in fold.left..fold.right { folded.add((x, fold.at)) }
  }

  var narrow = Set<(Int, Int)>()
  for width in 1..6 {
    for step in 0..width {
      for (x, at) in slit {
        if slit.has((x + width, at)) { narrow.add((x + step, at)) }
        is_whole = not slit.has((x, at + 1)) and not slit.has((x, at + width))
        if is_whole and slit.has((x, at + width + 1)) {
          narrow.add((x - 1, at + 1 + step))
          narrow.add((x, at + 1 + step))
        }
      }

      for (x, at) in folded {
        if folded.has((x, at + width)) { narrow.add((x, at + step)) }
      }
    }
  }

  var tinted = Set<(Int, Int)>()
  for patch in narrow_places(sheet) {
    for x in patch.left..patch.right {
      for at in patch.low..patch.high { tinted.add((x, at)) }
    }
  }

  expect tinted == narrow
}
