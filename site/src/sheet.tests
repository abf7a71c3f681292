import ./cutout { Cutout, Role }
import ./design { Design }
import ./volume { Volume }

// On the sheet, this house's front runs from -15 to 15, and its roof from 15 to 30.
const house = Volume { owner: 0, left: 0, right: 30, top: 30, front: 15 }

const window = Cutout {
  owner: 0,
  role: :window,
  shape: :square,
  front: 15,
  left: 3,
  right: 27,
  low: -12,
  high: 12,
}

fn can_cut(cutout: Cutout, boxes: [Volume]) -> Bool {
  var sheet = Sheet(:large, 123, 3, boxes)
  sheet.cut(cutout)
}

test "the sheet is sliced wherever a box begins or ends" {
  sheet =
    Sheet(:large, 123, 3, [house, Volume { owner: 1, left: 21, right: 81, top: 9, front: 24 }])
  expect sheet.strips.map(strip => (strip.left, strip.blocks.size))
    == [(-89, 0), (0, 1), (21, 2), (30, 1), (81, 0)]
}

test "at every millimeter across, the blocks are the outline of what was asked for" (
  design: Design,
) {
  boxes = design.boxes()
  for strip in Sheet(design.card, design.reach(), design.thinnest_strip(), boxes).strips {
    expect strip.right - strip.left >= 3
    expect strip.blocks.all(block => block.height() >= 3 and block.depth() >= 3)
    for x in strip.left..strip.right {
      here = boxes.filter(box => box.left <= x < box.right)
      for box in here {
        expect strip.blocks.any(block => box.top <= block.top and box.front <= block.front)
      }

      for block in strip.blocks {
        expect here.any(box => box.top == block.top and box.front == block.front)
      }
    }
  }
}

test "a window needs the whole gap on all four sides" {
  expect can_cut(window, [house])
  expect not can_cut(Cutout { ..window, left: 2 }, [house])
  expect not can_cut(Cutout { ..window, right: 28 }, [house])
  expect not can_cut(Cutout { ..window, low: -13 }, [house])
  expect not can_cut(Cutout { ..window, high: 13 }, [house])
}

test "a window may cross to a neighbor only if their fronts are flush" {
  wide = Cutout { ..window, right: 40 }
  expect can_cut(wide, [house, Volume { ..house, left: 30, right: 60, top: 45 }])
  expect not can_cut(wide, [house, Volume { ..house, left: 30, right: 60, top: 45, front: 18 }])
}

test "windows keep the gap between them" {
  var sheet = Sheet(:large, 123, 3, [house])
  expect sheet.cut(Cutout { ..window, right: 10 })
  expect not sheet.cut(Cutout { ..window, left: 12 })
  expect sheet.cut(Cutout { ..window, left: 13 })
}

test "a window in the backdrop needs the whole gap from each roof, each slit and the spine" {
  above = Cutout { ..window, owner: none, front: 0, low: 33, high: 50 }
  expect can_cut(above, [house]) and not can_cut(Cutout { ..above, low: 32 }, [house])
  beside = Cutout { ..above, left: 33, right: 50, low: 3 }
  expect can_cut(beside, [house]) and not can_cut(Cutout { ..beside, left: 32 }, [house])
  expect not can_cut(Cutout { ..beside, low: 2 }, [house])
  expect not can_cut(above, [house, Volume { ..house, top: 60, front: 6 }])
  expect not can_cut(Cutout { ..above, role: each(Role.doorway, Role.crown) }, [house])
}

test "a doorway goes right down to the fold, and never leaves a sliver of a sill" {
  expect can_cut(Cutout { ..window, role: :doorway, low: -15 }, [house])
  expect not can_cut(Cutout { ..window, role: :doorway, low: -14 }, [house])
}

test "a crown leaves some roof behind it, and stays inside the shut card" {
  crown = Cutout { ..window, role: :crown, low: 15, high: 27 }
  expect can_cut(crown, [house])
  expect not can_cut(Cutout { ..crown, high: 28 }, [house])

  tall = Volume { ..house, top: 102 }
  expect can_cut(Cutout { ..crown, low: 87, high: 93 }, [tall])
  expect not can_cut(Cutout { ..crown, low: 87, high: 94 }, [tall])
}
