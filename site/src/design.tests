import ./cities { City }
import ./evening_model { expected_boxes }
import ./plan { Plan }
import ./template { fold_lines }

fn easy(design: Design) -> Design { Design { ..design, is_easy_to_cut: true } }

// Each box's width, height and depth.
fn sizes(design: Design) -> List<(Int, Int, Int)> {
  design.boxes().map(box => (box.right - box.left, box.top, box.front))
}

fn slits_and_folds(design: Design) -> (Int, Int) {
  sheet = Plan(design).sheet
  (sheet.slits.size, fold_lines(sheet).size)
}

test "a tower that's easy to cut loses the tier that's only 3 mm in from the first" {
  tower = Building { kind: :tower, width: 36, height: 90, depth: 24, parts: 3 }
  design = Design { buildings: [tower] }
  expect sizes(design) == [(36, 54, 24), (30, 72, 21), (24, 90, 18)]
  expect sizes(easy(design)) == [(36, 54, 24), (24, 72, 18), (24, 90, 18)]
  expect slits_and_folds(design) == (6, 13) and slits_and_folds(easy(design)) == (4, 9)
}

test "Easy to cut makes eight steps of 3 mm into four of 6" {
  stairs = Building { kind: :stairs, width: 72, height: 24, depth: 30, parts: 8 }
  design = Design { buildings: [stairs] }
  expect slits_and_folds(design) == (16, 33) and slits_and_folds(easy(design)) == (8, 17)
  sheet = Plan(easy(design)).sheet
  expect sheet.slits.map(slit => slit.x) == [-33, -27, -21, -15, 15, 21, 27, 33]
  expect sheet.strips[4].blocks.map(block => (block.top, block.front))
    == [(6, 27), (12, 21), (18, 15), (24, 9)]
}

test "Easy to cut makes Old town's 18 slits into 10" {
  design = City.old_town.design()
  expect Plan(design).sheet.slits.size == 18
  expect Plan(easy(design)).sheet.slits.map(slit => slit.x)
    == [-81, -42, -24, -18, -12, 12, 18, 24, 42, 81]
}

test "a hidden building's edges count when the others are evened out" {
  tower = Building { kind: :tower, width: 36, height: 60, depth: 24 }
  hidden = Building { ..tower, width: 30, height: 57, depth: 21 }
  expect sizes(easy(Design { buildings: [tower, hidden] }))[0] == (30, 57, 21)
}

test "a fitting has a tier as it's wanted, trimmed and built, and one that's off the side has none" {
  terrace = Building {
    kind: :terrace,
    position: 63,
    width: 72,
    height: 30,
    depth: 24,
    parts: 3,
    lean: 100,
  }

  fittings = easy(Design { card: :square, buildings: [terrace] }).fittings()
  expect fittings.map(
    fitting => (fitting.wanted.width(), fitting.trimmed.width(), fitting.box?.width())
  ) == [(72, 27, some(24)), (60, 15, some(12)), (48, 3, none)]
  expect Design { card: :square, buildings: [terrace.turned(:position, 66)] }.fittings().size == 2
}

test "boxes and ornaments that are easy to cut have 3 mm less room" {
  steeple = Building { kind: :tower, width: 24, height: 120, depth: 24, roof: :spire }
  (card, reach) = each((Card.large, 120), (Card.a6, 99), (Card.square, 117))
  expect sizes(easy(Design { card, buildings: [steeple] })) == [(24, reach - 24, 24)]
  lower = steeple.turned(:height, reach - 33)
  spires = Plan(easy(Design { card, buildings: [lower] })).sheet.cutouts
  expect spires.map(spire => spire.top() + spire.front) == [reach]
}

test "the boxes are those of a plain model, and no block that's easy to cut is under 6 mm" (
  design: Design,
) {
  expect design.boxes() == expected_boxes(design)
  expect easy(design).boxes() == expected_boxes(easy(design))
  for strip in Plan(easy(design)).sheet.strips {
    expect strip.right - strip.left >= 6
    expect strip.blocks.all(block => block.height() >= 6 and block.depth() >= 6)
  }
}
