import test_tabs { open_tab }
import ./building { Building }
import ./cutout { Cutout }
import ./design { Design }
import ./helpers { switch_easy_to_cut, tally, warnings }
import ./pattern { svg_file }
import ./sheet { Gap, is_held }
import ./surprise { invent_city }
import ./template { fold_lines }

const house = Building { kind: :tower, width: 18, height: 18, depth: 12, windows: :square }

// Each cutout's left, right, sill and top, as the card stands.
fn standing(cutouts: [Cutout]) -> List<(Int, Int, Int, Int)> {
  cutouts.map(cutout => (cutout.left, cutout.right, cutout.low + cutout.front, cutout.top()))
}

test "windows fill a front in centered rows" {
  plan = Plan(Design { buildings: [house] })
  expect standing(plan.sheet.cutouts)
    == [(-6, -2, 3, 7), (2, 6, 3, 7), (-6, -2, 10, 14), (2, 6, 10, 14)]
  expect plan.omitted.is_empty()
}

test "a tall window is shortened to fit a low wall, but no further than square" {
  low = Building { ..house, width: 12, height: 12, windows: :tall }
  expect standing(Plan(Design { buildings: [low] }).sheet.cutouts) == [(-2, 2, 3, 9)]
  expect Plan(Design { buildings: [Building { ..low, height: 9 }] }).sheet.cutouts.is_empty()
}

test "a window that's too wide for its tower is omitted" {
  narrow = Building { ..house, width: 12, window_width: 8 }
  expect Plan(Design { gap: 2, buildings: [narrow] }).sheet.cutouts.size == 1
  plan = Plan(Design { gap: 3, buildings: [narrow] })
  expect plan.sheet.cutouts.is_empty() and plan.omitted.size == 1
}

test "a window beside a neighbor is omitted, and one behind it isn't counted" {
  porch = Building { kind: :terrace, position: 6, width: 12, height: 6, depth: 24 }
  plan = Plan(Design { buildings: [house, porch] })
  expect standing(plan.sheet.cutouts) == [(-6, -2, 10, 14), (2, 6, 10, 14)]
  expect standing(plan.omitted) == [(-6, -2, 3, 7)]
}

test "an arcade's doorways reach the ground, and fall away from its lean" {
  arcade = Building { kind: :arch, width: 48, height: 24, depth: 12, parts: 3, lean: 100 }
  expect standing(Plan(Design { buildings: [arcade] }).sheet.cutouts)
    == [(-19, -9, 0, 10), (-5, 5, 0, 15), (9, 19, 0, 20)]
}

test "an arcade's twin leans the other way" {
  arcade = Building { kind: :arch, width: 48, height: 24, depth: 12, parts: 3, lean: 100 }
  twins = Building { ..arcade, position: 45, has_twin: true }
  expect standing(Plan(Design { buildings: [twins] }).sheet.cutouts) == [
    (26, 36, 0, 10), (40, 50, 0, 15), (54, 64, 0, 20),
    (-64, -54, 0, 20), (-50, -40, 0, 15), (-36, -26, 0, 10),
  ]
}

test "an arcade that has joined its twin leans as its dial says in its own half" {
  arcade = Building { kind: :arch, width: 48, height: 24, depth: 12, parts: 5, has_twin: true }
  for (position, lean, tops) in [
    (12, 100, [20, 15, 10, 15, 20]),
    (12, -100, [10, 15, 20, 15, 10]),
    (-12, 100, [10, 15, 20, 15, 10]),
  ] {
    plan = Plan(Design { buildings: [Building { ..arcade, position, lean }] })
    expect plan.sheet.cutouts.map(doorway => doorway.top()) == tops
  }
}

test "arches that don't fit don't spill onto a twin" {
  arcade = Building {
    kind: :arch,
    position: 15,
    width: 18,
    height: 9,
    depth: 6,
    parts: 8,
    has_twin: true,
  }

  plan = Plan(Design { buildings: [arcade] })
  expect plan.sheet.cutouts.map(cutout => cutout.left) == [9, 17, -21, -13]
  expect plan.crowded_arcades.has(0)
}

test "an arcade has as many arches as fit, and a warning if its dial asks for more" with test_tabs {
  tab = open_tab("/#AAADAQADAAAABgIEAhsIAA")
  expect tally(tab) == "2 slits · 2 shapes · 7 folds"
  expect warnings(tab) == ["Too small for all 9 arches."]
  tab.type("Arches", "2")
  expect tally(tab) == "2 slits · 2 shapes · 7 folds" and warnings(tab).is_empty()
}

test "a window that overhangs its tier leaves room for its twin's" {
  // The top tier runs from 3 to 9 mm right of the middle, and is flush with the wall.
  tower = Building { ..house, position: 12, height: 90, depth: 27, parts: 3, lean: -100 }
  twins = Building { ..tower, has_twin: true, window_width: 12 }
  wall = Building { kind: :terrace, width: 48, height: 90, depth: 21 }
  cutouts = Plan(Design { buildings: [twins, wall] }).sheet.cutouts
  expect standing(cutouts.filter(cutout => cutout.front == wall.depth))
    == [(2, 14, 75, 87), (-14, -2, 75, 87)]
}

test "a doorway over a step is raised clear of it" {
  gate = Building { kind: :arch, width: 36, height: 36, depth: 12 }
  step = Building { kind: :stairs, width: 12, height: 6, depth: 24 }
  expect standing(Plan(Design { buildings: [gate, step] }).sheet.cutouts) == [(-11, 11, 9, 32)]
}

test "a spire is as tall as its roof and the card allow" {
  steeple = Building { kind: :tower, width: 18, height: 84, depth: 12, roof: :spire }
  roomy = Plan(Design { buildings: [steeple] })
  expect standing(roomy.sheet.cutouts) == [(-6, 6, 84, 93)] and not roomy.trimmed_crowns.has(0)
  tight = Plan(Design { card: :a6, buildings: [steeple] })
  expect standing(tight.sheet.cutouts) == [(-6, 6, 84, 90)] and tight.trimmed_crowns.has(0)
}

// The moon has no twin.
fn cut_in_buildings(design: Design) -> List<Cutout> {
  Plan(design).sheet.cutouts.filter(cutout => cutout.owner is not none)
}

test "a city of twins is symmetrical, down to its windows" (design: Design) {
  twins = design.buildings.map(building => Building { ..building, has_twin: true })
  cutouts = cut_in_buildings(Design { ..design, buildings: twins })
  for cutout in cutouts {
    expect cutouts.has(Cutout { ..cutout, left: -cutout.right, right: -cutout.left })
  }
}

test "a twin that stands apart is a reflection, and leaves its building as it was" (
  building: Building,
  design: Design,
) {
  single = Building { ..building, has_twin: false, width: min(building.width, 60) }
  apart = single.turned(:position, each(-1, 1) * (single.width / 2 + 6))
  alone = cut_in_buildings(Design { ..design, buildings: [apart] })
  both = cut_in_buildings(Design { ..design, buildings: [Building { ..apart, has_twin: true }] })
  expect both.size == 2 * alone.size
  for cutout in alone {
    expect both.has(cutout)
    expect both.has(Cutout { ..cutout, left: -cutout.right, right: -cutout.left })
  }
}

// Each cutout's width and height.
fn sizes_cut(gap: Gap, buildings: List<Building>) -> List<(Int, Int)> {
  cutouts = Plan(Design { gap, buildings }).sheet.cutouts
  cutouts.map(cutout => (cutout.right - cutout.left, cutout.high - cutout.low))
}

test "an arch needs the whole strip between its foot and a slit, though a fold may be nearer" {
  gate = Building { kind: :arch, width: 42, height: 42, depth: 18 }
  wide = Building { kind: :terrace, width: 66, height: 12, depth: 21 }
  narrow = Building { kind: :terrace, width: 12, height: 12, depth: 36 }
  expect sizes_cut(3, [gate, wide, narrow]) == [(26, 26)]
  expect sizes_cut(6, [gate, Building { ..wide, depth: 24 }, narrow]) == [(24, 23)]
  expect sizes_cut(6, [gate, wide]) == [(24, 23)]
  expect sizes_cut(each(4, 5, 6), [gate, wide, narrow]).is_empty()
}

test "a spire needs the whole strip between its foot and a slit" {
  tower = Building { kind: :tower, width: 36, height: 60, depth: 24, roof: :spire }
  terrace = Building { kind: :terrace, width: 12, height: 57, depth: 36 }
  expect sizes_cut(6, [tower, Building { ..terrace, height: 54 }]) == [(12, 18)]
  expect sizes_cut(6, [tower, terrace]).is_empty()
}

test "up to 3 mm, the grid keeps slits from every foot, so nothing is omitted for one" (
  seed: u32,
  design: Design,
) {
  for buildings in [design.buildings, invent_city(Int(seed), :large)] {
    plan = Plan(Design { ..design, gap: each(2, 3), buildings })
    sheet = plan.sheet
    for cutout in plan.omitted {
      expect not is_held(cutout, sheet.strips, sheet.card, sheet.reach, sheet.gap)
        or sheet.cutouts.any(other => not cutout.is_apart_from(other, sheet.gap))
    }
  }
}

fn easy_plan(buildings: List<Building>) -> Plan { Plan(Design { is_easy_to_cut: true, buildings }) }

test "tiers that share a roof have one row of ornaments" {
  tower = Building { kind: :tower, width: 48, height: 18, depth: 30, parts: 2, roof: :gables }
  plan = easy_plan([tower])
  plain =
    Plan(Design { gap: 6, buildings: [Building { ..tower, height: 15, depth: 27, parts: 1 }] })
  expect svg_file(plan.sheet, :front) == svg_file(plain.sheet, :front) and plan.omitted.is_empty()
  expect (plan.sheet.slits.size, plan.sheet.cutouts.size, fold_lines(plan.sheet).size) == (2, 2, 7)
}

test "tiers that share a wall share its rows of windows" {
  // One wall is 36 mm wide up to 36 mm, and 24 wide from there to 48.
  plan = easy_plan([Building { ..house, width: 36, height: 48, depth: 24, parts: 2 }])
  expect plan.omitted.is_empty()
  expect plan.sheet.cutouts.map(window => (window.left, window.low + window.front)) == [
    (-12, 7), (-2, 7), (8, 7),
    (-12, 17), (-2, 17), (8, 17),
    (-2, 27),
    (-2, 37),
  ]
}

test "an ornament goes on the highest roof that's left" {
  // Of the upper level, 3 mm is on the card at 63, and none at 66.
  terrace = Building { kind: :terrace, width: 72, height: 30, depth: 24, parts: 2, roof: :gables }
  buildings = [Building { ..terrace, position: each(63, 66), lean: 100 }]
  expect standing(Plan(Design { card: :square, is_easy_to_cut: true, buildings }).sheet.cutouts)
      .map(bounds => bounds.2)
    == [15]
}

test "a terrace whose upper level is off the side has a gable only if it's easy to cut"
    with test_tabs {
  narrowed = "Narrowed by 48 mm to keep clear of the card's edge."
  tab = open_tab("/#AgADAQABAwAACAYICjEBAA")
  expect tally(tab) == "2 slits · 0 shapes · 5 folds"
  expect warnings(tab)
    == [narrowed, "No roof ornaments, because their places are covered or off the card."]
  switch_easy_to_cut(tab)
  expect tally(tab) == "2 slits · 1 shape · 6 folds" and warnings(tab) == [narrowed]
}

test "twins that touch once they're evened out still mirror each other" {
  // This has a side in the middle, which draws theirs to it.
  post = Building { kind: :terrace, position: 6, width: 12, height: 6, depth: 6 }
  arcade = Building { kind: :arch, width: 48, height: 36, depth: 24, parts: 3, lean: 100 }
  doorways = easy_plan([Building { ..arcade, position: 27, has_twin: true }, post]).sheet.cutouts
  expect doorways.map(doorway => (doorway.left, doorway.top()))
    == [(7, 14), (21, 21), (35, 29), (-43, 29), (-29, 21), (-15, 14)]
}

test "so do their ornaments, where those overhang onto a neighbor's roof" {
  // The top tier runs from the middle to 9 mm, and is flush with the wall.
  tower = Building { kind: :tower, position: 12, width: 18, height: 90, depth: 27, parts: 3 }
  twins = Building { ..tower, lean: -100, has_twin: true, roof: :battlements }
  wall = Building { kind: :terrace, position: 24, width: 48, height: 90, depth: 21, has_twin: true }
  post = Building { kind: :terrace, position: 6, width: 12, height: 6, depth: 6 }
  expect standing(easy_plan([twins, wall, post]).sheet.cutouts)
    == [(3, 7, 90, 93), (-7, -3, 90, 93)]
}

test "once a building's tiers are evened out, none of their cutouts is omitted for another" (
  design: Design,
) {
  plan = Plan(Design { ..design, is_easy_to_cut: true })
  sheet = plan.sheet
  for cutout in plan.omitted {
    // An arch has no tiers. A low one's doorways crowd its windows, with or without Easy to cut.
    owner = cutout.owner else continue
    if design.buildings[owner].kind == :arch { continue }
    expect not is_held(cutout, sheet.strips, sheet.card, sheet.reach, 6)
      or sheet.cutouts.all(other => other.owner != cutout.owner or cutout.is_apart_from(other, 6))
  }
}
