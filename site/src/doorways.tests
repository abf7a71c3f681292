import test_tabs { open_tab }
import ./building { Building }
import ./design { Design }
import ./helpers { easy_plan, standing, tally, warnings }
import ./plan { Plan }

test "an arcade's doorways reach the ground, and fall away from its lean" {
  arcade = Building { kind: :arch, width: 48, height: 24, depth: 12, parts: 3, lean: 100 }
  expect standing(Plan(Design { buildings: [arcade] }).sheet.cutouts)
    == [(-19, -9, 0, 10), (-5, 5, 0, 15), (9, 19, 0, 20)]
}

test "an arcade's twin leans the other way" {
  arcade = Building { kind: :arch, width: 48, height: 24, depth: 12, parts: 3, lean: 100 }
  twins = Building { ..arcade, position: 45, has_twin: true }
  expect standing(Plan(Design { buildings: [twins] }).sheet.cutouts) == [
    (26, 36, 0, 10), (40, 50, 0, 15), (54, 64, 0, 20),
    (-64, -54, 0, 20), (-50, -40, 0, 15), (-36, -26, 0, 10),
  ]
}

test "an arcade that has joined its twin leans as its dial says in its own half" {
  arcade = Building { kind: :arch, width: 48, height: 24, depth: 12, parts: 5, has_twin: true }
  for (position, lean, tops) in [
    (12, 100, [20, 15, 10, 15, 20]),
    (12, -100, [10, 15, 20, 15, 10]),
    (-12, 100, [10, 15, 20, 15, 10]),
  ] {
    plan = Plan(Design { buildings: [Building { ..arcade, position, lean }] })
    expect plan.sheet.cutouts.map(doorway => doorway.top()) == tops
  }
}

test "arches that don't fit don't spill onto a twin" {
  arcade = Building {
    kind: :arch,
    position: 15,
    width: 18,
    height: 9,
    depth: 6,
    parts: 8,
    has_twin: true,
  }

  plan = Plan(Design { buildings: [arcade] })
  expect plan.sheet.cutouts.map(cutout => cutout.left) == [9, 17, -21, -13]
  expect plan.crowded_arcades.has(0)
}

test "an arcade has as many arches as fit, and a warning if its dial asks for more" with test_tabs {
  tab = open_tab("/#AAADAQADAAAABgIEAhsIAA")
  expect tally(tab) == "2 slits · 2 shapes · 7 folds"
  expect warnings(tab) == ["Too small for all 9 arches."]
  tab.type("Arches", "2")
  expect tally(tab) == "2 slits · 2 shapes · 7 folds" and warnings(tab).is_empty()
}

test "a doorway over a step is raised clear of it" {
  gate = Building { kind: :arch, width: 36, height: 36, depth: 12 }
  step = Building { kind: :stairs, width: 12, height: 6, depth: 24 }
  expect standing(Plan(Design { buildings: [gate, step] }).sheet.cutouts) == [(-11, 11, 9, 32)]
}

test "twin arcades that touch once they're evened out still mirror each other" {
  // This has a side in the middle, which draws theirs to it.
  post = Building { kind: :terrace, position: 6, width: 12, height: 6, depth: 6 }
  arcade = Building { kind: :arch, width: 48, height: 36, depth: 24, parts: 3, lean: 100 }
  doorways = easy_plan([Building { ..arcade, position: 27, has_twin: true }, post]).sheet.cutouts
  expect doorways.map(doorway => (doorway.left, doorway.top()))
    == [(7, 14), (21, 21), (35, 29), (-43, 29), (-29, 21), (-15, 14)]
}
