// The paper that a doorway or a crown needs below its foot.
import test_tabs { open_tab }
import ./building { Building }
import ./design { Design }
import ./helpers { show, tally, warnings }
import ./plan { Plan }
import ./sheet { Gap, is_held }
import ./surprise { invent_city }

// Each cutout's width and height.
fn sizes_cut(gap: Gap, buildings: List<Building>) -> List<(Int, Int)> {
  cutouts = Plan(Design { gap, buildings }).sheet.cutouts
  cutouts.map(cutout => (cutout.right - cutout.left, cutout.high - cutout.low))
}

test "an arch needs the whole strip between its foot and a slit, though a fold may be nearer" {
  gate = Building { kind: :arch, width: 42, height: 42, depth: 18 }
  wide = Building { kind: :terrace, width: 66, height: 12, depth: 21 }
  narrow = Building { kind: :terrace, width: 12, height: 12, depth: 36 }
  expect sizes_cut(3, [gate, wide, narrow]) == [(26, 26)]
  expect sizes_cut(6, [gate, Building { ..wide, depth: 24 }, narrow]) == [(24, 23)]
  expect sizes_cut(6, [gate, wide]) == [(24, 23)]
  expect sizes_cut(each(4, 5, 6), [gate, wide, narrow]).is_empty()
}

test "a spire needs the whole strip between its foot and a slit" {
  tower = Building { kind: :tower, width: 36, height: 60, depth: 24, roof: :spire }
  terrace = Building { kind: :terrace, width: 12, height: 57, depth: 36 }
  expect sizes_cut(6, [tower, Building { ..terrace, height: 54 }]) == [(12, 18)]
  expect sizes_cut(6, [tower, terrace]).is_empty()
}

test "up to 3 mm, the grid keeps slits from every foot, so nothing is omitted for one" (
  seed: u32,
  design: Design,
) {
  for buildings in [design.buildings, invent_city(Int(seed), :large)] {
    plan = Plan(Design { ..design, gap: each(2, 3), buildings })
    sheet = plan.sheet
    for cutout in plan.omitted {
      expect not is_held(cutout, sheet.strips, sheet.card, sheet.reach, sheet.gap)
        or sheet.cutouts.any(other => not cutout.is_apart_from(other, sheet.gap))
    }
  }
}

// The first building's warnings and the template's tally, once the thinnest strip is set to 6 mm.
fn on_light_paper(buildings: List<Building>) -> (List<Text>, Text) {
  tab = open_tab("/")
  show(tab, Design { buildings })
  tab.click("Paper and greeting")
  tab.type("Thinnest strip", "6")
  (warnings(tab), tally(tab))
}

test "an arch is omitted, with a note, when slits end too near its foot" with test_tabs {
  (notes, counts) = on_light_paper([
    Building { kind: :arch, width: 42, height: 42, depth: 18 },
    Building { kind: :terrace, width: 66, height: 12, depth: 21 },
    Building { kind: :terrace, width: 12, height: 12, depth: 36 },
  ])
  expect counts.starts_with("6 slits · 0 shapes ·")
  expect notes == ["1 arch omitted, to leave no strip under 6 mm."]
}

test "a spire is omitted, with a note, when slits end too near its foot" with test_tabs {
  (notes, counts) = on_light_paper([
    Building { kind: :tower, width: 36, height: 60, depth: 24, roof: :spire },
    Building { kind: :terrace, width: 12, height: 57, depth: 36 },
  ])
  expect counts.starts_with("4 slits · 0 shapes ·")
  expect notes == ["1 roof ornament omitted, to leave no strip under 6 mm."]
}
