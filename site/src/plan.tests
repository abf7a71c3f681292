import ./building { Building }
import ./sheet { is_held }

// The moon has no twin.
fn cut_in_buildings(design: Design) -> List<Cutout> {
  Plan(design).sheet.cutouts.filter(cutout => not cutout.is_in_backdrop())
}

test "a city of twins is symmetrical, down to its windows" (design: Design) {
  twins = design.buildings.map(building => Building { ..building, has_twin: true })
  cutouts = cut_in_buildings(Design { ..design, buildings: twins })
  for cutout in cutouts {
    expect cutouts.has(Cutout { ..cutout, left: -cutout.right, right: -cutout.left })
  }
}

test "a twin that stands apart is a reflection, and leaves its building as it was" (
  building: Building,
  design: Design,
) {
  single = Building { ..building, has_twin: false, width: min(building.width, 60) }
  apart = single.turned(:position, each(-1, 1) * (single.width / 2 + 6))
  alone = cut_in_buildings(Design { ..design, buildings: [apart] })
  both = cut_in_buildings(Design { ..design, buildings: [Building { ..apart, has_twin: true }] })
  expect both.size == 2 * alone.size
  for cutout in alone {
    expect both.has(cutout)
    expect both.has(Cutout { ..cutout, left: -cutout.right, right: -cutout.left })
  }
}

test "once a building's tiers are evened out, none of their cutouts is omitted for another" (
  design: Design,
) {
  plan = Plan(Design { ..design, is_easy_to_cut: true })
  sheet = plan.sheet
  for cutout in plan.omitted {
    // An arch has no tiers. A low one's doorways crowd its windows, with or without Easy to cut.
    owner = cutout.owner else continue
    if design.buildings[owner].kind == :arch { continue }
    expect not is_held(cutout, sheet.strips, sheet.card, sheet.reach, 6)
      or sheet.cutouts.all(other => other.owner != cutout.owner or cutout.is_apart_from(other, 6))
  }
}
