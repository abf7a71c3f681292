// A city as it's seen from straight ahead, for a picture that's too small to show windows.
import ./building { Building }
import ./cutout { Cutout }
import ./design { Design }
import ./facade { facades }
import ./outline { outline }
import ./plan { Plan }
import ./polygon { Bounds, Point, Polygon, closed_path }
import ./volume { Volume }

// An SVG path for the walls at each depth, from the back to the front. They're measured in
// millimeters from the middle of the ground, and up is negative.
pub fn skyline(design: Design) -> List<Text> {
  // Windows are most of the work in a plan.
  buildings = design.buildings.map(building => Building { ..building, windows: :blank })
  sheet = Plan(Design { ..design, buildings, has_moon: false }).sheet
  boxes = facades(design, design.fittings(), sheet).map(facade => facade.box)
  var layers = Map<Int, List<Polygon>>()
  for box in boxes.sorted_by(box => box.front) {
    layers.get_or_insert(box.front, []).push(wall(box))
  }

  for cutout in sheet.cutouts {
    layers.get_or_insert(cutout.front, []).push(standing(cutout))
  }

  layers.values().map(rings => closed_path(rings))
}

fn wall(box: Volume) -> Polygon {
  (left, right) = (F64(box.left), F64(box.right))
  Bounds { left, right, low: F64(-box.top), high: 0.0 }.corners()
}

// A hole runs the other way round from its wall, so that the two cancel when they're filled.
fn standing(cutout: Cutout) -> Polygon {
  ring = outline(cutout).map(point => Point(point.x, F64(-cutout.front) - point.y))
  if cutout.role == :crown { ring.reversed() } else { ring }
}

test "a skyline has each wall as it's trimmed, with its ornaments, and the nearest last" {
  stairs = Building { kind: :stairs, position: 60, width: 24, height: 9, depth: 30 }
  tower = Building { kind: :tower, width: 18, height: 60, depth: 15, roof: :gables }
  expect skyline(Design { card: :a6, buildings: [stairs, Building { ..tower, windows: :square }] })
    == ["M-9 -60L-9 0L9 0L9 -60ZM6 -60L0 -67L0 -67L-6 -60Z", "M48 -9L48 0L66 0L66 -9Z"]
  expect skyline(Design { buildings: [] }).is_empty()
}

test "a tier that was evened into another leaves no outline" {
  tower = Building { kind: :tower, width: 36, height: 90, depth: 24, parts: 3 }
  expect skyline(Design { is_easy_to_cut: true, buildings: [tower] })
    == ["M-12 -90L-12 0L12 0L12 -90Z", "M-18 -54L-18 0L18 0L18 -54Z"]
}

test "a skyline has no moon" {
  expect skyline(Design { has_moon: true, buildings: [] }).is_empty()
}
