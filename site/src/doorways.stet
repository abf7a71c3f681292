// The doorways that an arch's facade would like.
import ./cutout { Cutout }
import ./facade { Facade, even, smallest }
import ./windows { attic }

pub fn doorways_on(facade: Facade) -> List<Cutout> {
  claim every cutout in result { cutout.front == facade.box.front }

  if facade.building.kind != :arch { return [] }
  (count, pier) = (arch_count(facade), facade.pier())
  pitch = max(smallest + pier, even((facade.box.width() - facade.sheet.gap) / count))
  width = pitch - max(pier, even(pitch / 3))

  var found = List<Cutout>()
  for bay, x in facade.row(count, pitch) {
    if facade.shows(x, facade.box.top) { found.push(doorway(facade, x, width, bay)) }
  }

  found
}

// Whether it's too narrow for all of the arches that were asked for.
pub fn is_crowded_arcade(facade: Facade) -> Bool {
  facade.building.kind == :arch and arch_count(facade) < facade.building.parts
}

fn arch_count(facade: Facade) -> Int { min(facade.building.parts, facade.count_across(smallest)) }

// A doorway over uneven ground can't end on one fold, so it's raised and becomes a window.
fn doorway(facade: Facade, x: Int, width: Int, bay: Int) -> Cutout {
  bases = facade.blocks_around(x, width).map(block => block.base)
  base = bases.max() else 0
  is_level = bases.all(other => other == base)
  sill = if is_level { base } else { base + facade.sheet.gap }
  height = (facade.box.top - attic(facade) - sill) * percent_tall(facade, bay) / 100
  cutout = facade.cutout(:doorway, :arched, x, width, sill, max(smallest, height))
  if is_level { cutout } else { Cutout { ..cutout, role: :window, is_raised: true } }
}

// Twins lean opposite ways. If they've joined into one arcade, each has half of its bays.
fn percent_tall(facade: Facade, bay: Int) -> Int {
  (count, lean) = (arch_count(facade), facade.building.lean)
  if not facade.building.has_twin { return slope(bay, count, lean) }
  lean_on_right = if facade.building.position < 0 { -lean } else { lean }
  if facade.box.left >= 0 { return slope(bay, count, lean_on_right) }
  if facade.box.right <= 0 { return slope(bay, count, -lean_on_right) }
  bays_from_middle = max(bay, count - 1 - bay) - count / 2
  slope(bays_from_middle, (count + 1) / 2, lean_on_right)
}

// An arcade is tallest on the side that it leans to, and falls by up to half.
fn slope(bay: Int, count: Int, lean: Int) -> Int {
  if count == 1 { return 100 }
  bays_away = if lean < 0 { bay } else { count - 1 - bay }
  100 - lean.abs() * bays_away / (2 * (count - 1))
}
