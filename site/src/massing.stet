// Turns a building's dials into the volumes that it asks for.
import ./building { Building }
import ./card { grid, snap }
import ./volume { Volume }

// A building's tiers, from the ground up. Each is taller and further back than the one before.
pub fn tiers(building: Building, owner: Int) -> List<Volume> {
  // It has the width, the depth and the height on its dials, and no tier goes beyond them.
  claim result.size > 0 and result[0].front == building.depth
  claim result[0].left == building.position - building.width / 2
  claim result[0].right == building.position + building.width / 2
  claim result[result.size - 1].top == building.height
  claim every tier in result {
    tier.owner == owner and tier.front <= building.depth and tier.top <= building.height
  }

  claim every tier in result {
    result[0].left <= tier.left and tier.right <= result[0].right
  }

  claim every tier in result { tier.is_on_grid() }

  count = tier_count(building)
  List.filled_by(count, tier => {
    inset = inset_of(building, tier, count)
    middle = building.position + shift(inset, building.lean)
    half = building.width / 2 - inset
    Volume {
      owner,
      left: middle - half,
      right: middle + half,
      top: top_of(building, tier, count),
      front: building.depth - tier * setback(building, count),
    }
  })
}

// A tier wherever it stands, which is twice if the building has a twin.
pub fn copies(building: Building, tier: Volume) -> List<Volume> {
  if building.has_twin { tier.with_twin() } else { [tier] }
}

pub fn volumes(building: Building, owner: Int) -> List<Volume> {
  claim every volume in result { volume.owner == owner and volume.front <= building.depth }
  claim every volume in result { volume.is_on_grid() }

  // Each tier covers its own place, and its reflection's if there's a twin, and no more.
  claim every x: Int {
    every top: Int {
      every front: Int {
        (any volume in result {
          volume.top == top and volume.front == front and volume.left <= x < volume.right
        })
          == any tier in tiers(building, owner) {
            tier.top == top
              and tier.front == front
              and (tier.left <= x < tier.right
                or (building.has_twin and -tier.right <= x < -tier.left))
          }
      }
    }
  }

  tiers(building, owner).flat_map(tier => copies(building, tier))
}

// Each tier needs a square of the grid to rise by, and another to step back by.
pub fn tier_count(building: Building) -> Int {
  if building.kind == :arch { return 1 }
  min(building.parts, min(building.height, building.depth) / grid)
}

// A tower has one tall shaft and then short tiers. The others climb evenly.
fn top_of(building: Building, tier: Int, count: Int) -> Int {
  claim result % grid == 0

  if building.kind != :tower { return snap(building.height * (tier + 1) / count) }
  building.height - (count - 1 - tier) * whole_squares(building.height / (count + 2))
}

fn setback(building: Building, count: Int) -> Int {
  claim result % grid == 0

  whole_squares(match building.kind {
    :tower | :arch => building.depth / (3 * count)
    :terrace => building.depth / (count + 2)
    :stairs => min(building.height, building.depth) / count
  })
}

// How much narrower than the first a tier is, on each side.
fn inset_of(building: Building, tier: Int, count: Int) -> Int {
  claim if tier >= 0 { result >= 0 and result % grid == 0 }
  claim if tier == 0 { result == 0 }

  (each, narrowest) = match building.kind {
    :tower | :arch => (building.width / (2 * count + 2), 2 * grid)
    :terrace => (building.width / (3 * count), 2 * grid)
    :stairs => (grid, building.width / 3)
  }

  min(tier * whole_squares(each), snap((building.width - narrowest) / 2))
}

// Leaning moves a tier by some of its inset. It rounds the same way to the left as to the right.
fn shift(inset: Int, lean: Int) -> Int {
  claim if inset >= 0 and inset % grid == 0 and -100 <= lean <= 100 { -inset <= result <= inset }
  claim result % grid == 0

  distance = snap((inset * lean.abs() + 50 * grid) / 100)
  if lean < 0 { -distance } else { distance }
}

fn whole_squares(length: Int) -> Int { max(grid, snap(length)) }
