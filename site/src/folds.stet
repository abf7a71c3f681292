// Where a strip is creased, and the flat panels between its creases.
import ./strip { Block, Strip }

// Which way a fold points, as seen from inside the card: out at you like a mountain, or in like a
// valley.
pub type Bend = outward | inward

pub data Crease { at: Int, bend: Bend }

// A strip's creases, from the ground's edge of the sheet to the backdrop's. Block i is attached by
// creases 2i and 2i + 2. A strip with no blocks has just the spine.
pub fn creases(strip: Strip) -> List<Crease> {
  claim result.size == 2 * strip.blocks.size + 1
  claim if strip.blocks.is_empty() { result[0] == Crease { at: 0, bend: :inward } }
  claim every i, block in strip.blocks { are_creases_of(block, result, 2 * i) }
  claim every later in 0..result.size {
    every earlier in 0..later { result[earlier].at < result[later].at }
  }

  // The paper from a block's lower attachment to its upper one is its height plus its depth.
  claim every i, block in strip.blocks {
    result[2 * i + 2].at - result[2 * i].at == (block.top - block.base) + (block.front - block.back)
  }

  var at = strip.blocks.first()?.lower_fold() else 0
  var found: List<Crease> = [Crease { at, bend: :inward }]
  for block in strip.blocks {
    at += block.height()
    found.push(Crease { at, bend: :outward })
    at += block.depth()
    found.push(Crease { at, bend: :inward })
  }

  found
}

pub spec fn are_creases_of(block: Block, all: [Crease], first: Int) -> Bool {
  all[first].bend == :inward
    and all[first].at == block.base - block.front
    and all[first + 1].bend == :outward
    and all[first + 1].at == block.top - block.front
    and all[first + 2].bend == :inward
    and all[first + 2].at == block.top - block.back
}

// How far from the spine crease n lands when the paper is pressed flat. This knows nothing of
// blocks. It follows the paper in from the ground's edge, and turns back at each crease.
pub spec fn distance_when_shut(all: [Crease], n: Int) -> Int {
  require 0 <= n < all.size

  if n == 0 { return -all[0].at }
  run = all[n].at - all[n - 1].at
  distance_when_shut(all, n - 1) + (if all[n - 1].bend == :inward { run } else { -run })
}

// No crease lands behind the spine or further from it than `limit`, and the two edges of the card
// meet.
pub spec fn shuts_within(all: [Crease], limit: Int) -> Bool {
  all.size > 0
    and (every n in 0..all.size { 0 <= distance_when_shut(all, n) <= limit })
    and distance_when_shut(all, all.size - 1) == all[all.size - 1].at
}

pub proof fn strip_shuts(strip: Strip, limit: Int) {
  require limit >= 0 and every block in strip.blocks { block.top + block.front <= limit }
  claim shuts_within(creases(strip), limit)

  all = creases(strip)
  prove every n in 1..all.size { 0 <= distance_when_shut(all, n) <= limit } by {
    block_shuts(strip, (n - 1) / 2)
  }

  if strip.blocks.size > 0 { block_shuts(strip, strip.blocks.size - 1) }
}

pub proof fn block_shuts(strip: Strip, i: Int) {
  require 0 <= i < strip.blocks.size
  claim distance_when_shut(creases(strip), 2 * i + 1) == strip.blocks[i].top + strip.blocks[i].front
  claim distance_when_shut(creases(strip), 2 * i + 2) == strip.blocks[i].top + strip.blocks[i].back

  if i > 0 { block_shuts(strip, i - 1) }
}

// Every panel stays parallel to one of the leaves, at some distance from it.
pub type Plane = upright(front: Int) | level(top: Int)

// A flat piece of a strip, from `low` to `high` on the sheet. The leaves have no owner.
pub data Panel { plane: Plane, low: Int, high: Int, owner: Int? = none }

// Two panels meet at a crease, both on the sheet and in the open card, and turn the way it points.
// A level at `top` and an upright at `front` cross at `top - front` on the sheet.
pub spec fn are_hinged(before: Panel, crease: Crease, after: Panel) -> Bool {
  before.high == crease.at and after.low == crease.at and match (before.plane, after.plane) {
    (:level(top), :upright(front)) => crease.bend == :inward and crease.at == top - front
    (:upright(front), :level(top)) => crease.bend == :outward and crease.at == top - front
    else => false
  }
}

// The panels go up the sheet in order and end with the backdrop, and no two are in the same plane.
pub spec fn are_laid_out(all: [Panel], leaf: Int) -> Bool {
  all.size > 0
    and all[all.size - 1].plane == :upright(0)
    and all[all.size - 1].high == leaf
    and (every panel in all { -leaf <= panel.low < panel.high <= leaf })
    and every later in 0..all.size {
      every earlier in 0..later {
        all[earlier].high <= all[later].low and all[earlier].plane != all[later].plane
      }
    }
}

// A strip's panels, from the ground to the backdrop.
pub fn panels(strip: Strip, leaf: Int) -> List<Panel> {
  // They're one unbroken piece of paper from edge to edge, which bends at each crease.
  claim result.size == creases(strip).size + 1
  claim result[0].plane == :level(0) and result[0].low == -leaf
  claim result[result.size - 1].plane == :upright(0) and result[result.size - 1].high == leaf
  claim every n, crease in creases(strip) { are_hinged(result[n], crease, result[n + 1]) }
  claim if leaf > 0 and (every block in strip.blocks { block.top + block.front <= leaf }) {
    are_laid_out(result, leaf)
  }

  // Between the leaves are each block's front and roof.
  claim result[0].owner is none and result[result.size - 1].owner is none
  claim every i, block in strip.blocks {
    result[2 * i + 1].plane == :upright(block.front)
      and result[2 * i + 1].owner == block.owner
      and result[2 * i + 2].plane == :level(block.top)
      and result[2 * i + 2].owner == block.owner
  }

  at = creases(strip).map(crease => crease.at)
  var found: List<Panel> = [Panel { plane: :level(0), low: -leaf, high: at[0] }]
  for i, block in strip.blocks {
    invariant found.size == 2 * i + 1 and found[2 * i].high == at[2 * i]
    invariant found[2 * i].plane == :level(if i == 0 { 0 } else { strip.blocks[i - 1].top })
    invariant every n in 0..2 * i { are_hinged(found[n], creases(strip)[n], found[n + 1]) }
    invariant every later in 0..found.size {
      every earlier in 0..later { found[earlier].plane != found[later].plane }
    }

    // The staircase only climbs and goes back, so it never returns to a plane.
    invariant every panel in found {
      match panel.plane {
        :level(top) => top <= (if i == 0 { 0 } else { strip.blocks[i - 1].top })
        :upright(front) => i > 0 and front > strip.blocks[i - 1].back
      }
    }

    (foot, ridge, back) = (at[2 * i], at[2 * i + 1], at[2 * i + 2])
    found.push(Panel { plane: :upright(block.front), low: foot, high: ridge, owner: block.owner })
    found.push(Panel { plane: :level(block.top), low: ridge, high: back, owner: block.owner })
  }

  found.push(Panel { plane: :upright(0), low: at[at.size - 1], high: leaf })
  found
}
