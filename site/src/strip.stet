// The paper between two parallel cuts. Seen from the side, it's a staircase of blocks that climbs
// from the ground to the backdrop.
import ./volume { Volume }

// One step of the staircase: an upright front and a level roof. Its lower attachment is at the
// foot of its front, `base` above the ground, and its upper one is at the back of its roof, `back`
// from the backdrop.
pub data Block { owner: Int, base: Int, top: Int, back: Int, front: Int }
  where 0 <= base < top and 0 <= back < front

pub fn Block.height(self) -> Int { @top - @base }
pub fn Block.depth(self) -> Int { @front - @back }

// How far from the spine its ridge lies once the card is shut.
pub fn Block.reach(self) -> Int { @top + @front }

// Where a block's three folds lie on the flat sheet. A place on the sheet is measured from the
// spine, and is negative on the ground's side.
pub fn Block.lower_fold(self) -> Int { @base - @front }
pub fn Block.ridge(self) -> Int { @top - @front }
pub fn Block.upper_fold(self) -> Int { @top - @back }

// Each block stands on the one before it, or on the ground, and leans on the one after it, or on
// the backdrop.
pub spec fn is_supported(blocks: [Block]) -> Bool {
  every i in 0..blocks.size {
    blocks[i].base == (if i == 0 { 0 } else { blocks[i - 1].top })
      and blocks[i].back == (if i == blocks.size - 1 { 0 } else { blocks[i + 1].front })
  }
}

pub type Strip { pub readonly left: Int, pub readonly right: Int, pub readonly blocks: List<Block> }
  claim is_supported(@blocks)

// Settles which of some overlapping boxes supports which. The one that's furthest forward stands
// on the ground, the next that rises above it stands on its roof, and so on. A box that's wholly
// inside another gets no block.
pub fn Strip.settle(left: Int, right: Int, boxes: [Volume]) -> Strip {
  claim result.left == left and result.right == right

  // Nothing is built that wasn't asked for, and nothing that was asked for is lost.
  claim every block in result.blocks {
    any box in boxes { is_corner_of(block, box) }
  }

  claim every box in boxes {
    any block in result.blocks { is_within(box, block) }
  }

  var blocks = List<Block>(), base = 0
  var next = foremost_above(boxes, 0)
  while next is some(box) {
    invariant next == foremost_above(boxes, base)
    invariant base == (blocks.last()?.top else 0)
    invariant if blocks.size > 0 {
      blocks[0].base == 0 and blocks[blocks.size - 1].back == (next?.front else 0)
    }

    invariant every i in 1..blocks.size {
      blocks[i].base == blocks[i - 1].top and blocks[i - 1].back == blocks[i].front
    }

    invariant every other in boxes {
      other.top > base or any block in blocks { is_within(other, block) }
    }

    next = foremost_above(boxes, box.top)
    back = next?.front else 0
    blocks.push(Block { owner: box.owner, base, top: box.top, back, front: box.front })
    base = box.top
  }

  Strip { left, right, blocks }
}

pub spec fn is_corner_of(block: Block, box: Volume) -> Bool {
  block.owner == box.owner and block.top == box.top and block.front == box.front
}

pub spec fn is_within(box: Volume, block: Block) -> Bool {
  box.top <= block.top and box.front <= block.front
}

// Of the boxes that rise above `level`, the one that's furthest forward. A tie goes to the
// tallest, and then to the first.
fn foremost_above(boxes: [Volume], level: Int) -> Volume? {
  claim (result is none) == (every box in boxes { box.top <= level })
  claim if result is some(best) {
    best.top > level
      and boxes.has(best)
      and every box in boxes { box.top <= level or not is_ahead(box, best) }
  }

  var foremost: Volume? = none
  for box in boxes {
    if box.top <= level { continue }
    if foremost is some(best) and not is_ahead(box, best) { continue }
    foremost = box
  }

  foremost
}

fn is_ahead(a: Volume, b: Volume) -> Bool {
  a.front > b.front or (a.front == b.front and a.top > b.top)
}
