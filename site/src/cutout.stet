// Shapes that are cut in a block or in the backdrop, and the paper that each has to leave.
import ./strip { Block, Strip }
import ./template { Slit }

// A window is cut out of a front or the backdrop. A doorway is cut out of a front, and goes right
// down to the fold. A crown is cut from a roof but stays joined to the front, so it stands up above
// the ridge.
pub type Role = window | doorway | crown

pub type Shape = square | arched | pointed | round | gable | spire | dome | crescent

// `left`, `right`, `low` and `high` are its bounds on the flat sheet. `front` is how far from the
// backdrop the wall that it belongs to stands. A doorway that `is_raised` is cut as a window.
// The backdrop is the one wall that has no owner.
pub data Cutout {
  owner: Int?,
  role: Role,
  shape: Shape,
  front: Int,
  left: Int,
  right: Int,
  low: Int,
  high: Int,
  is_raised: Bool = false,
} where left < right and low < high and (owner is none) == (front == 0)

pub fn Cutout.in_backdrop(shape: Shape, left: Int, right: Int, low: Int, high: Int) -> Cutout {
  Cutout { owner: none, role: :window, shape, front: 0, left, right, low, high }
}

pub fn Cutout.is_in_backdrop(self) -> Bool { @owner is none }

// Whether it comes closer than `gap` to the part of the sheet between `left` and `right`.
pub fn Cutout.is_near(self, left: Int, right: Int, gap: Int) -> Bool {
  left < @right + gap and @left - gap < right
}

pub fn Cutout.is_apart_from(self, other: Cutout, gap: Int) -> Bool {
  not @is_near(other.left, other.right, gap) or @high + gap <= other.low or other.high + gap <= @low
}

// Whether it lies within the right panel of a block, and leaves `gap` of paper beside the folds.
pub fn Cutout.is_held_by(self, block: Block, gap: Int) -> Bool {
  block.front == @front and match @role {
    :window => block.lower_fold() + gap <= @low and @high + gap <= block.ridge()
    :doorway => block.lower_fold() == @low and @high + gap <= block.ridge()
    :crown => block.ridge() == @low and @high + gap <= block.upper_fold()
  }
}

// Whether it's a window in a strip's backdrop, with `gap` of paper below and above it.
pub fn Cutout.is_in_sky_of(self, strip: Strip, leaf: Int, gap: Int) -> Bool {
  skyline = strip.blocks.last()?.upper_fold() else 0
  @role == :window and @is_in_backdrop() and skyline + gap <= @low and @high + gap <= leaf
}

// Whether no slit comes within `gap` below the foot of a doorway or a crown. That paper is past a
// fold, so the block that holds the cutout doesn't keep it whole, as it does below a window.
pub fn Cutout.has_clear_foot(self, slits: [Slit], gap: Int) -> Bool {
  if @role == :window { return true }
  (left, right, low) = (@left - gap, @right + gap, @low - gap)
  not slits.any(slit => left < slit.x < right and max(slit.low, low) < min(slit.high, @low))
}

// How far above the ground its top is while the card is open.
pub fn Cutout.top(self) -> Int { @high + @front }

// How far from the spine its top lies once the card is shut.
pub fn Cutout.reach(self) -> Int { @top() + @front }
