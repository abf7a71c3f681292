// What someone who cuts out any Sheet can count on. These are said of the creases and the holes in
// the paper, and not of the blocks that they were worked out from.
import ./cutout { Cutout }
import ./folds { creases, shuts_within, strip_shuts }
import ./sheet { Sheet }
import ./strip { Strip }

// Pressed flat along its creases, every strip stays 3 mm inside the edge of the card.
pub proof fn nothing_sticks_out(sheet: Sheet, strip: Strip) {
  require sheet.strips.has(strip)
  claim shuts_within(creases(strip), sheet.card.leaf - 3)

  strip_shuts(strip, sheet.card.leaf - 3)
}

// A crown carries straight on from an outward crease, and its tip stays 3 mm inside too.
pub proof fn no_crown_sticks_out(sheet: Sheet, strip: Strip, crown: Cutout) {
  require sheet.strips.has(strip) and sheet.cutouts.has(crown) and crown.role == :crown
  require strip.left < crown.right and crown.left < strip.right
  claim any n, crease in creases(strip) {
    crease.bend == :outward
      and crease.at == crown.low
      and folds.distance_when_shut(creases(strip), n) + (crown.high - crown.low)
        <= sheet.card.leaf - 3
  }

  i = holder(sheet, strip, crown)
  folds.block_shuts(strip, i)
}

// No crease comes within the gap of a window, whether in its own strip or in one beside it.
pub proof fn no_crease_is_near_a_window(sheet: Sheet, strip: Strip, window: Cutout) {
  require sheet.strips.has(strip) and sheet.cutouts.has(window) and window.role == :window
  require strip.left < window.right + sheet.gap and window.left - sheet.gap < strip.right
  claim every crease in creases(strip) {
    crease.at <= window.low - sheet.gap or window.high + sheet.gap <= crease.at
  }

  // The creases are in order, so only the two on either side of the window matter.
  i = holder(sheet, strip, window)
  prove creases(strip)[2 * i].at <= window.low - sheet.gap
}

// The position of the block that holds a cutout, in a strip that's near it.
spec fn holder(sheet: Sheet, strip: Strip, cutout: Cutout) -> Int {
  strip.blocks.find_where(block => cutout.is_held_by(block, sheet.gap)) else -1
}
