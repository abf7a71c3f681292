// What someone who cuts out any Sheet can count on. These are said of the paper's creases, panels,
// slits and holes, and not of the blocks that they were worked out from.
import ./cutout { Cutout }
import ./design { Design, max_greeting_size }
import ./folds { Panel, creases, panels, shuts_within, strip_shuts }
import ./plan { Plan }
import ./sheet { Gap, Sheet, are_side_by_side, is_held }
import ./strip { Strip }
import ./template { is_slit }

// Pressed flat along its creases, every strip stays 3 mm inside the edge of the card.
pub proof fn nothing_sticks_out(sheet: Sheet, strip: Strip) {
  require sheet.strips.has(strip)
  claim shuts_within(creases(strip), sheet.card.leaf - 3)

  strip_shuts(strip, sheet.card.leaf - 3)
}

// A crown carries straight on from an outward crease, and its tip stays 3 mm inside too.
pub proof fn no_crown_sticks_out(sheet: Sheet, strip: Strip, crown: Cutout) {
  require sheet.strips.has(strip) and sheet.cutouts.has(crown) and crown.role == :crown
  require strip.left < crown.right and crown.left < strip.right
  claim any n, crease in creases(strip) {
    crease.bend == :outward
      and crease.at == crown.low
      and folds.distance_when_shut(creases(strip), n) + (crown.high - crown.low)
        <= sheet.card.leaf - 3
  }

  i = holder(sheet, strip, crown)
  folds.block_shuts(strip, i)
}

// No crease comes within the gap of a window, whether in its own strip or in one beside it.
pub proof fn no_crease_is_near_a_window(sheet: Sheet, strip: Strip, window: Cutout) {
  require sheet.strips.has(strip) and sheet.cutouts.has(window) and window.role == :window
  require strip.left < window.right + sheet.gap and window.left - sheet.gap < strip.right
  claim every crease in creases(strip) {
    crease.at <= window.low - sheet.gap or window.high + sheet.gap <= crease.at
  }

  // The creases are in order, so only those on either side of the window matter.
  i = holder(sheet, strip, window)
  prove creases(strip)[2 * i].at <= window.low - sheet.gap
}

// A cutout lies in one flat panel, in its own strip and in any that's within the gap.
pub proof fn cutout_has_a_panel(sheet: Sheet, strip: Strip, cutout: Cutout) {
  require sheet.strips.has(strip)
    and sheet.cutouts.has(cutout)
    and is_beside(strip, cutout, sheet.gap)
  claim any panel in panels(strip, sheet.card.leaf) { surrounds(panel, cutout, sheet.gap) }

  n = 2 * holder(sheet, strip, cutout) + if cutout.role == :crown { 2 } else { 1 }
  prove surrounds(panels(strip, sheet.card.leaf)[n], cutout, sheet.gap)
}

// No slit comes within the gap of a cutout, on any of its four sides.
pub proof fn no_slit_is_near_a_cutout(sheet: Sheet, cutout: Cutout, x: Int, at: Int) {
  require sheet.cutouts.has(cutout)
  require cutout.left - sheet.gap < x < cutout.right + sheet.gap
  require cutout.low - sheet.gap <= at < cutout.high + sheet.gap
  require every strip in sheet.strips { panels(strip, sheet.card.leaf) returns _ }
  claim not is_slit(sheet.slits, x, at)

  prove every strip in sheet.strips {
    if strip.left <= x <= strip.right {
      any panel in panels(strip, sheet.card.leaf) { surrounds(panel, cutout, sheet.gap) }
    }
  } by {
    cutout_has_a_panel(sheet, strip, cutout)
  }
}

pub proof fn cutouts_keep_apart(sheet: Sheet, i: Int, j: Int) {
  require 0 <= i < j < sheet.cutouts.size
  claim distance(sheet.cutouts[i], sheet.cutouts[j]) >= sheet.gap
}

// A cutout isn't omitted if it has flat paper round it and no slit past its foot, and is clear of
// the margins and of all that was cut. A crown also has to fit the shut card, and a window in the
// backdrop has to be as far from the top edge.
pub proof fn nothing_is_omitted_needlessly(plan: Plan, cutout: Cutout) {
  spec sheet = plan.sheet

  require every strip in sheet.strips {
    if is_beside(strip, cutout, sheet.gap) {
      any panel in panels(strip, sheet.card.leaf) { surrounds(panel, cutout, sheet.gap) }
    }
  }

  require if cutout.role != :window {
    every x in (cutout.left - sheet.gap + 1)..(cutout.right + sheet.gap) {
      every at in (cutout.low - sheet.gap)..cutout.low { not is_slit(sheet.slits, x, at) }
    }
  }

  require -sheet.card.half_span <= cutout.left and cutout.right <= sheet.card.half_span
  require every other in sheet.cutouts { distance(cutout, other) >= sheet.gap }
  require if cutout.role == :crown or cutout.front == 0 {
    cutout.high + 2 * cutout.front <= sheet.reach
  }

  // This only leaves out a cutout whose numbers are so large that they overflow.
  require is_held(cutout, sheet.strips, sheet.card, sheet.reach, sheet.gap) returns _

  claim not plan.omitted.has(cutout)

  prove every strip in sheet.strips {
    if is_beside(strip, cutout, sheet.gap) {
      cutout.is_in_sky_of(strip, sheet.card.leaf, sheet.gap)
        or any block in strip.blocks { cutout.is_held_by(block, sheet.gap) }
    }
  } by {
    panel_holds_it(strip, sheet.card.leaf, cutout, sheet.gap)
  }

  // A slit that reached the paper past its foot would have a lowest millimeter there.
  prove every slit in sheet.slits {
    if cutout.role != :window and cutout.left - sheet.gap < slit.x < cutout.right + sheet.gap {
      max(slit.low, cutout.low - sheet.gap) >= min(slit.high, cutout.low)
    }
  } by {
    at = max(slit.low, cutout.low - sheet.gap)
    prove if at < slit.high { is_slit(sheet.slits, slit.x, at) }
  }

  // It's in some strip, whose walls already fit the shut card.
  strips_cover(sheet.strips, -sheet.card.half_width, sheet.card.half_width, cutout.left)
  prove cutout.high + 2 * cutout.front <= sheet.reach
  prove -sheet.card.leaf <= cutout.low
}

// No fold, slit or cutout comes within 3 mm of the greeting, even in its largest type.
pub proof fn greeting_is_on_flat_ground(design: Design) {
  spec sheet = Plan(design).sheet
  spec clear = -design.greeting_line() + max_greeting_size + 3

  require Sheet(design.card, design.reach(), design.thinnest_strip(), design.boxes()) returns _

  require every strip in sheet.strips { panels(strip, sheet.card.leaf) returns _ }

  claim every strip in sheet.strips {
    every crease in creases(strip) { crease.at >= clear }
  }

  claim every cutout in sheet.cutouts { cutout.low >= clear }
  claim every x: Int {
    every at: Int {
      if at < clear { not is_slit(sheet.slits, x, at) }
    }
  }

  prove every box in design.boxes() { box.front <= -clear }
  prove every strip in sheet.strips {
    every block in strip.blocks { block.front <= -clear }
  }

  prove every strip in sheet.strips { creases(strip)[0].at >= clear }
  prove every cutout in sheet.cutouts { cutout.low >= clear }
}

// These three say what room a cutout needs. They share no code with the sheet's own checks.
pub spec fn is_beside(strip: Strip, cutout: Cutout, gap: Int) -> Bool {
  strip.left - cutout.right < gap and cutout.left - strip.right < gap
}

pub spec fn surrounds(panel: Panel, cutout: Cutout, gap: Int) -> Bool {
  may_be_cut = panel.owner is not none or (cutout.role == :window and cutout.front == 0)
  may_be_cut and panel.high - cutout.high >= gap and match cutout.role {
    :window => panel.plane == :upright(cutout.front) and cutout.low - panel.low >= gap
    :doorway => panel.plane == :upright(cutout.front) and cutout.low == panel.low
    :crown =>
      panel.plane is :level(top) and top == cutout.low + cutout.front and cutout.low == panel.low
  }
}

pub spec fn distance(a: Cutout, b: Cutout) -> Int {
  max(max(a.left - b.right, b.left - a.right), max(a.low - b.high, b.low - a.high))
}

proof fn panel_holds_it(strip: Strip, leaf: Int, cutout: Cutout, gap: Gap) {
  require any panel in panels(strip, leaf) { surrounds(panel, cutout, gap) }
  claim cutout.is_in_sky_of(strip, leaf, gap)
    or any block in strip.blocks { cutout.is_held_by(block, gap) }

  n = panels(strip, leaf).find_where(panel => surrounds(panel, cutout, gap)) else 0
  if n <= 2 * strip.blocks.size { prove cutout.is_held_by(strip.blocks[(n - 1) / 2], gap) }
}

pub proof fn strips_cover(strips: [Strip], left: Int, right: Int, x: Int) {
  require are_side_by_side(strips, left, right) and left <= x < right
  claim any strip in strips { strip.left <= x < strip.right }

  if strips[0].right <= x { strips_cover(strips[1..], strips[0].right, right, x) }
}

// The position of the block that holds a cutout, in a strip that's near it. The backdrop comes
// after the last block.
pub spec fn holder(sheet: Sheet, strip: Strip, cutout: Cutout) -> Int {
  strip.blocks.find_where(block => cutout.is_held_by(block, sheet.gap)) else strip.blocks.size
}
