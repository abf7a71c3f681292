// What someone can count on besides, when their card is easy to cut.
import ./card { Card }
import ./cutout { Cutout }
import ./design { Design }
import ./evening { are_even, are_spaced }
import ./folds { Crease, Panel, are_creases_of, creases, panels, shuts_within, strip_shuts }
import ./plan { Plan }
import ./promises { holder }
import ./sheet { Sheet, is_outline_of, is_side }
import ./strip { Strip }
import ./template { is_creased, is_foot, is_slit, lie_together }
import ./volume { Volume }

// The promises below hold of a sheet whose slices, roofs and fronts are all spaced.
pub spec fn is_easy(sheet: Sheet) -> Bool {
  sheet.gap == 6 and sheet.reach <= sheet.card.leaf - 6 and every a in sheet.strips {
    a.right - a.left >= 6
      and every b in sheet.strips { are_spaced(a.left, b.left) and have_spaced_blocks(a, b) }
  }
}

pub spec fn have_spaced_blocks(ours: Strip, theirs: Strip) -> Bool {
  every a in ours.blocks {
    a.top >= 6
      and a.front >= 6
      and every b in theirs.blocks { are_spaced(a.top, b.top) and are_spaced(a.front, b.front) }
  }
}

pub proof fn the_switch_makes_it_easy(design: Design) {
  require design.is_easy_to_cut
  require design.boxes() returns _ and Plan(design) returns _
  require Sheet(design.card, design.reach(), design.thinnest_strip(), design.boxes()) returns _
  claim is_easy(Plan(design).sheet)

  even_boxes_make_it_easy(Plan(design).sheet, design.boxes())
}

pub proof fn no_block_is_small(sheet: Sheet, strip: Strip) {
  require is_easy(sheet) and sheet.strips.has(strip)
  claim strip.right - strip.left >= 6
  claim every block in strip.blocks {
    block.top - block.base >= 6 and block.front - block.back >= 6
  }
}

pub proof fn it_shuts_6_mm_inside(sheet: Sheet, strip: Strip) {
  require is_easy(sheet) and sheet.strips.has(strip)
  claim shuts_within(creases(strip), sheet.card.leaf - 6)
  claim every cutout in sheet.cutouts { cutout.high + 2 * cutout.front <= sheet.card.leaf - 6 }

  strip_shuts(strip, sheet.card.leaf - 6)
}

pub proof fn no_slits_are_near_side_by_side(
  sheet: Sheet,
  x: Int,
  at: Int,
  other_x: Int,
  other_at: Int,
) {
  require is_easy(sheet) and x < other_x
  require is_slit(sheet.slits, x, at) and is_slit(sheet.slits, other_x, other_at)
  claim other_x - x >= 6
}

// Where a slit stops, there's 6 mm of whole paper before another begins.
pub proof fn no_slits_are_near_end_to_end(sheet: Sheet, x: Int, at: Int, next: Int) {
  require is_easy(sheet) and at < next
  require every strip in sheet.strips { panels(strip, sheet.card.leaf) returns _ }
  require is_slit(sheet.slits, x, at - 1) and not is_slit(sheet.slits, x, at)
  require is_slit(sheet.slits, x, next)
  claim next - at >= 6

  // The two strips that meet here are joined where panels overlap, and no overlap is short.
  leaf = sheet.card.leaf
  i = sheet.strips.find_last_where(strip => strip.left == x) else 0
  prove every j in 1..sheet.strips.size {
    if sheet.strips[j].left == x { j == i }
  }

  (ours, theirs) = (panels(sheet.strips[i - 1], leaf), panels(sheet.strips[i], leaf))
  prove lie_together(ours, theirs, at) and not lie_together(ours, theirs, at - 1)
  prove not lie_together(ours, theirs, next)
  prove every a in ours {
    every b in theirs { overlap_well(a, b) }
  } by {
    panel_ends_on_blocks(sheet, sheet.strips[i - 1], a)
    panel_ends_on_blocks(sheet, sheet.strips[i], b)
    overlap_is_long(sheet, sheet.strips[i - 1], sheet.strips[i], a, b)
  }
}

// Each millimeter of a fold is part of at least 6 in a row. `fold_lines` scores just these places.
pub proof fn no_fold_is_short(sheet: Sheet, x: Int, crease: Crease) {
  require every strip in sheet.strips { creases(strip) returns _ }
  require is_easy(sheet) and is_folded(sheet, x, crease)
  claim any start in (x - 5)..=x { is_folded_for_6_mm(sheet, start, crease) }

  // It's in the paper beside a doorway or a crown, or else it has its strip's whole width.
  if sheet.cutouts.first_where(foot => is_foot_on(foot, crease) and x - 6 < foot.right <= x)
      is some(foot) {
    fold_runs_beside(sheet, foot, foot.right, x, crease)
  } else if sheet.cutouts.first_where(foot => is_foot_on(foot, crease) and x < foot.left < x + 6)
      is some(foot) {
    fold_runs_beside(sheet, foot, foot.left - 6, x, crease)
  } else if sheet.strips.first_where(
    strip => strip.left <= x < strip.right and creases(strip).has(crease)
  ) is some(strip) {
    prove is_folded_for_6_mm(sheet, min(x, strip.right - 6), crease)
  }
}

pub spec fn is_folded(sheet: Sheet, x: Int, crease: Crease) -> Bool {
  is_creased(sheet.strips, x, crease) and not is_foot(sheet.cutouts, x, crease.at)
}

pub spec fn is_folded_for_6_mm(sheet: Sheet, start: Int, crease: Crease) -> Bool {
  every x in start..(start + 6) { is_folded(sheet, x, crease) }
}

spec fn is_foot_on(cutout: Cutout, crease: Crease) -> Bool {
  cutout.role != :window and cutout.low == crease.at
}

// The paper that holds a doorway or a crown has the fold that it stands on.
proof fn fold_runs_beside(sheet: Sheet, foot: Cutout, start: Int, x: Int, crease: Crease) {
  require every strip in sheet.strips { creases(strip) returns _ }
  require sheet.gap == 6 and sheet.cutouts.has(foot) and is_foot_on(foot, crease)
  require start == foot.right or start == foot.left - 6
  require start <= x < start + 6 and is_creased(sheet.strips, x, crease)
  claim is_folded_for_6_mm(sheet, start, crease)

  prove every strip in sheet.strips {
    if strip.left < start + 6 and start < strip.right {
      creases(strip).has(foot_crease(foot))
        and (not creases(strip).has(crease) or crease == foot_crease(foot))
    }
  } by {
    i = holder(sheet, strip, foot)
    prove if strip.left < start + 6 and start < strip.right {
      creases(strip)[2 * i + if foot.role == :crown { 1 } else { 0 }] == foot_crease(foot)
    }
  }

  prove every other in start..(start + 6) { is_creased(sheet.strips, other, crease) }
}

spec fn foot_crease(foot: Cutout) -> Crease {
  Crease { at: foot.low, bend: if foot.role == :crown { :outward } else { :inward } }
}

proof fn even_boxes_make_it_easy(sheet: Sheet, boxes: [Volume]) {
  require sheet.gap == 6 and sheet.reach <= sheet.card.leaf - 6
  require are_even(boxes) and every box in boxes { box.fits(sheet.card, sheet.reach) }
  require every strip in sheet.strips {
    is_outline_of(strip, boxes)
      and is_side(strip.left, boxes, sheet.card)
      and is_side(strip.right, boxes, sheet.card)
  }

  claim is_easy(sheet)

  prove every a in sheet.strips {
    every b in sheet.strips {
      a.right - a.left >= 6 and are_spaced(a.left, b.left) and have_spaced_blocks(a, b)
    }
  } by {
    sides_are_spaced(a.left, a.right, boxes, sheet.card, sheet.reach)
    sides_are_spaced(a.left, b.left, boxes, sheet.card, sheet.reach)
    blocks_are_spaced(a, b, boxes)
  }
}

proof fn sides_are_spaced(a: Int, b: Int, boxes: [Volume], card: Card, reach: Int) {
  require are_even(boxes) and every box in boxes { box.fits(card, reach) }
  require is_side(a, boxes, card) and is_side(b, boxes, card)
  claim are_spaced(a, b)
}

proof fn blocks_are_spaced(ours: Strip, theirs: Strip, boxes: [Volume]) {
  require are_even(boxes) and is_outline_of(ours, boxes) and is_outline_of(theirs, boxes)
  claim have_spaced_blocks(ours, theirs)
}

spec fn is_height(strip: Strip, height: Int) -> Bool {
  height == 0 or any block in strip.blocks { block.top == height }
}

spec fn is_depth(strip: Strip, depth: Int) -> Bool {
  depth == 0 or any block in strip.blocks { block.front == depth }
}

// Each end of a panel is at a leaf, at a block's roof or front, or else at the sheet's edge.
spec fn ends_on_blocks(panel: Panel, strip: Strip, leaf: Int) -> Bool {
  panel.low <= leaf - 6 and panel.high >= 6 - leaf and match panel.plane {
    :upright(front) => is_height(strip, panel.low + front)
      and (panel.high == leaf or is_height(strip, panel.high + front))
    :level(top) =>
      is_depth(strip, top - panel.high) and (panel.low == -leaf or is_depth(strip, top - panel.low))
  }
}

proof fn panel_ends_on_blocks(sheet: Sheet, strip: Strip, panel: Panel) {
  require sheet.reach <= sheet.card.leaf - 6 and sheet.strips.has(strip)
  require panels(strip, sheet.card.leaf).has(panel)
  claim ends_on_blocks(panel, strip, sheet.card.leaf)

  all = panels(strip, sheet.card.leaf)
  n = all.find(panel) else 0
  i = (n - 1) / 2
  if n == all.size - 1 and i > 0 {
    prove are_creases_of(strip.blocks[i - 1], creases(strip), 2 * (i - 1))
  } else if 0 < n < all.size - 1 {
    prove are_creases_of(strip.blocks[i], creases(strip), 2 * i)
  }
}

spec fn overlap_well(a: Panel, b: Panel) -> Bool {
  a.plane != b.plane or not (0 < min(a.high, b.high) - max(a.low, b.low) < 6)
}

proof fn overlap_is_long(sheet: Sheet, ours: Strip, theirs: Strip, a: Panel, b: Panel) {
  require have_spaced_blocks(ours, ours) and have_spaced_blocks(theirs, theirs)
  require have_spaced_blocks(ours, theirs)
  require ends_on_blocks(a, ours, sheet.card.leaf) and ends_on_blocks(b, theirs, sheet.card.leaf)
  claim overlap_well(a, b)
}
