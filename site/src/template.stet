// The lines to cut and to fold on a flat sheet.
import ./card { Card }
import ./cutout { Cutout }
import ./folds { Bend, Crease, Panel, are_laid_out, creases, panels }
import ./sheet { Sheet, stays_inside }
import ./strip { Strip }

// Folds all run across the sheet, and the slits between strips all run up it.
pub data Fold { bend: Bend, at: Int, left: Int, right: Int }
pub data Slit { x: Int, low: Int, high: Int }

// These three are about the millimeter of the sheet from `x` to `x + 1`.
pub spec fn is_scored(folds: [Fold], x: Int, crease: Crease) -> Bool {
  any fold in folds {
    fold.at == crease.at and fold.bend == crease.bend and fold.left <= x < fold.right
  }
}

pub spec fn is_creased(strips: [Strip], x: Int, crease: Crease) -> Bool {
  any strip in strips { strip.left <= x < strip.right and creases(strip).has(crease) }
}

pub spec fn is_foot(cutouts: [Cutout], x: Int, at: Int) -> Bool {
  any cutout in cutouts {
    cutout.role != :window and cutout.low == at and cutout.left <= x < cutout.right
  }
}

pub fn fold_lines(sheet: Sheet) -> List<Fold> {
  // There's a fold just where there's a crease, pointing the same way, but for the foot of a
  // doorway or a crown.
  claim every x: Int {
    every crease: Crease {
      is_scored(result, x, crease)
        == (is_creased(sheet.strips, x, crease) and not is_foot(sheet.cutouts, x, crease.at))
    }
  }

  // A crown isn't folded where it meets its wall, and a doorway leaves nothing to fold.
  var found = joined_creases(sheet.strips)
  for i, cutout in sheet.cutouts {
    invariant every x: Int {
      every crease: Crease {
        is_scored(found, x, crease)
          == (is_creased(sheet.strips, x, crease) and not is_foot(sheet.cutouts[..i], x, crease.at))
      }
    }

    if cutout.role == :window { continue }
    found = found.flat_map(fold => without(fold, cutout.low, cutout.left, cutout.right))
  }

  found
}

// Creases that continue from one strip to the next are joined, so that each is scored once.
fn joined_creases(strips: [Strip]) -> List<Fold> {
  proved require every strip in strips { strip.left < strip.right }
  claim every x: Int {
    every crease: Crease {
      is_scored(result, x, crease) == is_creased(strips, x, crease)
    }
  }

  var found = List<Fold>()
  for i, strip in strips {
    // The folds so far are the creases of the strips so far.
    invariant every x: Int {
      every crease: Crease {
        is_scored(found, x, crease) == is_creased(strips[..i], x, crease)
      }
    }

    for n, crease in creases(strip) {
      invariant every x: Int {
        every other: Crease {
          is_scored(found, x, other)
            == (is_creased(strips[..i], x, other)
              or (strip.left <= x < strip.right and creases(strip)[..n].has(other)))
        }
      }

      join(edit found, Fold {
        bend: crease.bend,
        at: crease.at,
        left: strip.left,
        right: strip.right,
      })
    }
  }

  found
}

fn join(edit folds: List<Fold>, fold: Fold) {
  proved require fold.left < fold.right and every other in folds { other.left < other.right }
  claim every other in folds { other.left < other.right }
  claim every x: Int {
    every crease: Crease {
      is_scored(folds, x, crease)
        == (is_scored(old folds, x, crease)
          or (fold.at == crease.at and fold.bend == crease.bend and fold.left <= x < fold.right))
    }
  }

  match folds.find_where(other => leads_into(other, fold)) {
    some(i) => folds[i].right = fold.right
    none => folds.push(fold)
  }
}

fn leads_into(a: Fold, b: Fold) -> Bool { a.right == b.left and a.at == b.at and a.bend == b.bend }

fn without(fold: Fold, at: Int, left: Int, right: Int) -> List<Fold> {
  if fold.at != at { return [fold] }
  before = Fold { ..fold, right: min(fold.right, left) }
  after = Fold { ..fold, left: max(fold.left, right) }
  [before, after].filter(part => part.left < part.right)
}

// These two are about the millimeter of the sheet from `at` to `at + 1`.
pub spec fn is_slit(all: [Slit], x: Int, at: Int) -> Bool {
  any slit in all { slit.x == x and slit.low <= at < slit.high }
}

pub spec fn lie_together(ours: [Panel], theirs: [Panel], at: Int) -> Bool {
  any panel in ours {
    panel.low <= at < panel.high
      and any other in theirs { other.plane == panel.plane and other.low <= at < other.high }
  }
}

pub fn slits(strips: [Strip], card: Card) -> List<Slit> {
  proved require strips.size > 0 and every strip in strips { stays_inside(strip, card, card.reach) }
  claim every x: Int {
    every at: Int { is_slit(result, x, at) == parts_at(strips, card.leaf, x, at) }
  }

  leaf = card.leaf
  var found = List<Slit>()
  for i in 1..strips.size {
    // The slits so far are where the strips so far part.
    invariant every x: Int {
      every at: Int { is_slit(found, x, at) == parts_at(strips[..i], leaf, x, at) }
    }

    (strip, next) = (strips[i - 1], strips[i])
    found.append(slits_between(panels(strip, leaf), panels(next, leaf), next.left, leaf))
  }

  found
}

pub spec fn parts_at(strips: [Strip], leaf: Int, x: Int, at: Int) -> Bool {
  -leaf <= at < leaf and any i in 1..strips.size {
    strips[i].left == x
      and not lie_together(panels(strips[i - 1], leaf), panels(strips[i], leaf), at)
  }
}

fn slits_between(ours: [Panel], theirs: [Panel], x: Int, leaf: Int) -> List<Slit> {
  proved require are_laid_out(ours, leaf) and are_laid_out(theirs, leaf)
  claim every slit in result { slit.x == x }
  claim every at: Int {
    is_slit(result, x, at) == (-leaf <= at < leaf and not lie_together(ours, theirs, at))
  }

  var found = List<Slit>(), joined_until = -leaf
  for i, panel in ours {
    invariant -leaf <= joined_until <= (if i == 0 { -leaf } else { ours[i - 1].high })
    invariant if i == ours.size { joined_until == leaf }
    invariant every at: Int {
      is_slit(found, x, at)
        == (-leaf <= at < joined_until and not lie_together(ours[..i], theirs, at))
    }

    invariant every at: Int {
      if lie_together(ours[..i], theirs, at) { at < joined_until }
    }

    neighbor = theirs.first_where(other => other.plane == panel.plane) else continue
    (low, high) = (max(panel.low, neighbor.low), min(panel.high, neighbor.high))
    if low >= high { continue }
    if joined_until < low { found.push(Slit { x, low: joined_until, high: low }) }
    joined_until = high
  }

  found
}
