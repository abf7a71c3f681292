// The lines to cut and to fold on a flat sheet.
import ./folds { Bend, creases, panels }
import ./sheet { Sheet }
import ./strip { Strip }

// Folds all run across the sheet, and the slits between strips all run up it.
pub data Fold { bend: Bend, at: Int, left: Int, right: Int }
pub data Slit { x: Int, low: Int, high: Int }

// Creases that continue from one strip to the next are joined, so that each is scored once.
pub fn fold_lines(sheet: Sheet) -> List<Fold> {
  var found = List<Fold>()
  for strip in sheet.strips {
    for crease in creases(strip) {
      fold = Fold { bend: crease.bend, at: crease.at, left: strip.left, right: strip.right }
      match found.find_where(other => leads_into(other, fold)) {
        some(i) => found[i].right = fold.right
        none => found.push(fold)
      }
    }
  }

  // A crown isn't folded where it meets its wall, and a doorway leaves nothing to fold.
  for cutout in sheet.cutouts {
    if cutout.role == :window { continue }
    found = found.flat_map(fold => without(fold, cutout.low, cutout.left, cutout.right))
  }

  found
}

fn leads_into(a: Fold, b: Fold) -> Bool { a.right == b.left and a.at == b.at and a.bend == b.bend }

fn without(fold: Fold, at: Int, left: Int, right: Int) -> List<Fold> {
  if fold.at != at { return [fold] }
  before = Fold { ..fold, right: min(fold.right, left) }
  after = Fold { ..fold, left: max(fold.left, right) }
  [before, after].filter(part => part.left < part.right)
}

pub fn slits(sheet: Sheet) -> List<Slit> {
  var found = List<Slit>()
  for i in 1..sheet.strips.size {
    found.append(slits_between(sheet.strips[i - 1], sheet.strips[i], sheet.card.leaf))
  }

  found
}

// Two strips stay joined wherever they lie in the same plane, and are cut apart everywhere else.
fn slits_between(strip: Strip, next: Strip, leaf: Int) -> List<Slit> {
  neighbors = panels(next, leaf)
  var found = List<Slit>(), joined_until = -leaf
  for panel in panels(strip, leaf) {
    neighbor = neighbors.first_where(other => other.plane == panel.plane) else continue
    (low, high) = (max(panel.low, neighbor.low), min(panel.high, neighbor.high))
    if low >= high { continue }
    if joined_until < low {
      found.push(Slit { x: strip.right, low: joined_until, high: low })
    }

    joined_until = high
  }

  found
}
