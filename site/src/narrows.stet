// The places on a sheet that are hard to cut or fold by hand.
import ./card { easy_width }
import ./polygon { Bounds }
import ./sheet { Sheet }
import ./template { Fold, Slit, fold_lines }

// A rectangle of the flat sheet.
pub data Patch { left: Int, right: Int, low: Int, high: Int }

pub fn Patch.bounds(self) -> Bounds {
  Bounds { left: F64(@left), right: F64(@right), low: F64(@low), high: F64(@high) }
}

pub fn narrow_places(sheet: Sheet) -> List<Patch> {
  between_slits(sheet.slits) + between_folds(fold_lines(sheet))
}

fn is_narrow(width: Int) -> Bool { 0 < width < easy_width }

// Slits that are side by side leave a ribbon, and ones that are end to end leave a bridge.
fn between_slits(slits: [Slit]) -> List<Patch> {
  var found = List<Patch>()
  for a in slits {
    for b in slits {
      (low, high) = (max(a.low, b.low), min(a.high, b.high))
      if is_narrow(b.x - a.x) and low < high {
        found.push(Patch { left: a.x, right: b.x, low, high })
      } else if a.x == b.x and is_narrow(b.low - a.high) {
        found.push(Patch { left: a.x - 1, right: a.x + 1, low: a.high, high: b.low })
      }
    }
  }

  found
}

fn between_folds(folds: [Fold]) -> List<Patch> {
  var found = List<Patch>()
  for a in folds {
    for b in folds {
      if not is_narrow(b.at - a.at) { continue }
      (left, right) = (max(a.left, b.left), min(a.right, b.right))
      if left < right { found.push(Patch { left, right, low: a.at, high: b.at }) }
    }
  }

  found
}
