// What the preview paints, and in what order.
import ./folds { Plane }
import ./pieces { Piece, pieces }
import ./polygon { closed_path, open_path }
import ./shadows { shadows_on }
import ./sheet { Sheet }
import ./template { Fold, Slit, fold_lines }

// A piece of paper, the shadows on it and its edges, as SVG paths in the sheet's coordinates.
pub data Face { plane: Plane, owner: Int?, paper: Text, shadows: Text, edges: Text, has_moon: Bool }

pub type Scene { strips: List<List<Face>> }

pub fn Scene.new(sheet: Sheet) -> Scene {
  (strips, cuts, folds) = (pieces(sheet), sheet.slits, fold_lines(sheet))
  casters = strips.flat_map(strip => strip.filter(piece => piece.panel.owner is not none))
  Scene { strips: strips.map(strip => strip.map(piece => face(piece, casters, cuts, folds))) }
}

fn face(piece: Piece, casters: [Piece], cuts: [Slit], folds: [Fold]) -> Face {
  rims = piece.rims.map(rim => open_path(rim)).join("")
  Face {
    plane: piece.panel.plane,
    owner: piece.panel.owner,
    paper: closed_path(piece.rings),
    shadows: closed_path(shadows_on(piece, casters)),
    edges: rims + slit_edges(piece, cuts) + folded_edges(piece, folds),
    has_moon: piece.has_moon,
  }
}

fn slit_edges(piece: Piece, cuts: [Slit]) -> Text {
  var path = ""
  for slit in cuts {
    if slit.x != piece.left and slit.x != piece.right { continue }
    (low, high) = (max(slit.low, piece.panel.low), min(slit.high, piece.panel.high))
    if low < high { path.add("M{slit.x} {low}V{high}") }
  }

  path
}

fn folded_edges(piece: Piece, folds: [Fold]) -> Text {
  var path = ""
  for fold in folds {
    if fold.at != piece.panel.low and fold.at != piece.panel.high { continue }
    (left, right) = (max(fold.left, piece.left), min(fold.right, piece.right))
    if left < right { path.add("M{left} {fold.at}H{right}") }
  }

  path
}

// The faces from the furthest to the nearest. Strips never cross, and each is a staircase, so this
// needs no sorting.
pub fn Scene.back_to_front(self, is_from_right: Bool, sees_inside: Bool) -> List<Face> {
  ordered = if is_from_right { @strips } else { @strips.reversed() }
  ordered.flat_map(faces => if sees_inside { faces.reversed() } else { faces })
}
