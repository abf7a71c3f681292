// The paper that's left in each panel once the cutouts are made.
import ./cutout { Cutout }
import ./folds { Panel, panels }
import ./outline { outline }
import ./polygon { Bounds, Point, Polygon }
import ./sheet { Sheet }
import ./strip { Strip }

// Neighbors overlap by a hair, or the screen would show a seam between them. The leaves can
// overlap by more, since they're behind everything else.
const block_overlap = 0.2
const leaf_overlap = 0.5

// The rings of its holes run the other way round from the rest, so that they cancel when filled.
// `tip` is how far up the sheet it reaches with its crowns, and `rims` are its cutouts' edges.
// `has_moon` if any of those is in the backdrop, where nothing but the moon is cut.
pub data Piece {
  panel: Panel,
  left: Int,
  right: Int,
  bounds: Bounds,
  tip: F64,
  rings: List<Polygon>,
  rims: List<Polygon>,
  has_moon: Bool,
}

// A list for each strip, from the ground to the backdrop.
pub fn pieces(sheet: Sheet) -> List<List<Piece>> {
  sheet.strips.map(strip => {
    cutouts = sheet.cutouts.filter(cutout => cutout.is_near(strip.left, strip.right, 1))
    panels(strip, sheet.card.leaf).map(panel => piece(strip, panel, cutouts))
  })
}

fn piece(strip: Strip, panel: Panel, cutouts: [Cutout]) -> Piece {
  overlap = if panel.owner is none { leaf_overlap } else { block_overlap }
  (left, right) = (F64(strip.left) - overlap, F64(strip.right) + overlap)
  bounds = Bounds { left, right, low: F64(panel.low), high: F64(panel.high) }
  var rings: List<Polygon> = [bounds.corners()]
  var rims = List<Polygon>(), tip = panel.high, has_moon = false
  for cutout in cutouts {
    is_hole = panel.low <= cutout.low < panel.high
    is_crown = cutout.role == :crown and cutout.low == panel.high
    if not is_hole and not is_crown { continue }
    ring = Bounds { ..bounds, high: F64(cutout.high) }.crop(outline(cutout)) else continue
    rings.push(if is_hole { ring.reversed() } else { ring })
    rims.append(rim(ring, bounds))
    tip = max(tip, cutout.high)
    if cutout.is_in_backdrop() { has_moon = true }
  }

  Piece {
    panel,
    left: strip.left,
    right: strip.right,
    bounds,
    tip: F64(tip),
    rings,
    rims,
    has_moon,
  }
}

// The sides of a cropped ring that a knife made, which leaves out those along the panel's edges.
fn rim(ring: [Point], panel: Bounds) -> List<Polygon> {
  var sides = List<Polygon>()
  for i, from in ring {
    to = ring[(i + 1) % ring.size]
    (x, y) = ((from.x + to.x) / 2.0, (from.y + to.y) / 2.0)
    to_edges = [x - panel.left, x - panel.right, y - panel.low, y - panel.high]
    if to_edges.all(distance => distance.abs() > 0.001) { sides.push([from, to]) }
  }

  sides
}
