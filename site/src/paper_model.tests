// A slow, plain sheet of paper to try templates on. It knows nothing of blocks or strips. It folds
// each millimeter-wide lane of the sheet wherever a fold line crosses it, and sees where that goes.
import ./design { Design }
import ./evening_model { expected_boxes }
import ./outline { outline }
import ./plan { Plan }
import ./template { Fold, Slit }
import ./tracing { Hole, Tracing }
import ./volume { Volume }

// Cuts and folds a template, and expects a card that works and is the one that was designed.
pub fn expect_card_of(design: Design, tracing: Tracing) {
  expect (tracing.half_width, tracing.leaf) == (design.card.half_width, design.card.leaf)
  paper = PaperModel(tracing)
  expect paper.do_edges_meet()
  expect paper.furthest_when_shut() <= design.card.leaf - if design.is_easy_to_cut { 6 } else { 3 }
  expect paper.is_slit_just_where_it_parts()
  gap = if design.is_easy_to_cut { 6 } else { design.gap }
  expect paper.is_clear_around_cutouts(gap)
  paper.expect_moon(design.has_moon, gap)
  expect paper.has_shape_of(expected_boxes(design))
  if design.is_easy_to_cut { expect_nothing_narrow(tracing) }

  planned = Plan(design).sheet.cutouts
  expect tracing.holes.size == planned.size
  for i, hole in tracing.holes {
    edge = outline(planned[i])
    expect hole.role == planned[i].role and hole.edge.size == edge.size
    for n, point in hole.edge {
      expect (point.x - edge[n].x).hypot(point.y - edge[n].y) < 0.01
    }

    // A crown is joined along the whole of its foot, and nowhere else.
    if hole.role == :crown {
      ends = [hole.edge[0], hole.edge[hole.edge.size - 1]]
      expect ends.all(end => end.y == F64(hole.low))
      expect (ends[0].x - ends[1].x).abs() == F64(hole.right - hole.left)
    }
  }
}

// No two slits are nearer than 6 mm, and no fold is shorter, or nearer than that to one beside it.
fn expect_nothing_narrow(tracing: Tracing) {
  for i, a in tracing.slits {
    for b in tracing.slits[..i] {
      expect (a.x - b.x).abs() >= 6 or a.low - b.high >= 6 or b.low - a.high >= 6
    }
  }

  for i, a in tracing.folds {
    expect a.right - a.left >= 6 and tracing.leaf - a.at.abs() >= 6
    for b in tracing.folds[..i] {
      expect (a.at - b.at).abs() >= 6 or a.right <= b.left or b.right <= a.left
    }
  }
}

// How far a point is above the ground and in front of the backdrop, while the card is open.
data Spot { up: Int, forward: Int }

type PaperModel {
  half_width: Int,
  leaf: Int,
  folds: List<Fold>,
  slits: List<Slit>,
  cutouts: List<Hole>,
  lanes: List<List<Spot>>,
}

fn PaperModel.new(tracing: Tracing) -> PaperModel {
  Tracing { half_width, leaf, folds, slits, holes } = tracing

  // The paper beyond a doorway or a crown is carried along by the fold on either side of it.
  carried = holes.filter(hole => hole.role != :window).map(hole => {
    beside = folds.first_where(fold => fold.at == hole.low and fold.right == hole.left)
      else panic("nothing carries it")

    // A shape that's left joined at a wall's foot would jam, and one that's closed on a ridge would
    // fall out.
    expect (hole.role == :crown) == (beside.bend == :outward)
    Fold { ..beside, left: hole.left, right: hole.right }
  })

  all = folds + carried
  lanes = List.filled_by(2 * half_width, i => fold_lane(i - half_width, all, leaf))
  PaperModel { half_width, leaf, folds, slits, cutouts: holes, lanes }
}

fn fold_lane(x: Int, folds: [Fold], leaf: Int) -> List<Spot> {
  crossing = folds.filter(fold => fold.left <= x < fold.right)
  bends = Map.of(crossing, fold => (fold.at, fold.bend))
  expect bends.size == crossing.size  // Scoring a fold twice could cut through it.

  var spot = Spot { up: 0, forward: leaf }, is_rising = false
  var spots: List<Spot> = [spot]
  for at in -leaf..leaf {
    if bends.get(at) is some(bend) {
      expect is_rising == (bend == :outward)
      is_rising = not is_rising
    }

    if is_rising { spot.up += 1 } else { spot.forward -= 1 }
    spots.push(spot)
  }

  spots
}

fn PaperModel.do_edges_meet(self) -> Bool {
  @lanes.all(lane => lane.last() == Spot { up: @leaf, forward: 0 })
}

// Whether the open card has the shape of these boxes: each level stretch of paper is as high as the
// tallest box beneath it, or else lies on the ground.
fn PaperModel.has_shape_of(self, boxes: [Volume]) -> Bool {
  for i, lane in @lanes {
    here = boxes.filter(box => box.left <= i - @half_width < box.right)
    for n in 1..lane.size {
      spot = lane[n]
      if spot.up != lane[n - 1].up { continue }
      var tallest = 0
      for box in here {
        if spot.forward < box.front { tallest = max(tallest, box.top) }
      }

      if spot.up != tallest { return false }
    }
  }

  true
}

// How far from the spine the paper that pops up reaches, once the card is pressed flat.
fn PaperModel.furthest_when_shut(self) -> Int {
  var furthest = 0
  for lane in @lanes {
    for spot in lane {
      if spot.up > 0 and spot.forward > 0 { furthest = max(furthest, spot.up + spot.forward) }
    }
  }

  for crown in @cutouts.filter(cutout => cutout.role == :crown) {
    foot = @lanes[crown.left + @half_width][crown.low + @leaf]
    furthest = max(furthest, foot.up + foot.forward + crown.high - crown.low)
  }

  furthest
}

// Without a slit, lanes that part would tear. With one, lanes that stay together would be weaker.
fn PaperModel.is_slit_just_where_it_parts(self) -> Bool {
  for i in 1..@lanes.size {
    (a, b) = (@lanes[i - 1], @lanes[i])
    slits = @slits.filter(slit => slit.x == i - @half_width)
    for n in 0..2 * @leaf {
      parts = a[n] != b[n] or a[n + 1] != b[n + 1]
      if parts != slits.any(slit => slit.low <= n - @leaf < slit.high) { return false }
    }
  }

  true
}

// No slit or other cutout is within `gap` of a cutout. Nor is a fold, except on the side of a foot.
fn PaperModel.is_clear_around_cutouts(self, gap: Int) -> Bool {
  @cutouts.all(cutout => {
    (left, right) = (cutout.left - gap, cutout.right + gap)
    (low, high) = (cutout.low - gap, cutout.high + gap)
    flat = if cutout.role == :window { low } else { cutout.low }
    not @slits.any(slit => left < slit.x < right and slit.low < high and low < slit.high)
      and not @folds.any(fold => flat < fold.at < high and fold.left < right and left < fold.right)
      and @cutouts.count(other => {
        other.left < right and left < other.right and other.low < high and low < other.high
      }) == 1
  })
}

// The backdrop has no hole but the moon, and has that just if there's room for it.
fn PaperModel.expect_moon(self, is_wanted: Bool, gap: Int) {
  (left, right, low, high) = (@half_width - 36, @half_width - 20, @leaf - 35, @leaf - 15)
  var has_room = true
  for x in (left - gap)..(right + gap) {
    if not @is_backdrop(x, low - gap) { has_room = false }
  }

  in_sky = @cutouts.filter(hole => @is_backdrop(hole.left, hole.low))
  expect in_sky.size == if is_wanted and has_room { 1 } else { 0 }
  moon = in_sky.first() else return
  expect (moon.left, moon.right, moon.low, moon.high) == (left, right, low, high)
  expect moon.role == :window

  // Its two horns are at the left, and it's hollow between them.
  expect moon.edge.count(point => point.x == F64(left)) == 2
  expect moon.edge.all(point => (point.y - F64(low + 10)).abs() > 3.0 or point.x > F64(left + 6))
}

fn PaperModel.is_backdrop(self, x: Int, at: Int) -> Bool {
  @lanes[x + @half_width][at + @leaf].forward == 0
}
