// A slow, plain sheet of paper to try templates on. It knows nothing of blocks or strips. It folds
// each millimeter-wide lane of the sheet wherever a fold line crosses it, and sees where that goes.
import ./card { Card }
import ./cutout { Cutout }
import ./template { Fold, Slit }

// How far a point is above the ground and in front of the backdrop, while the card is open.
data Spot { up: Int, forward: Int }

pub type PaperModel {
  card: Card,
  folds: List<Fold>,
  slits: List<Slit>,
  cutouts: List<Cutout>,
  lanes: List<List<Spot>>,
}

pub fn PaperModel.new(card: Card, folds: [Fold], slits: [Slit], cutouts: [Cutout]) -> PaperModel {
  // The paper beyond a doorway or a crown is carried along by the fold on either side of it.
  carried = cutouts.filter(cutout => cutout.role != :window).map(cutout => {
    beside = folds.first_where(fold => fold.at == cutout.low and fold.right == cutout.left)
    Fold { ..beside else panic("nothing carries it"), left: cutout.left, right: cutout.right }
  })

  all = folds + carried
  lanes = List.filled_by(card.width(), i => fold_lane(i - card.half_width, all, card.leaf))
  PaperModel { card, folds, slits, cutouts, lanes }
}

fn fold_lane(x: Int, folds: [Fold], leaf: Int) -> List<Spot> {
  bends = Map.of(folds.filter(fold => fold.left <= x < fold.right), fold => (fold.at, fold.bend))
  var spot = Spot { up: 0, forward: leaf }, is_rising = false
  var spots: List<Spot> = [spot]
  for at in -leaf..leaf {
    if bends.get(at) is some(bend) {
      expect is_rising == (bend == :outward)
      is_rising = not is_rising
    }

    if is_rising { spot.up += 1 } else { spot.forward -= 1 }
    spots.push(spot)
  }

  spots
}

pub fn PaperModel.do_edges_meet(self) -> Bool {
  @lanes.all(lane => lane.last() == Spot { up: @card.leaf, forward: 0 })
}

// How far from the spine the paper that pops up reaches, once the card is pressed flat.
pub fn PaperModel.furthest_when_shut(self) -> Int {
  var furthest = 0
  for lane in @lanes {
    for spot in lane {
      if spot.up > 0 and spot.forward > 0 { furthest = max(furthest, spot.up + spot.forward) }
    }
  }

  for crown in @cutouts.filter(cutout => cutout.role == :crown) {
    foot = @lanes[crown.left + @card.half_width][crown.low + @card.leaf]
    furthest = max(furthest, foot.up + foot.forward + crown.high - crown.low)
  }

  furthest
}

// Without a slit, lanes that part would tear. With one, lanes that stay together would be weaker.
pub fn PaperModel.is_slit_just_where_it_parts(self) -> Bool {
  for i in 1..@lanes.size {
    (a, b) = (@lanes[i - 1], @lanes[i])
    slits = @slits.filter(slit => slit.x == i - @card.half_width)
    for n in 0..2 * @card.leaf {
      parts = a[n] != b[n] or a[n + 1] != b[n + 1]
      if parts != slits.any(slit => slit.low <= n - @card.leaf < slit.high) { return false }
    }
  }

  true
}

// No slit, fold or other cutout is within `gap` of a cutout, but for the fold that one stands on.
pub fn PaperModel.is_clear_around_cutouts(self, gap: Int) -> Bool {
  @cutouts.all(cutout => {
    (left, right) = (cutout.left - gap, cutout.right + gap)
    low = if cutout.role == :window { cutout.low - gap } else { cutout.low }
    high = cutout.high + gap
    not @slits.any(slit => left < slit.x < right and slit.low < high and low < slit.high)
      and not @folds.any(fold => low < fold.at < high and fold.left < right and left < fold.right)
      and @cutouts.count(other => {
        other.left < right and left < other.right and other.low < high and low < other.high
      }) == 1
  })
}
