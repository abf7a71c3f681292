// The one sheet that a city is cut from. The preview and the template are both drawn from a Sheet,
// and only this file can make or change one.
import ./card { Card }
import ./cutout { Cutout }
import ./strip { Strip, is_corner_of, is_within }
import ./template { Slit, is_slit, parts_at, slits }
import ./volume { Volume }

// The narrowest strip of paper that a cutout may leave.
pub type Gap = Int where 2 <= it <= 6

pub type Sheet {
  pub readonly card: Card,
  pub readonly reach: Int,
  pub readonly gap: Gap,
  pub readonly strips: List<Strip>,
  pub readonly slits: List<Slit>,
  pub readonly cutouts: List<Cutout>,
}
  claim @reach <= @card.reach
  claim are_side_by_side(@strips, -@card.half_width, @card.half_width)
  claim every strip in @strips { stays_inside(strip, @card, @reach) }
  // Two strips stay joined wherever they lie in the same plane, and are cut apart everywhere else.
  // Nothing else is slit.
  claim every x: Int {
    every at: Int {
      is_slit(@slits, x, at) == parts_at(@strips, @card.leaf, x, at)
    }
  }
  claim every cutout in @cutouts { is_held(cutout, @strips, @card, @reach, @gap) }
  claim every cutout in @cutouts { cutout.has_clear_foot(@slits, @gap) }
  claim every later in 0..@cutouts.size {
    every earlier in 0..later { @cutouts[later].is_apart_from(@cutouts[earlier], @gap) }
  }

pub spec fn are_side_by_side(strips: [Strip], left: Int, right: Int) -> Bool {
  if strips.is_empty() { return left == right }
  strips[0].left == left
    and strips[strips.size - 1].right == right
    and (every strip in strips { strip.left < strip.right })
    and (every i in 1..strips.size { strips[i - 1].right == strips[i].left })
}

pub spec fn stays_inside(strip: Strip, card: Card, reach: Int) -> Bool {
  every block in strip.blocks {
    block.top + block.front <= reach
      and -card.half_span <= strip.left
      and strip.right <= card.half_span
  }
}

// Each block is the corner of a box that spans the strip, and each box that reaches into the
// strip at all is inside one of its blocks.
pub spec fn is_outline_of(strip: Strip, boxes: [Volume]) -> Bool {
  (every block in strip.blocks {
    any box in boxes {
      box.left <= strip.left and strip.right <= box.right and is_corner_of(block, box)
    }
  })
    and every box in boxes {
      if box.left < strip.right and strip.left < box.right {
        any block in strip.blocks { is_within(box, block) }
      }
    }
}

// The sheet may be sliced here.
pub spec fn is_side(x: Int, boxes: [Volume], card: Card) -> Bool {
  x.abs() == card.half_width or any box in boxes { x == box.left or x == box.right }
}

// Slices the sheet into strips wherever a box begins or ends.
pub fn Sheet.new(card: Card, reach: Int, gap: Gap, boxes: [Volume]) -> Sheet {
  proved require reach <= card.reach and every box in boxes { box.fits(card, reach) }
  claim result.card == card and result.reach == reach and result.gap == gap
  claim result.cutouts.is_empty()

  // All of the boxes are built, and nothing else is.
  claim every strip in result.strips { is_outline_of(strip, boxes) }
  claim every strip in result.strips {
    is_side(strip.left, boxes, card) and is_side(strip.right, boxes, card)
  }

  var strips = List<Strip>(), left = -card.half_width
  while left < card.half_width {
    strip = strip_from(left, boxes, card, reach)
    left = strip.right
    strips.push(strip)
  }

  Sheet { card, reach, gap, strips, slits: slits(strips, card), cutouts: [] }
}

fn strip_from(left: Int, boxes: [Volume], card: Card, reach: Int) -> Strip {
  proved require left < card.half_width and every box in boxes { box.fits(card, reach) }
  claim result.left == left and left < result.right <= card.half_width
  claim stays_inside(result, card, reach) and is_outline_of(result, boxes)
  claim is_side(result.right, boxes, card)

  var right = card.half_width
  for i, box in boxes {
    invariant every other in boxes[..i] {
      not (left < other.left < right) and not (left < other.right < right)
    }

    if left < box.left < right { right = box.left }
    if left < box.right < right { right = box.right }
  }

  Strip.settle(left, right, boxes.filter(box => box.left <= left and right <= box.right))
}

pub spec fn Sheet.has_room_for(self, cutout: Cutout) -> Bool {
  is_held(cutout, @strips, @card, @reach, @gap)
    and cutout.has_clear_foot(@slits, @gap)
    and every other in @cutouts { cutout.is_apart_from(other, @gap) }
}

// Makes a cutout, or returns false if it would leave a strip too thin to hold or poke out of the
// shut card.
pub fn Sheet.cut(edit self, cutout: Cutout) -> Bool {
  claim result == (old self).has_room_for(cutout)
  claim if result { @cutouts == old @cutouts + [cutout] } else { @cutouts == old @cutouts }
  claim identical(self, Sheet { ..old self, cutouts: @cutouts })

  if not is_held(cutout, @strips, @card, @reach, @gap) { return false }
  if not cutout.has_clear_foot(@slits, @gap) { return false }
  if not @cutouts.all(other => cutout.is_apart_from(other, @gap)) { return false }
  @cutouts.push(cutout)
  true
}

// Whether there's `gap` of unbroken paper beside a cutout, and it stays inside the shut card.
pub fn is_held(cutout: Cutout, strips: [Strip], card: Card, reach: Int, gap: Int) -> Bool {
  -card.half_span <= cutout.left
    and cutout.right <= card.half_span
    and cutout.reach() <= reach
    and strips.all(strip => {
      not cutout.is_near(strip.left, strip.right, gap)
        or strip.blocks.any(block => cutout.is_held_by(block, gap))
        or cutout.is_in_sky_of(strip, card.leaf, gap)
    })
}
