// What someone can count on when they switch the moon on.
import ./design { Design }
import ./moon { crowds_moon, moon }
import ./plan { Plan }
import ./promises { strips_cover }
import ./sheet { Sheet, is_outline_of }
import ./strip { Strip }
import ./volume { Volume }

// The moon is either cut or omitted, and all the rest of the card is as it was.
pub proof fn the_moon_changes_nothing_else(design: Design) {
  spec off = Plan(Design { ..design, has_moon: false })
  spec on = Plan(Design { ..design, has_moon: true })

  require Plan(Design { ..design, has_moon: false }) returns _
  require Plan(Design { ..design, has_moon: true }) returns _

  claim on.sheet.strips == off.sheet.strips and on.sheet.slits == off.sheet.slits
  claim (on.sheet.cutouts == off.sheet.cutouts + [moon(design.card)] and on.omitted == off.omitted)
    or (on.sheet.cutouts == off.sheet.cutouts and on.omitted == off.omitted + [moon(design.card)])
}

pub proof fn the_moon_is_cut_unless_a_building_crowds_it(design: Design) {
  require design.boxes() returns _ and Plan(design) returns _
  require Sheet(design.card, design.reach(), design.thinnest_strip(), design.boxes()) returns _
  claim Plan(design).sheet.cutouts.has(moon(design.card))
    == (design.has_moon and every box in design.boxes() {
      not crowds_moon(box, design.card, design.thinnest_strip())
    })

  room_for_moon(Plan.of_buildings(design).sheet, design.boxes())
}

proof fn room_for_moon(sheet: Sheet, boxes: [Volume]) {
  require sheet.reach >= sheet.card.leaf - 15
  require every strip in sheet.strips { is_outline_of(strip, boxes) }
  require every box in boxes { box.fits(sheet.card, sheet.reach) }
  require every cutout in sheet.cutouts { cutout.front > 0 }
  claim sheet.has_room_for(moon(sheet.card))
    == every box in boxes { not crowds_moon(box, sheet.card, sheet.gap) }

  (place, gap, side) = (moon(sheet.card), sheet.gap, sheet.card.half_width)
  prove every strip in sheet.strips {
    place.is_in_sky_of(strip, sheet.card.leaf, gap)
      == every block in strip.blocks { block.top + gap <= place.low }
  } by {
    blocks_climb(strip, strip.blocks.size - 1)
  }

  // Whatever is too near to the moon shares a strip with the paper around it.
  if boxes.first_where(box => crowds_moon(box, sheet.card, gap)) is some(box) {
    strips_cover(sheet.strips, -side, side, max(box.left, place.left - gap))
  } else {
    prove every strip in sheet.strips {
      if place.is_near(strip.left, strip.right, gap) {
        every block in strip.blocks { block.top + gap <= place.low }
      }
    }

    prove every other in sheet.cutouts { place.is_apart_from(other, gap) } by {
      strips_cover(sheet.strips, -side, side, max(other.left, place.left - gap))
    }
  }
}

proof fn blocks_climb(strip: Strip, last: Int) {
  require last < strip.blocks.size
  claim every i in 0..=last { strip.blocks[i].top <= strip.blocks[last].top }

  if last > 0 { blocks_climb(strip, last - 1) }
}
