// One strip of the card, measured block by block.
import fields
import ./design { Design }
import ./folds { creases }
import ./sheet { Sheet }
import ./strip { Strip }

pub data Measure { block: Text, height: Int, depth: Int, paper: Int }

pub Measure is fields.Fields

// The strip that has the most of a building, and then the most of anything.
pub fn strip_through(owner: Int?, sheet: Sheet) -> Strip {
  busiest: read Strip? = sheet.strips.max_by(strip => {
    (strip.blocks.count(block => block.owner == owner), strip.blocks.size)
  })

  busiest else panic("a sheet has at least one strip")
}

// The paper is measured between the creases, and isn't just the sum of the other two.
pub fn measures(strip: Strip, design: Design) -> List<Measure> {
  folds = creases(strip)
  List.filled_by(strip.blocks.size, i => {
    block = strip.blocks[i]
    Measure {
      block: "{i + 1}. {design.name_of(block.owner)}",
      height: block.height(),
      depth: block.depth(),
      paper: folds[2 * i + 2].at - folds[2 * i].at,
    }
  })
}
