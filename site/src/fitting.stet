// What becomes of each volume that a building asks for. `Design.fit` works this out, and all else
// reads it from a Fitting.
import ./volume { Volume }

// The dials ask for `wanted`, and the card has room for `trimmed`. `box` is what's built once
// that's been evened out, or none if it was evened away.
pub data Fitting { wanted: Volume, trimmed: Volume, box: Volume? }
  where box is none or box?.owner == wanted.owner

// How much height and width the trimming took.
pub fn Fitting.lost_height(self) -> Int { @wanted.top - @trimmed.top }
pub fn Fitting.lost_width(self) -> Int { @wanted.width() - @trimmed.width() }

pub fn Fitting.was_evened(self) -> Bool { @box != @trimmed }

pub fn boxes_of(fittings: [Fitting]) -> List<Volume> { fittings.filter_map(fitting => fitting.box) }

pub fn owned_by(owner: Int, fittings: [Fitting]) -> List<Fitting> {
  claim every box in boxes_of(fittings) { box.owner != owner or boxes_of(result).has(box) }
  claim every box in boxes_of(result) { box.owner == owner and boxes_of(fittings).has(box) }

  fittings.filter(fitting => fitting.wanted.owner == owner)
}
