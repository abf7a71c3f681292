// The front of a box, and the places on it. Its cutouts are laid out by `windows`, `doorways` and
// `crowns`. Those only propose, and the sheet decides what can be cut.
import ./building { Building }
import ./cutout { Cutout, Role, Shape }
import ./design { Design }
import ./fitting { Fitting, boxes_of, owned_by }
import ./sheet { Sheet }
import ./strip { Block }
import ./volume { Volume }
import ./wall { Wall, is_inside, outermost }

// Nothing smaller than this is worth cutting.
pub const smallest = 4

// `sheet` is the one that the box was settled into. It may share its `wall` with another box.
pub data Facade { sheet: read Sheet, building: Building, box: Volume, wall: Wall, is_crowned: Bool }

// A box that's inside another has none, since its cutouts would only be in the way.
pub fn facades(design: Design, fittings: [Fitting], sheet: Sheet) -> List<Facade> {
  // Every box has a facade, unless it's inside another of its own building's.
  claim every box in boxes_of(fittings) {
    if 0 <= box.owner < design.buildings.size { is_faced(box, boxes_of(fittings), result) }
  }

  claim every facade in result {
    boxes_of(fittings).has(facade.box) and design.buildings.get(facade.box.owner) == facade.building
  }

  var found = List<Facade>()
  for owner, building in design.buildings {
    own = owned_by(owner, fittings)
    (boxes, roof) = (outermost(boxes_of(own)), design.crowned_roof(building, own))
    for box in boxes {
      invariant every other in boxes_of(fittings) {
        if 0 <= other.owner < owner { is_faced(other, boxes_of(fittings), found) }
      }

      wall = Wall(box, boxes)
      found.push(Facade { sheet, building, box, wall, is_crowned: box.top == roof })
    }
  }

  found
}

pub spec fn is_faced(box: Volume, boxes: [Volume], all: [Facade]) -> Bool {
  (any facade in all { facade.box == box }) or any other in boxes {
    other != box and other.owner == box.owner and is_inside(box, other)
  }
}

// Widths and piers are even, so that a row can be centered exactly.
pub fn Facade.pier(self) -> Int { even(@sheet.gap + 1) }

pub fn even(length: Int) -> Int { length / 2 * 2 }

// How many cutouts of this width fit across. There's always room to propose one.
pub fn Facade.count_across(self, width: Int) -> Int {
  max(0, @box.width() - 2 * @sheet.gap - width) / (width + @pier()) + 1
}

// The middles of that many cutouts.
pub fn Facade.columns(self, width: Int) -> List<Int> {
  @row(@count_across(width), width + @pier()).map(x => @clear_of_twin(x, width))
}

// A cutout that overhangs its tier could crowd out its twin's, so it moves away from the middle.
fn Facade.clear_of_twin(self, x: Int, width: Int) -> Int {
  if not @building.has_twin or x == 0 { return x }
  nearest = (width + @pier()) / 2
  if x > 0 { max(x, nearest) } else { min(x, -nearest) }
}

pub fn Facade.row(self, count: Int, pitch: Int) -> List<Int> {
  first = (@box.left + @box.right - (count - 1) * pitch) / 2
  List.filled_by(count, i => first + i * pitch)
}

// A cutout that's centered on `x`, and starts `sill` above the ground.
pub fn Facade.cutout(
  self,
  role: Role,
  shape: Shape,
  x: Int,
  width: Int,
  sill: Int,
  height: Int,
) -> Cutout {
  (left, low) = (x - width / 2, sill - @box.front)
  Cutout {
    owner: @box.owner,
    role,
    shape,
    front: @box.front,
    left,
    right: left + width,
    low,
    high: low + height,
  }
}

// Whether this place on the front is clear of other buildings.
pub fn Facade.shows(self, x: Int, height: Int) -> Bool {
  @blocks_between(x - 1, x + 1).any(block => block.base < height <= block.top)
}

pub fn Facade.blocks(self) -> List<Block> { @blocks_between(@wall.left, @wall.right) }

pub fn Facade.blocks_around(self, x: Int, width: Int) -> List<Block> {
  @blocks_between(x - width / 2 - @sheet.gap, x + width / 2 + @sheet.gap)
}

fn Facade.blocks_between(self, left: Int, right: Int) -> List<Block> {
  @sheet.strips.filter_map(strip => {
    if strip.right <= left or right <= strip.left { return none }
    strip.blocks.first_where(block => block.owner == @box.owner and block.front == @box.front)
  })
}
