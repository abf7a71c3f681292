// Lays out the windows, doorways and crowns that a building would like. These are only proposals,
// and the sheet decides which can be cut.
import ./building { Building, Roof, Windows }
import ./cutout { Cutout, Role, Shape }
import ./design { Design }
import ./fitting { Fitting, boxes_of, owned_by }
import ./sheet { Sheet }
import ./strip { Block }
import ./volume { Volume }
import ./wall { Wall, is_inside, outermost }

// Nothing smaller than this is worth cutting.
const smallest = 4
const lowest_crown = 3

// The front of one box, on the sheet that it was settled into. It may share its `wall` with another.
pub data Facade { sheet: read Sheet, building: Building, box: Volume, wall: Wall, is_crowned: Bool }

// A box that's inside another has none, since its cutouts would only be in the way.
pub fn facades(design: Design, fittings: [Fitting], sheet: Sheet) -> List<Facade> {
  // Every box has a facade, unless it's inside another of its own building's.
  claim every box in boxes_of(fittings) {
    if 0 <= box.owner < design.buildings.size { is_faced(box, boxes_of(fittings), result) }
  }

  claim every facade in result {
    boxes_of(fittings).has(facade.box) and design.buildings.get(facade.box.owner) == facade.building
  }

  boxes = boxes_of(fittings)
  var found = List<Facade>()
  for owner, building in design.buildings {
    own = outermost(boxes.filter(box => box.owner == owner))
    roof = design.crowned_roof(building, owned_by(owner, fittings))
    for i, box in own {
      invariant every other in boxes {
        if 0 <= other.owner < owner { is_faced(other, boxes, found) }
      }

      invariant every earlier in own[..i] {
        any facade in found { facade.box == earlier }
      }

      found.push(Facade { sheet, building, box, wall: Wall(box, own), is_crowned: box.top == roof })
    }
  }

  found
}

pub spec fn is_faced(box: Volume, boxes: [Volume], all: [Facade]) -> Bool {
  (any facade in all { facade.box == box }) or any other in boxes {
    other != box and other.owner == box.owner and is_inside(box, other)
  }
}

// A window's shape, and its height in halves of its width.
table window_style(windows: Windows) -> (Shape, Int)? {
  :blank   => none
  :square  => (:square, 2)
  :tall    => (:square, 6)
  :arched  => (:arched, 4)
  :pointed => (:pointed, 5)
  :round   => (:round, 2)
}

// Rows and columns of windows. There's always at least one of each, even where it won't fit, but
// those that are behind another building are left out.
pub fn Facade.windows(self) -> List<Cutout> {
  claim every cutout in result { cutout.front == @box.front }

  (shape, _) = window_style(@building.windows) else return []
  lowest = @blocks().map(block => block.base).min() else return []
  base = if @building.kind == :arch { max(lowest, @box.top - @attic()) } else { lowest }
  (width, gap) = (@building.window_width, @sheet.gap)
  height = (@wall.top - base - 2 * gap).clamp(width, @window_height())
  rows = max(1, (@wall.top - base - gap) / (height + gap))
  first_sill = (base + @wall.top + gap - rows * (height + gap)) / 2
  columns = @fill_row(width).map(x => @clear_of_twin(x, width))

  var found = List<Cutout>()
  for row in 0..rows {
    sill = first_sill + row * (height + gap)
    if not @has_row(sill + height) { continue }
    for x in columns {
      if @shows(x, sill + height / 2) {
        found.push(@cutout(:window, shape, x, width, sill, height))
      }
    }
  }

  found
}

// Boxes that share a wall share its rows. Each goes to the lowest box that has a strip to spare
// above the row's `head`.
fn Facade.has_row(self, head: Int) -> Bool { @wall.roof_over(head + @sheet.gap) == @box.top }

// A cutout that overhangs its tier could crowd out its twin's, so it moves away from the middle.
fn Facade.clear_of_twin(self, x: Int, width: Int) -> Int {
  if not @building.has_twin or x == 0 { return x }
  nearest = (width + @pier()) / 2
  if x > 0 { max(x, nearest) } else { min(x, -nearest) }
}

fn Facade.window_height(self) -> Int {
  (_, half_widths) = window_style(@building.windows) else return 0
  @building.window_width * half_widths / 2
}

// The band above an arch's doorways, which has room for one row of windows.
fn Facade.attic(self) -> Int {
  if @building.windows == :blank { @sheet.gap + 1 } else { @window_height() + 2 * @sheet.gap }
}

pub fn Facade.doorways(self) -> List<Cutout> {
  claim every cutout in result { cutout.front == @box.front }

  if @building.kind != :arch { return [] }
  count = @arch_count()
  pitch = max(smallest + @pier(), even((@box.width() - @sheet.gap) / count))
  width = pitch - max(@pier(), even(pitch / 3))

  var found = List<Cutout>()
  for bay, x in @row(count, pitch) {
    if @shows(x, @box.top) { found.push(@doorway(x, width, bay)) }
  }

  found
}

// As many of the arches that were asked for as fit across.
pub fn Facade.arch_count(self) -> Int { min(@building.parts, @fill_row(smallest).size) }

// A doorway over uneven ground can't end on one fold, so it's raised and becomes a window.
fn Facade.doorway(self, x: Int, width: Int, bay: Int) -> Cutout {
  bases = @blocks_around(x, width).map(block => block.base)
  base = bases.max() else 0
  is_level = bases.all(other => other == base)
  sill = if is_level { base } else { base + @sheet.gap }
  height = (@box.top - @attic() - sill) * @percent_tall(bay) / 100
  doorway = @cutout(:doorway, :arched, x, width, sill, max(smallest, height))
  if is_level { doorway } else { Cutout { ..doorway, role: :window, is_raised: true } }
}

// Twins lean opposite ways. If they've joined into one arcade, each has half of its bays.
fn Facade.percent_tall(self, bay: Int) -> Int {
  (count, lean) = (@arch_count(), @building.lean)
  if not @building.has_twin { return slope(bay, count, lean) }
  lean_on_right = if @building.position < 0 { -lean } else { lean }
  if @box.left >= 0 { return slope(bay, count, lean_on_right) }
  if @box.right <= 0 { return slope(bay, count, -lean_on_right) }
  bays_from_middle = max(bay, count - 1 - bay) - count / 2
  slope(bays_from_middle, (count + 1) / 2, lean_on_right)
}

// An arcade is tallest on the side that it leans to, and falls by up to half.
fn slope(bay: Int, count: Int, lean: Int) -> Int {
  if count == 1 { return 100 }
  bays_away = if lean < 0 { bay } else { count - 1 - bay }
  100 - lean.abs() * bays_away / (2 * (count - 1))
}

// The crowns along the ridge, cut down to the roof that they come from and to the shut card.
pub fn Facade.crowns(self) -> List<Cutout> {
  claim every cutout in result { cutout.front == @box.front }

  (shape, width, _) = @crown_style() else return []
  @crown_places().map(x => {
    height = max(lowest_crown, min(@crown_height(x), @headroom()))
    @cutout(:crown, shape, x, width, @box.top, height)
  })
}

pub fn Facade.would_crown_poke_out(self) -> Bool {
  @crown_places().any(x => @crown_height(x) > @headroom())
}

fn Facade.crown_places(self) -> List<Int> {
  (_, width, _) = @crown_style() else return []
  @fill_row(width).map(x => @clear_of_twin(x, width)).filter(x => @shows(x, @box.top))
}

fn Facade.crown_height(self, x: Int) -> Int {
  (_, width, wanted) = @crown_style() else return 0
  roof = @blocks_around(x, width).map(block => block.depth()).min() else 0
  max(lowest_crown, min(wanted, roof - @sheet.gap))
}

fn Facade.headroom(self) -> Int { @sheet.reach - @box.top - @box.front }

// A crown's shape, width and height.
fn Facade.crown_style(self) -> (Shape, Int, Int)? {
  widest = max(smallest, even(@box.width() - 2 * @sheet.gap))
  match @building.roof {
    :flat => none
    :spire => (:spire, min(widest, 12), 18)
    :dome => (:dome, min(widest, 24), min(widest, 24) * 5 / 6)
    :gables => (:gable, min(widest, 12), 7)
    :battlements => (:square, smallest, lowest_crown)
  }
}

// Widths and piers are even, so that a row can be centered exactly.
fn Facade.pier(self) -> Int { even(@sheet.gap + 1) }

fn even(length: Int) -> Int { length / 2 * 2 }

// The middles of as many cutouts of this width as fit across.
fn Facade.fill_row(self, width: Int) -> List<Int> {
  pitch = width + @pier()
  @row(max(0, @box.width() - 2 * @sheet.gap - width) / pitch + 1, pitch)
}

fn Facade.row(self, count: Int, pitch: Int) -> List<Int> {
  first = (@box.left + @box.right - (count - 1) * pitch) / 2
  List.filled_by(count, i => first + i * pitch)
}

// A cutout that's centered on `x`, and starts `sill` above the ground.
fn Facade.cutout(
  self,
  role: Role,
  shape: Shape,
  x: Int,
  width: Int,
  sill: Int,
  height: Int,
) -> Cutout {
  (left, low) = (x - width / 2, sill - @box.front)
  Cutout {
    owner: @box.owner,
    role,
    shape,
    front: @box.front,
    left,
    right: left + width,
    low,
    high: low + height,
  }
}

fn Facade.shows(self, x: Int, height: Int) -> Bool {
  @blocks_between(x - 1, x + 1).any(block => block.base < height <= block.top)
}

fn Facade.blocks(self) -> List<Block> { @blocks_between(@wall.left, @wall.right) }

fn Facade.blocks_around(self, x: Int, width: Int) -> List<Block> {
  @blocks_between(x - width / 2 - @sheet.gap, x + width / 2 + @sheet.gap)
}

fn Facade.blocks_between(self, left: Int, right: Int) -> List<Block> {
  @sheet.strips.filter_map(strip => {
    if strip.right <= left or right <= strip.left { return none }
    strip.blocks.first_where(block => block.owner == @box.owner and block.front == @box.front)
  })
}
