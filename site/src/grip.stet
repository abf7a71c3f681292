// Dragging in the preview, which moves a building or walks round the card. The arrow keys walk too.
import ./camera { Camera }
import ./fitting { Fitting }
import ./folds { Plane }
import ./inspector
import ./massing
import ./opening
import ./polygon { Point }
import ./scene { Face }
import ./studio

// A press that moves fewer pixels than this is only a click.
const slack = 5.0

// How far an arrow key turns the card, in degrees.
const stride = 5.0

// What's held, as it was when it was taken hold of. A twin moves the opposite way to its building.
type Held = table_top(Camera) | building(index: Int, position: Int, height: Int, is_twin: Bool)

data Grip { pointer: Int, x: F64, y: F64, held: Held, has_moved: Bool = false }

var viewpoint = Camera {}
pub live camera = Camera { ..@viewpoint, opening: F64(opening.degrees) }
pub live frame = @viewpoint.frame(studio.design.card)

var grip: Grip? = none
var touched: Face? = none

// A face hears of a press just before the whole picture does.
pub fn touch(face: Face) { @touched = face }

pub fn press(event: PointerEvent) {
  face = @touched.take()
  if event.button != 0 { return }
  held = pick_up(face, point_of(event)) else Held.table_top(@viewpoint)
  @grip = Grip { pointer: event.id, x: event.client_x, y: event.client_y, held }
}

fn pick_up(pressed: Face?, at: Point) -> Held? {
  face = try pressed
  index = try face.owner
  studio.select(index)
  inspector.show_buildings()
  building = studio.design.buildings[index]
  is_twin = is_on_twin(index, face.plane, at)
  Held.building(index, building.position, building.height, is_twin)
}

// Twins may have joined into one face, and a tier may lean across the middle. So this goes by
// where the press was, and by the side that its tier is on.
fn is_on_twin(owner: Int, plane: Plane, at: Point) -> Bool {
  building = studio.design.buildings[owner]
  if not building.has_twin { return false }
  tiers = studio.design.fit(massing.tiers(building, owner))
  tier = tier_at(tiers, plane, @camera.height_at(plane, at))
    else panic("a building's faces are its tiers' fronts and roofs")
  (@camera.across_at(plane, at) < 0.0) != (tier.trimmed.left + tier.trimmed.right < 0)
}

// Evening out may leave two tiers in one wall, and then the height tells them apart.
fn tier_at(tiers: [Fitting], plane: Plane, height: F64) -> Fitting? {
  var found: Fitting? = none
  for tier in tiers {
    box = tier.box else continue
    if plane != :upright(box.front) and plane != :level(box.top) { continue }
    found = tier
    if height <= F64(box.top) { break }
  }

  found
}

// The frame is centered in the picture, and as large as will fit.
fn millimeters_per_pixel(event: PointerEvent) -> F64 {
  max(@frame.width() / event.width, @frame.height() / event.height)
}

fn point_of(event: PointerEvent) -> Point {
  scale = millimeters_per_pixel(event)
  Point(
    (@frame.left + @frame.right) / 2.0 + (event.x - event.width / 2.0) * scale,
    (@frame.low + @frame.high) / 2.0 + (event.y - event.height / 2.0) * scale,
  )
}

pub fn follow(event: PointerEvent) {
  start = @grip else return
  (across, down) = (event.client_x - start.x, event.client_y - start.y)
  if event.id != start.pointer or (not start.has_moved and across.hypot(down) < slack) { return }
  @grip = Grip { ..start, has_moved: true }

  match start.held {
    :table_top(from) => turn_card(from, across / 4.0, down / 4.0)
    :building(index, position, height, is_twin) => {
      scale = millimeters_per_pixel(event)
      (right, rise) = @viewpoint.move_on_wall(across * scale, down * scale)
      move(index, position + (if is_twin { -right } else { right }), height + rise)
    }
  }
}

pub fn walk(event: KeyEvent) {
  // With these, the arrows are the browser's, as for going back.
  if event.alt or event.ctrl or event.meta { return }
  match event.key {
    "ArrowLeft" => turn_card(@viewpoint, -stride, 0.0)
    "ArrowRight" => turn_card(@viewpoint, stride, 0.0)
    "ArrowUp" => turn_card(@viewpoint, 0.0, -stride)
    "ArrowDown" => turn_card(@viewpoint, 0.0, stride)
    else => return
  }

  event.prevent_default()
}

fn turn_card(from: Camera, across: F64, down: F64) {
  @viewpoint.turn = (from.turn - across).clamp(-60.0, 60.0)
  @viewpoint.tilt = (from.tilt + down).clamp(5.0, 60.0)
}

fn move(index: Int, position: Int, height: Int) {
  // Undo may have removed the building in the middle of the drag.
  if studio.selected != index { return }
  moved = studio.design.buildings[index].turned(:position, position).turned(:height, height)
  studio.change_building(moved, part_of: :dragging)
}

pub fn release() {
  @grip = none
  studio.end_gesture()
}
