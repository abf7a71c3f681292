// Dragging in the preview, which moves a building or walks round the card.
import ./camera { Camera }
import ./inspector
import ./scene { Face }
import ./studio

// A press that moves fewer pixels than this is only a click.
const slack = 5.0

// What's held, as it was when it was taken hold of. A twin moves the opposite way to its building.
type Held = table_top(Camera) | building(index: Int, position: Int, height: Int, is_twin: Bool)

data Grip { pointer: Int, x: F64, y: F64, held: Held, has_moved: Bool = false }

pub var viewpoint = Camera {}
pub live frame = @viewpoint.frame(studio.design.card)

var grip: Grip? = none
var touched: Face? = none

// A face hears of a press just before the whole picture does.
pub fn touch(face: Face) { @touched = face }

pub fn press(event: PointerEvent) {
  face = @touched.take()
  if event.button != 0 { return }
  held = pick_up(face) else Held.table_top(@viewpoint)
  @grip = Grip { pointer: event.id, x: event.client_x, y: event.client_y, held }
}

fn pick_up(pressed: Face?) -> Held? {
  face = try pressed
  index = try face.owner
  studio.select(index)
  inspector.show_buildings()
  building = studio.design.buildings[index]
  is_twin = building.has_twin and (face.left < 0) != (building.position < 0)
  Held.building(index, building.position, building.height, is_twin)
}

pub fn follow(event: PointerEvent) {
  start = @grip else return
  (across, down) = (event.client_x - start.x, event.client_y - start.y)
  if event.id != start.pointer or (not start.has_moved and across.hypot(down) < slack) { return }
  @grip = Grip { ..start, has_moved: true }

  match start.held {
    :table_top(from) => {
      @viewpoint.turn = (from.turn - across / 4.0).clamp(-60.0, 60.0)
      @viewpoint.tilt = (from.tilt + down / 4.0).clamp(5.0, 60.0)
    }
    :building(index, position, height, is_twin) => {
      scale = max(@frame.width() / event.width, @frame.height() / event.height)
      (right, rise) = @viewpoint.move_on_wall(across * scale, down * scale)
      move(index, position + (if is_twin { -right } else { right }), height + rise)
    }
  }
}

fn move(index: Int, position: Int, height: Int) {
  // Undo may have removed the building in the middle of the drag.
  if studio.selected != index { return }
  moved = studio.design.buildings[index].turned(:position, position).turned(:height, height)
  studio.change_building(moved, part_of: :dragging)
}

pub fn release() {
  @grip = none
  studio.end_gesture()
}
