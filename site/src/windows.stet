// The windows that a facade would like.
import ./building { Building, Windows }
import ./cutout { Cutout, Shape }
import ./facade { Facade }

// A window's shape, and its height in halves of its width.
table style_of(windows: Windows) -> (Shape, Int)? {
  :blank   => none
  :square  => (:square, 2)
  :tall    => (:square, 6)
  :arched  => (:arched, 4)
  :pointed => (:pointed, 5)
  :round   => (:round, 2)
}

// Rows and columns of windows. There's always at least one of each, even where it won't fit, but
// those that are behind another building are left out.
pub fn windows_on(facade: Facade) -> List<Cutout> {
  claim every cutout in result { cutout.front == facade.box.front }

  (shape, _) = style_of(facade.building.windows) else return []
  base = base_of_rows(facade) else return []
  (width, gap, top) = (facade.building.window_width, facade.sheet.gap, facade.wall.top)
  height = (top - base - 2 * gap).clamp(width, full_height(facade.building))
  rows = max(1, (top - base - gap) / (height + gap))
  first_sill = (base + top + gap - rows * (height + gap)) / 2
  columns = facade.columns(width)

  var found = List<Cutout>()
  for row in 0..rows {
    sill = first_sill + row * (height + gap)
    if not has_row(facade, sill + height) { continue }
    for x in columns {
      if facade.shows(x, sill + height / 2) {
        found.push(facade.cutout(:window, shape, x, width, sill, height))
      }
    }
  }

  found
}

// The rows fill the wall from here up. Returns none if all of it is hidden.
fn base_of_rows(facade: Facade) -> Int? {
  lowest = try facade.blocks().map(block => block.base).min()
  if facade.building.kind == :arch { max(lowest, facade.box.top - attic(facade)) } else { lowest }
}

// Boxes that share a wall share its rows. Each goes to the lowest box that has a strip to spare
// above the row's `head`.
fn has_row(facade: Facade, head: Int) -> Bool {
  facade.wall.roof_over(head + facade.sheet.gap) == facade.box.top
}

fn full_height(building: Building) -> Int {
  (_, half_widths) = style_of(building.windows) else return 0
  building.window_width * half_widths / 2
}

// The height of the band above an arch's doorways, which has room for one row of windows.
pub fn attic(facade: Facade) -> Int {
  gap = facade.sheet.gap
  if facade.building.windows == :blank { gap + 1 } else { full_height(facade.building) + 2 * gap }
}
