// The template as it's drawn on paper, in millimeters from the sheet's top left corner.
import ./card { Card }
import ./folds { Bend }
import ./outline { outline }
import ./polygon { Point, open_path }
import ./sheet { Sheet }
import ./template { fold_lines }

// Each kind of line has its own dashes as well as its own color, for printers with only black ink.
// The dashes are short, so that even the shortest fold can't be taken for a cut.
pub table Stroke | label: Str     | color: Literal | dashes: Literal {
  cut            | "Cut"          | "#1a1a1a"      | "none"
  outward        | "Fold outward" | "#d1342b"      | "1.2 0.5 0.25 0.5"
  inward         | "Fold inward"  | "#1f63c6"      | "0.5 0.6"
}

// The face of the paper that the template is printed on.
pub type Side = front | back

// A fold that points out of the front points into the back.
table stroke_for(bend: Bend, side: Side) -> Stroke {
  :outward | :front => :outward
  :outward | :back  => :inward
  :inward  | :front => :inward
  :inward  | :back  => :outward
}

// All the lines of one kind, as an SVG path. The cuts begin with the edge of the sheet.
pub fn lines(sheet: Sheet, stroke: Stroke, side: Side) -> Text {
  if stroke == :cut { return cuts(sheet, side) }
  folds = fold_lines(sheet).filter(fold => stroke_for(fold.bend, side) == stroke)
  folds
    .map(fold => line([at(fold.left, fold.at), at(fold.right, fold.at)], sheet.card, side))
    .join("")
}

fn cuts(sheet: Sheet, side: Side) -> Text {
  card = sheet.card
  var path = "M0 0H{card.width()}V{2 * card.leaf}H0Z"
  for slit in sheet.slits {
    path.add(line([at(slit.x, slit.low), at(slit.x, slit.high)], card, side))
  }

  for cutout in sheet.cutouts {
    path.add(line(outline(cutout), card, side))

    // Cutting along a crown's foot would cut it off.
    if cutout.role != :crown { path.add("Z") }
  }

  path
}

pub fn line(on_sheet: [Point], card: Card, side: Side) -> Text {
  facing = if side == :front { 1.0 } else { -1.0 }
  open_path(
    on_sheet.map(point => Point(F64(card.half_width) + facing * point.x, F64(card.leaf) - point.y))
  )
}

fn at(x: Int, along: Int) -> Point { Point(F64(x), F64(along)) }

// A file for a cutting machine, at its true size, with nothing in it but the three kinds of line.
pub fn svg_file(sheet: Sheet, side: Side) -> Text {
  (width, height) = (sheet.card.width(), 2 * sheet.card.leaf)
  paths = Stroke.all.map(stroke => svg_path(stroke, lines(sheet, stroke, side)))
  """
    <svg xmlns="http://www.w3.org/2000/svg" width="{width}mm" height="{height}mm"
      viewBox="0 0 {width} {height}" fill="none" stroke-width="0.25">
    {paths.join("\n")}
    </svg>
    """
}

fn svg_path(stroke: Stroke, path: Str) -> Text {
  """
    <path id="{stroke.name}" stroke="{stroke.color}" stroke-dasharray="{stroke.dashes}" d="{path}"/>
    """
}
