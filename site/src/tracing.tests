// Reads a template back from its ink, as someone with a knife would. It shares no code with what
// drew it, and panics at any line that it can't account for.
import ./cutout { Role }
import ./folds { Bend }
import ./pattern { Side }
import ./polygon { Point }
import ./template { Fold, Slit }

// A shape that's cut. Its role is told from the ink alone: a crown is left open, and a doorway is
// closed and interrupts a fold.
pub data Hole { role: Role, left: Int, right: Int, low: Int, high: Int, edge: List<Point> }

// The lines as they're seen from the front, measured from the middle of the spine.
pub data Tracing {
  half_width: Int,
  leaf: Int,
  folds: List<Fold> = [],
  slits: List<Slit> = [],
  holes: List<Hole> = [],
}

data Line { points: List<Point>, is_closed: Bool }

// Tells the three kinds of line by their colors and dashes, as README.md gives them.
pub fn trace_file(svg: Str, side: Side) -> Tracing {
  [_, root, cut, outward, inward, "/svg>"] = svg.split('<').list() else panic("not three paths")
  expect [cut, outward, inward].map(tag => attribute(tag, "stroke"))
    == ["#1a1a1a", "#d1342b", "#1f63c6"]
  expect [cut, outward, inward].map(tag => attribute(tag, "stroke-dasharray"))
    == ["none", "1.2 0.5 0.25 0.5", "0.5 0.6"]
  tracing = trace(attribute(cut, "d"), attribute(outward, "d"), attribute(inward, "d"), side)

  // The file is just the sheet, and one of its units is a millimeter.
  (width, height) = (2 * tracing.half_width, 2 * tracing.leaf)
  expect attribute(root, "viewBox") == "0 0 {width} {height}"
  expect attribute(root, "width") == "{width}mm" and attribute(root, "height") == "{height}mm"
  expect attribute(root, "fill") == "none" and not svg.contains("transform")
  tracing
}

fn attribute(tag: Str, name: Str) -> Text {
  (_, some(rest)) = tag.cut_text(" {name}=\"") else panic("no {name} in {tag}")
  rest.cut('"').0
}

// Takes an SVG path for each kind of line, and the side of the paper that they're printed on.
pub fn trace(cuts: Str, outward: Str, inward: Str, side: Side) -> Tracing {
  (edge, some(inner_cuts)) = cuts.cut('Z') else panic("the sheet's edge isn't cut")
  ["M0 0", size, "0"] = edge.split('H').list() else panic("{edge} isn't a rectangle")
  [width, height] = size.split('V').list() else panic("{edge} isn't a rectangle")
  var tracing = Tracing {
    half_width: whole(number(width) / 2.0),
    leaf: whole(number(height) / 2.0),
  }

  // Turning the paper over makes mountains of its valleys.
  tracing.add_folds(if side == :front { outward } else { inward }, :outward, side)
  tracing.add_folds(if side == :front { inward } else { outward }, :inward, side)
  for line in tracing.read_lines(inner_cuts, side) { tracing.add_cut(line) }

  tracing
}

fn Tracing.add_folds(edit self, path: Str, bend: Bend, side: Side) {
  for line in @read_lines(path, side) {
    [a, b] = line.points else panic("a fold isn't straight")
    expect a.y == b.y and not line.is_closed
    @folds.push(Fold {
      bend,
      at: whole(a.y),
      left: whole(min(a.x, b.x)),
      right: whole(max(a.x, b.x)),
    })
  }
}

fn Tracing.add_cut(edit self, line: Line) {
  (left, right) = extent(line.points.map(point => point.x))
  (low, high) = extent(line.points.map(point => point.y))
  if left == right {
    @slits.push(Slit { x: left, low, high })
    return
  }

  is_on_a_fold = @folds.any(fold => fold.at == low and fold.right == left)
  role: Role = if not line.is_closed { :crown } else if is_on_a_fold { :doorway } else { :window }
  @holes.push(Hole { role, left, right, low, high, edge: line.points })
}

fn Tracing.read_lines(self, path: Str, side: Side) -> List<Line> {
  parts = path.split('M').list()
  expect parts[0].is_empty()
  parts[1..].map(part => {
    points = (part.strip_suffix("Z") else part).split('L').list().map(pair => {
      [x, y] = pair.words().list() else panic("{pair} isn't a point")
      across = number(x) - F64(@half_width)
      Point(if side == :front { across } else { -across }, F64(@leaf) - number(y))
    })

    Line { points, is_closed: part.ends_with("Z") }
  })
}

fn extent(lengths: [F64]) -> (Int, Int) {
  var least = lengths[0], most = lengths[0]
  for length in lengths {
    least = min(least, length)
    most = max(most, length)
  }

  (whole(least), whole(most))
}

pub fn number(text: Str) -> F64 { text.to_float() else panic("{text} isn't a number") }

fn whole(length: F64) -> Int {
  expect length == length.round()
  length.to_int() else panic("{length} is too long")
}
