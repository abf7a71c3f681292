import random
import test_tabs { BrowserTab, css, open_tab }
import ./building { Building, Kind }
import ./camera { Camera }
import ./card { Card }
import ./cities { City }
import ./design { Design }
import ./helpers { open_one_tower, set, show }
import ./polygon { Bounds, Point, closed_path }
import ./screen_model { Matrix, corners, covers, expect_covered }
import ./tracing { number }

with test_tabs

// A place that's `x` from the middle and `up` from the ground, in the tower's front.
fn on_front(x: F64, up: F64) -> Point { Camera {}.project(x, up, 12.0) }

fn point_at(tab: BrowserTab, point: Point) { tab.point_at(css(".preview"), point.x, point.y) }

fn drag_through(tab: BrowserTab, path: [Point]) {
  point_at(tab, path[0])
  tab.pointer_down()
  for point in path[1..] { point_at(tab, point) }
  tab.pointer_up()
}

fn drag(tab: BrowserTab, from: F64, to: F64, rise: F64 = 0.0) {
  halfway = (from + to) / 2.0
  drag_through(tab, [on_front(from, 15.0), on_front(halfway, 15.0), on_front(to, 15.0 + rise)])
}

fn drag_6_mm_right(tab: BrowserTab, x: F64, up: F64, forward: F64) {
  drag_through(tab, [x, x + 6.0].map(across => Camera {}.project(across, up, forward)))
}

test "the preview has the tower's front and roof, and the holes that they leave" {
  tab = open_one_tower()
  paths = [8, 9, 10, 4].map(n => tab.attribute(css(".face:nth-child({n}) .paper"), "d") else "")

  // Each is a hair wider than the strip, to hide the seams.
  expect paths == [
    "M17.50 30L17.50 127L42.50 127L42.50 30Z",
    "M17.80 18L17.80 30L42.20 30L42.20 18Z",
    "M17.80 -12L17.80 18L42.20 18L42.20 -12Z",
    "M17.50 -127L17.50 -12L42.50 -12L42.50 -127Z",
  ]
}

test "once the card is shut, the cover is on top and nothing shows beyond it" {
  tab = open_one_tower()
  tab.type("Height", "120")
  tab.type("Depth", "78")
  expect tab.count(css(".preview > .cover:last-child")) == 0
  tab.type("Opening", "0")
  cover = tab.bounding_box(css(".preview > .cover:last-child"))
  for face in tab.bounding_boxes(css(".preview .face")) {
    expect cover.y <= face.y and face.y + face.height <= cover.y + cover.height
  }
}

test "on every card, the shut cover hides a city that's too tall, too wide and has spires" {
  set_time_limit(120s)
  buildings: List<Building> = [
    Building { kind: :tower, width: 24, height: 69, depth: 30, roof: :spire },
    Building { kind: :tower, position: 30, width: 24, height: 87, depth: 30, roof: :dome },
    Building { kind: :arch, position: 72, width: 48, height: 120, depth: 78, has_twin: true },
  ]

  tab = open_tab("/")
  tab.type("Opening", "0")
  for card in Card.all {
    show(tab, Design { card, buildings })
    cover = css(".preview > .cover:last-child")
    expect ["x", "y", "width", "height"].map(name => tab.attribute(cover, name)?.to_int() else -1)
      == [-card.half_width - 2, 0, card.width() + 4, card.leaf + 2]
    on_top = Matrix(tab.attribute(cover, "transform") else "")
    expect tab.count(css(".preview .built")) == 8
    for n in 1..=tab.count(css(".preview .face")) {
      face = ".preview .face:nth-of-type({n})"
      path = tab.attribute(css("{face} .paper"), "d") else ""
      matrix = Matrix(tab.attribute(css(face), "transform") else "")
      expect_covered(path, matrix, on_top, card, tab.count(css("{face}.built")) == 1)
    }
  }
}

test "the greeting lies on the ground, 14 mm from the edge" {
  tab = open_tab("/")
  card = each(Card.all)
  show(tab, Design { card, greeting: "Hello", buildings: [] })
  ground = tab.attribute(css(".cover.ground"), "transform") else ""
  expect ["transform", "y", "font-size"].map(
    name => tab.attribute(css(".preview .greeting"), name) else ""
  ) == ["{ground} scale(1 -1)", "{card.leaf - 14}", "10"]
}

test "a building follows the pointer across and up, as one step to undo" {
  tab = open_one_tower()
  drag(tab, 30.0, -12.0, rise: 21.0)
  point_at(tab, on_front(60.0, 60.0))
  expect (tab.value("Position"), tab.value("Height")) == ("-12", "51")
  tab.click("Undo")
  expect (tab.value("Position"), tab.value("Height")) == ("30", "30")
}

test "a twin that's dragged follows the pointer" {
  tab = open_one_tower()
  tab.click("Mirror twin")
  drag(tab, -30.0, -48.0)
  expect tab.value("Position") == "48"
}

test "a building that has joined its twin follows the pointer, and doesn't run from it" {
  tab = open_one_tower()
  tab.click("Mirror twin")
  tab.type("Position", "12")
  drag(tab, 15.0, 24.0)
  expect tab.value("Position") == "21"
}

test "whichever half of a pair is held, by a wall or a roof, its outer edge follows the pointer" {
  set_time_limit(120s)
  tab = open_tab("/")
  tab.type("Opening", "90")
  tab.resize(each(1280, 900), 800)

  // These stand apart, touch and overlap, and the last two lean across the middle.
  for (position, lean) in [(45, 0), (-36, 0), (9, 0), (-9, 0), (3, -100), (-3, 100)] {
    single = Building { kind: :terrace, position, width: 72, height: 30, depth: 24, parts: 2, lean }
    pair = Design { buildings: [Building { ..single, has_twin: true }] }
    for (side, is_by_roof) in [(-1, false), (-1, true), (1, false), (1, true)] {
      show(tab, pair)
      before =
        pair.wanted_volumes().max_by(volume => (volume.top, volume.right)) else panic("it's blank")
      x = F64(side * (before.right - 3))
      (up, forward) = if is_by_roof { (30.0, 9.0) } else { (24.0, F64(before.front)) }
      drag_6_mm_right(tab, x, up, forward)

      moved = pair.buildings[0].turned(:position, tab.value("Position").to_int() else 0)
      after =
        Design { buildings: [moved] }.wanted_volumes().max_by(volume => (volume.top, volume.right))
      expect (position, side, after?.right) == (position, side, before.right + 6 * side)
    }
  }
}

test "a pair that's evened out follows the pointer, by either tier of a wall that they share" {
  // The first pulls the pair's walls back to 12 mm, and its top down to 27. The pair's lower level
  // is right of the middle, and its upper one leans across.
  other = Building { kind: :tower, position: 72, width: 12, height: 27, depth: 12 }
  single = Building { kind: :terrace, position: 3, width: 72, height: 30, depth: 15, parts: 2 }
  pair = Building { ..single, lean: -100, has_twin: true }
  tab = open_tab("/")
  tab.type("Opening", "90")
  for (x, up, forward, position) in [
    (24.0, 6.0, 12.0, "9"),
    (24.0, 21.0, 12.0, "-3"),
    (-24.0, 21.0, 12.0, "9"),
    (24.0, 27.0, 6.0, "-3"),
  ] {
    show(tab, Design { is_easy_to_cut: true, buildings: [other, pair] })
    drag_6_mm_right(tab, x, up, forward)
    expect tab.texts(css("aside h2")) == ["Terrace 1"]
    expect (tab.value("Position"), tab.value("Height")) == (position, "30")
  }
}

test "a click picks a building without moving it, and brings back its dials" {
  tab = open_one_tower()
  tab.click("Add stairs")
  tab.click("Paper and greeting")
  drag(tab, 30.0, 30.5)
  expect tab.texts(css("aside h2")) == ["Tower 1"] and tab.value("Position") == "30"
}

test "dragging the backdrop turns the card, and changes no building" {
  tab = open_one_tower()
  before = tab.attribute(css(".cover.ground"), "transform")
  drag(tab, -50.0, -20.0)
  expect tab.attribute(css(".cover.ground"), "transform") != before
    and tab.value("Position") == "30"
}

test "the arrow keys look around the card, just as far as dragging does" {
  tab = open_one_tower()
  ground = css(".cover.ground")
  for (key, presses, turn, tilt) in [
    ("right", 1, 8.0, 19.0), ("down", 1, 8.0, 24.0), ("left", 12, 60.0, 24.0), ("up", 5, 60.0, 5.0),
  ] {
    for _ in 0..presses { tab.press_in(css(".preview"), key) }
    expect tab.attribute(ground, "transform") == Camera { turn, tilt }.transform(:level(0))
  }

  expect tab.is_focused(css(".preview"))
}

test "a touch that's interrupted lets go" {
  tab = open_one_tower()
  (from, to) = (on_front(30.0, 15.0), on_front(45.0, 15.0))
  tab.finger_down(css(".preview"), from.x, from.y)
  tab.finger_move(css(".preview"), to.x, to.y)
  tab.cancel_touch()
  point_at(tab, on_front(-40.0, 15.0))
  expect tab.value("Position") == "45"
}

test "a window is a hole in the front, and a gable moves paper from the roof to the front" {
  tab = open_one_tower()
  set(tab, [("Windows", "Square"), ("Window size", "12"), ("Roof", "Gables")])
  roof = tab.attribute(css(".face:nth-child(9) .paper"), "d") else ""
  front = tab.attribute(css(".face:nth-child(10) .paper"), "d") else ""

  // Paper goes up its left side first, and a hole up its right.
  expect roof.ends_with("ZM36 18L30 25L30 25L24 18Z")
  expect front.ends_with("ZM36 -3L36 9L24 9L24 -3ZM24 18L30 25L30 25L36 18Z")
}

test "the moon is a hole in the backdrop, which shows the cover until the card is shut" {
  tab = open_tab("/")
  tab.type("Opening", "90")
  show(tab, Design { ..City.old_town.design(), has_moon: true })
  backdrop = Camera {}.transform(:upright(0))
  expect tab.attribute(css(".preview > .cover:nth-child(2)"), "transform") == backdrop
  var holes = List<Bounds>()
  for n in 1..=tab.count(css(".preview .face")) {
    face = ".preview .face:nth-of-type({n})"
    if tab.attribute(css(face), "transform") != backdrop { continue }
    rings = (tab.attribute(css("{face} .paper"), "d") else "").split('Z').list()
    holes += rings[1..rings.size - 1].map(ring => Bounds.around(corners(ring)))
  }

  expect holes == [Bounds { left: 53.0, right: 69.0, low: 92.0, high: 112.0 }]
  tab.type("Opening", "0")
  expect tab.count(css(".preview > .cover:last-child")) == 1
}

test "a shadow stops at the moon's edge, in each strip that has some of it" {
  below = Building { kind: :tower, position: 54, width: 24, height: 87, depth: 21 }
  beside = Building { kind: :tower, position: 78, width: 12, height: 105, depth: 18 }
  tab = open_tab("/")
  show(tab, Design { has_moon: true, buildings: [below, beside] })
  expect tab.count(css(".shadows[clip-path]")) == 2
  for n in 1..=tab.count(css(".preview .face")) {
    face = ".preview .face:nth-of-type({n})"
    clip = tab.attribute(css("{face} .shadows"), "clip-path") else continue
    id = clip.strip_prefix("url(")?.strip_suffix(")") else panic("{clip} names no path")
    expect tab.attribute(css("{id} path"), "d") == tab.attribute(css("{face} .paper"), "d")
  }
}

test "the far side of the card is painted first, whichever side that is" {
  tab = open_one_tower()
  first = css(each(".preview .face:nth-child(3) .paper", ".greeting + .face .paper"))
  expect (tab.attribute(first, "d") else "").starts_with("M-89.50 ")
  drag(tab, -70.0, 0.0)
  expect (tab.attribute(first, "d") else "").starts_with("M41.50 ")
}

test "a building that's undone in the middle of a drag takes no other with it" {
  tab = open_one_tower()
  tab.click("Add tower")
  point_at(tab, on_front(0.0, 15.0))
  tab.pointer_down()
  expect tab.texts(css("aside h2")) == ["Tower 2"]
  tab.press("ctrl+z")
  point_at(tab, on_front(-30.0, 15.0))
  tab.pointer_up()
  expect tab.texts(css(".picker button")) == ["Tower 1"] and tab.value("Position") == "30"
}

// A face or a leaf of the cover, as it's drawn.
data Layer { path: Text, transform: Text, is_over_greeting: Bool }

fn layers(tab: BrowserTab) -> List<Layer> {
  var found = List<Layer>(), is_over_greeting = false
  for n in 1..=tab.count(css(".preview > *")) {
    child = ".preview > :nth-child({n})"
    kind = tab.attribute(css(child), "class") else ""
    if kind.contains("greeting") {
      is_over_greeting = true
      continue
    }

    path = if kind.contains("face") {
      tab.attribute(css("{child} .paper"), "d") else ""
    } else {
      [x, y, width, height] = ["x", "y", "width", "height"].map(
        name => number(tab.attribute(css(child), name) else "")
      ) else panic("a rectangle has four numbers")
      closed_path([Bounds { left: x, right: x + width, low: y, high: y + height }.corners()])
    }

    found.push(Layer {
      path,
      transform: tab.attribute(css(child), "transform") else "",
      is_over_greeting,
    })
  }

  found
}

// Places on the screen that go from end to end of the longest greeting, low and high in its
// letters.
fn greeting_points(tab: BrowserTab, card: Card) -> List<Point> {
  ground = Matrix(tab.attribute(css(".cover.ground"), "transform") else "")
  var points = List<Point>()
  for x in -card.half_span..card.half_span by 5 {
    for y in [14, 18] {
      points.push(ground.to_screen(Point(F64(x), F64(y - card.leaf))))
    }
  }

  points
}

// Whether any of the layers is at each point.
fn are_under(all: [Layer], points: [Point]) -> List<Bool> {
  points.map(point => all.any(layer => covers(layer.path, Matrix(layer.transform), point)))
}

// Whether the greeting is painted over, at each of its points.
fn painted_over(tab: BrowserTab, card: Card) -> List<Bool> {
  are_under(layers(tab).filter(layer => layer.is_over_greeting), greeting_points(tab, card))
}

test "a terrace hides the greeting just when it leans over it" {
  (opening, key, presses, hides_feet, hides_tops) = each(
    ("90", "up", 0, false, false),
    ("5", "up", 0, false, true),
    ("14", "down", 9, true, true),
    ("14", "up", 3, false, false),
  )
  tab = open_tab("/#AAADAQ4BAAAADRgEEhsAAEhhcHB5IGJpcnRoZGF5")
  tab.type("Opening", opening)
  for _ in 0..presses { tab.press_in(css(".preview"), key) }

  // The words reach about 35 mm to each side. At 5°, their feet can be seen under the ridge.
  for place in painted_over(tab, :large)[18..48].chunks(2) {
    expect place == [hides_feet, hides_tops]
  }
}

test "the greeting is painted over just where there's paper above it, at any opening and viewpoint" {
  set_time_limit(120s)
  card = each(Card.all)
  var dice = random.new(Int(card))
  var partly_hidden = 0
  tab = open_tab("/")
  for _ in 0..25 {
    // These are deep and tall enough to lean over it, and leave gaps to see it through.
    buildings = List.filled_by(1 + dice.below(3), _ => {
      kind = Kind.all[dice.below(Kind.all.size)]
      Building { kind, width: 36, height: 45, depth: 60, parts: 2, roof: :spire, windows: :square }
        .turned(:position, dice.below(101) - 50)
        .turned(:height, 20 + dice.below(60))
        .turned(:depth, 40 + dice.below(40))
    })

    show(tab, Design { card, greeting: "Hello", buildings })
    tab.type("Opening", "{dice.below(if dice.below(4) == 0 { 91 } else { 25 })}")
    key = ["left", "right", "up", "down"][dice.below(4)]
    for _ in 0..dice.below(8) { tab.press_in(css(".preview"), key) }

    // The viewpoint is always above the ground, so any paper that's off it is nearer.
    ground = tab.attribute(css(".cover.ground"), "transform")
    raised = layers(tab).filter(layer => layer.transform != ground)
    hidden = are_under(raised, greeting_points(tab, card))
    expect painted_over(tab, card) == hidden
    if hidden.has(true) and hidden.has(false) { partly_hidden += 1 }
  }

  expect partly_hidden >= 3
}
