import fnv
import random
import ./building { Building, Dial, Kind, Roof, Windows }
import ./card { Card }
import ./cities { City }
import ./design { Design, max_buildings }
import ./link
import ./surprise { invent_city }
import ./paper_model { expect_card_of }
import ./pattern { Side, svg_file }
import ./plan { Plan }
import ./sheet { Gap }
import ./tracing { trace_file }

test "a gate has two slits, and folds that stop at its doorway and its two spires" {
  gate = Building { kind: :arch, width: 36, height: 30, depth: 12, roof: :spire }
  sheet = Plan(Design { buildings: [gate] }).sheet
  expect sheet.slits == [Slit { x: -18, low: -12, high: 30 }, Slit { x: 18, low: -12, high: 30 }]
  expect fold_lines(sheet).map(fold => "{fold.bend.name} at {fold.at}: {fold.left} to {fold.right}")
    == [
      "inward at 0: -89 to -18",
      "inward at -12: -18 to -11",
      "inward at -12: 11 to 18",
      "outward at 18: -18 to -14",
      "outward at 18: -2 to 2",
      "outward at 18: 14 to 18",
      "inward at 30: -18 to 18",
      "inward at 0: 18 to 89",
    ]
}

test "any template, cut and folded as it says, makes a card that works" (design: Design) {
  set_time_limit(120s)
  try_on_paper(design)
}

test "a crowded city makes a card that works, even on a card that's too small for it" (
  seed: u32,
  choices: Design,
) {
  set_time_limit(120s)
  crowd = invent_city(Int(seed), :large) + choices.buildings
  try_on_paper(Design { ..choices, buildings: crowd[..min(crowd.size, max_buildings)] })
}

test "each city to start from makes a card that works, in every size" {
  try_on_paper(Design {
    ..each(City.all).design(),
    card: each(Card.all),
    is_easy_to_cut: each(false, true),
    has_moon: each(false, true),
  })
}

type Squares = Int where 1 <= it <= 3

// Cities that are drawn freely seldom have a ledge this narrow with something standing before it.
test "a gate with a narrow ledge below its arches or its roof makes a card that works" (
  gap: Gap,
  roof: Roof,
  arches: Squares,
  ledge: Squares,
  drop: Squares,
  places: (u8, u8),
) {
  set_time_limit(120s)
  gate = Building { kind: :arch, width: 90, height: 42, depth: 18, parts: arches, roof }
  sill = Building { kind: :terrace, width: 114, height: 12, depth: gate.depth + 3 * ledge }
  post = Building { kind: :terrace, width: 12, height: 12, depth: 36 }
  buttress = Building { ..post, height: gate.height - 3 * drop }
  try_on_paper(Design { gap, buildings: [gate, sill, post.turned(:position, places.0 % 48)] })
  try_on_paper(Design { gap, buildings: [gate, buttress.turned(:position, places.1 % 48)] })
}

// Its buildings may overlap, be too tall, or lean off the side of the card.
fn scattered_city(seed: Int) -> Design {
  var dice = random.new(seed)
  buildings = List.filled_by(1 + dice.below(6), _ => {
    var building = Building {
      kind: Kind.all[dice.below(Kind.all.size)],
      roof: Roof.all[dice.below(Roof.all.size)],
      windows: Windows.all[dice.below(Windows.all.size)],
      has_twin: dice.below(2) == 0,
      width: 12,
      height: 6,
      depth: 6,
    }

    for dial in Dial.all {
      building = building.turned(dial, dial.low + dice.below(dial.high - dial.low + 1))
    }

    building
  })

  Design { card: Card.all[dice.below(Card.all.size)], gap: 2 + dice.below(5), buildings }
}

// The next two tests pin what people download and send, by a hash of many cities' files. If one
// fails, some city's lines or link have changed. To see which, try their files against the last
// commit's, with a line such as this one:
//
//     stet eval site/src/template.stet --since HEAD \
//       'svg_file(Plan(scattered_city(each(0..200))).sheet, :front)'
//
// - If a link has changed, mend the code. Links that were sent, and the fingerprints of surprises,
//   depend on every byte.
// - If a template has changed by accident, mend the code.
// - If you meant to change the templates, the samples or `scattered_city`, check that the other
//   tests here pass. Then copy in the new hash from the failure, and say why in the commit.
test "with both switches off, the templates of the samples and 200 other cities are unchanged" {
  set_time_limit(120s)
  designs = City.all.map(city => city.design()) + List.filled_by(200, seed => scattered_city(seed))
  files = designs.map(design => svg_file(Plan(design).sheet, :front))
  expect fnv.hash_64(files.join("")).hex(16) == "0455c8b8bbfb530c"
}

test "with no moon, the links and back templates of the samples and 100 other cities are unchanged" {
  set_time_limit(120s)
  var sent = ""
  for city in City.all.map(city => city.design())
      + List.filled_by(100, seed => scattered_city(seed)) {
    for is_easy_to_cut in [false, true] {
      design = Design { ..city, is_easy_to_cut }
      sent.add(link.encode(design) + svg_file(Plan(design).sheet, :back))
    }
  }

  expect fnv.hash_64(sent).hex(16) == "e8bf735c38df0b2c"
}

test "a scattered city with a moon makes a card that works" (seed: u32, is_easy_to_cut: Bool) {
  set_time_limit(120s)
  try_on_paper(Design { ..scattered_city(Int(seed)), is_easy_to_cut, has_moon: true })
}

test "a scattered city that's easy to cut makes a card that works" (seed: u32) {
  set_time_limit(120s)
  try_on_paper(Design { ..scattered_city(Int(seed)), is_easy_to_cut: true })
}

fn try_on_paper(design: Design) {
  sheet = Plan(design).sheet
  for side in Side.all {
    expect_card_of(design, trace_file(svg_file(sheet, side), side))
  }
}
