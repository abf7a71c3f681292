import test_tabs { css, open_tab }
import ./building { Building }
import ./card { Card }
import ./cities { City }
import ./design { Design }
import ./evening_model { expected_boxes }
import ./helpers { flip, set, tally, warnings }
import ./moon { moon }
import ./plan { Plan }

const tower = Building { kind: :tower, width: 24, height: 60, depth: 15 }
const terrace = Building { kind: :terrace, width: 60, height: 18, depth: 30 }
const gate = Building { kind: :arch, width: 72, height: 36, depth: 12 }

// Each building's notes.
fn notes_in(card: Card, buildings: List<Building>, is_easy: Bool = false) -> List<List<Text>> {
  design = Design { card, is_easy_to_cut: is_easy, buildings }
  plan = Plan(design)
  List.filled_by(buildings.size, owner => notes_on(owner, design, plan).map(note => note.text))
}

test "a building is told what it stands and leans on" {
  expect notes_in(:a6, [tower, terrace])[0] == ["Stands on Terrace 1. Leans on the backdrop."]
  expect notes_in(:a6, [terrace, tower])[0]
    == ["Stands on the ground. Leans on the backdrop and Tower 1."]
}

test "a building that can't be seen is told why" {
  expect notes_in(:a6, [Building { ..tower, height: 18 }, terrace])[0][0]
    .starts_with("Hidden inside")
  expect notes_in(:a6, [Building { ..tower, position: 78 }])[0][0].starts_with("Off the side")
}

test "a building is told how much it was trimmed" {
  expect notes_in(:a6, [Building { ..tower, height: 99, position: 60, roof: :spire }])[0][1..] == [
    "Lowered by 12 mm to stay inside the shut card.",
    "Narrowed by 6 mm to keep clear of the card's edge.",
    "Roof ornaments trimmed or left off, or they'd poke out.",
  ]
}

test "a building is told what there was no room for" {
  slim = Building { ..tower, width: 12, height: 30, windows: :square, window_width: 8 }
  expect notes_in(:a6, [slim])[0][1..] == ["2 windows omitted, to leave no strip under 3 mm."]
  expect notes_in(:a6, [Building { ..tower, parts: 6 }])[0][1..] == ["Too small for all 6 tiers."]
}

test "a spire with no roof to be cut from, and no room to stand, is missed" {
  tallest = Building { ..tower, width: 36, height: 99, depth: 6, parts: 2, roof: :spire }
  expect notes_in(:a6, [tallest])[0][1..]
    == ["Roof ornaments trimmed or left off, or they'd poke out."]
}

test "an arch that was raised over a step, and then omitted, is still called an arch" {
  step = Building { kind: :stairs, width: 12, height: 30, depth: 24 }
  expect notes_in(:a6, [gate, step])[0][1..] == ["1 arch omitted, to leave no strip under 3 mm."]
}

test "a gate is told why it has no arch, when a tower stands before the middle of it" {
  expect notes_in(:a6, [gate, Building { ..tower, width: 12 }])[0][1..]
    == ["No arches, because their places are covered or off the card."]
}

const alone = "Stands on the ground. Leans on the backdrop."
const evened = "Evened out to be easy to cut."

test "only a building that was evened out is told so, even if it's hidden" {
  left = Building { ..tower, position: -36, height: 45 }
  right = Building { ..tower, position: 39, height: 48, depth: 18 }
  expect notes_in(:large, [left, right], is_easy: true) == [[alone], [alone, evened]]
  expect notes_in(:large, [tower, Building { ..tower, height: 63 }], is_easy: true)
    == [[alone], ["Hidden inside other buildings. Make it taller or deeper.", evened]]
}

test "no building in a sample is evened out enough to be told its height" {
  sample = each(City.all).design()
  for notes in notes_in(sample.card, sample.buildings, is_easy: true) {
    expect notes.all(note => note == evened or not note.starts_with(evened))
  }
}

test "a building is told its height just when evening out took more than 3 mm of it" (
  city: Design,
  is_shallow: Bool,
) {
  // It's the tiers of shallow buildings that get dropped.
  buildings =
    city.buildings.map(it => if is_shallow { it.turned(:depth, it.depth / 6) } else { it })
  design = Design { ..city, is_easy_to_cut: true, buildings }
  (before, after) = (design.trimmed_volumes(), expected_boxes(design))
  for owner, notes in notes_in(design.card, buildings, is_easy: true) {
    told = notes.filter(note => note.contains("mm high"))
    was = before.filter(box => box.owner == owner).map(box => box.top).max() else 0
    if after.filter(box => box.owner == owner).map(box => box.top).max() is some(now)
        and was - now > 3 {
      expect told == ["{evened} It's now {now} mm high."]
    } else {
      expect told.is_empty()
    }
  }
}

test "a terrace whose upper level is evened away says how high it is" with test_tabs {
  tab = open_tab("/#AAADAQABAAAAEgAEBRsBAA")
  flip(tab, "Easy to cut")
  expect warnings(tab) == ["Evened out to be easy to cut. It's now 30 mm high."]
  tab.type("Height", "120")
  expect warnings(tab) == ["Evened out to be easy to cut. It's now 60 mm high."]
  set(tab, [("Height", "60"), ("Depth", "12")])
  expect warnings(tab) == ["Evened out to be easy to cut."]
}

test "trimming isn't called evening out, nor the other way round" {
  tallest = Building { ..tower, height: 120, depth: 24 }
  lowered = "Lowered by 45 mm to stay inside the shut card."
  expect notes_in(:a6, [tallest], is_easy: true) == [[alone, lowered]]
  expect notes_in(:a6, [tallest, Building { ..tower, position: 42, height: 72 }], is_easy: true)[0]
    == [alone, evened, lowered]
}

test "a building that's evened away is told just that, unless it was off the card already" {
  sliver = Building { kind: :terrace, position: 57, width: 12, height: 30, depth: 12, roof: :dome }
  expect notes_in(:square, [sliver], is_easy: true) == [["Too small to cut easily."]]
  expect notes_in(:square, [Building { ..sliver, position: 60 }], is_easy: true)
    == [["Off the side of this card. Move it toward the middle."]]
}

test "what's omitted from a card that's easy to cut is put down to its own limits" {
  slim = Building { ..tower, width: 12, height: 18, windows: :square }
  expect notes_in(:a6, [slim], is_easy: true)
    == [[alone, "1 window omitted, to leave no strip under 6 mm."]]
  expect notes_in(:a6, [Building { ..tower, height: 84, roof: :spire }], is_easy: true)
    == [[alone, "Roof ornaments trimmed or left off, or they'd poke out."]]
}

test "the notes name whatever a building asked for and didn't get, and nothing else" (
  design: Design,
) {
  plan = Plan(design)
  for owner, building in design.buildings {
    notes = notes_on(owner, design, plan)
    if notes[0].is_warning { continue }  // None of the building is on the card.
    cut = plan.sheet.cutouts.filter(cutout => cutout.owner == owner)
    for (word, was_asked_for, is_there) in [
      ("window", building.windows != :blank, cut.any(cutout => cutout.role == :window)),
      ("arch", building.kind == :arch, cut.any(cutout => cutout.shape == :arched)),
      ("ornament", building.roof != :flat, cut.any(cutout => cutout.role == :crown)),
    ] {
      is_named = notes[1..].any(note => note.text.contains(word))
      expect if was_asked_for { is_there or is_named } else { not is_named }
    }

    if plan.omitted.any(cutout => cutout.owner == owner) {
      expect notes.any(note => note.text.contains("omitted") or note.text.contains("left off"))
    }
  }
}

test "a building's notes go from its support, by way of its size and cutouts, to the moon"
    with test_tabs {
  tab = open_tab("/#AQDDAQABAQAAJgEEBisDAA")
  expect tally(tab) == "2 slits · 0 shapes · 5 folds"
  expect tab.texts(css(".notes li")) == [
    "Stands on the ground. Leans on the backdrop.",
    "Evened out to be easy to cut. It's now 78 mm high.",
    "Narrowed by 6 mm to keep clear of the card's edge.",
    "2 roof ornaments omitted, to leave no strip under 6 mm.",
    "Too small for all 4 levels.",
    "In the way of the moon, so that's omitted.",
  ]
}

test "each building that's in the moon's way is named and told, even if it's hidden" {
  tall = Building { ..tower, position: 60, height: 105, has_twin: true }
  design = Design { has_moon: true, buildings: [tower, tall, Building { ..tall, height: 90 }] }
  expect note_on_moon(design)
    == "The moon is omitted, to leave no strip under 3 mm. Lower or move Tower 2 and Tower 3."
  in_the_way = "In the way of the moon, so that's omitted."
  expect [0, 1, 2].map(owner => notes_on(owner, design, Plan(design))[1..].map(note => note.text))
    == [[], [in_the_way], [in_the_way]]
  expect note_on_moon(Design { ..design, has_moon: false }) is none
}

test "the note on the moon names the buildings that are within the thinnest strip of it"
    with test_tabs {
  hint = css("#moon-hint")
  omitted = "The moon is omitted, to leave no strip under"
  tab = open_tab("/#AABEAwAAAAAAIQIEACsAAAEAAAAeAgQALwAAAAAAABwCBAAzAAA")
  tab.click("Paper and greeting")
  expect tab.texts(hint) == ["{omitted} 4 mm. Lower or move Tower 1, Terrace 1 and Tower 2."]
  tab.type("Thinnest strip", "2")
  expect tab.texts(hint) == ["{omitted} 2 mm. Lower or move Tower 1 and Terrace 1."]
  flip(tab, "Easy to cut")
  expect tab.texts(hint) == ["{omitted} 6 mm. Lower or move Tower 1, Terrace 1 and Tower 2."]
}

test "there's a note on the moon just when it's omitted" (
  design: Design,
  position: u8,
  height: u8,
) {
  near = tower.turned(:position, position % 82).turned(:height, 60 + height % 60)
  for buildings in [design.buildings, [near]] {
    city = Design { ..design, buildings }
    expect (note_on_moon(city) is not none) == Plan(city).omitted.has(moon(city.card))
  }
}
