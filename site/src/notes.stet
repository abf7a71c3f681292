// Tells a building's maker what the sheet made of it.
import ./building { Building }
import ./card { grid }
import ./cutout { Cutout, Role }
import ./design { Design }
import ./fitting { Fitting, boxes_of }
import ./massing
import ./moon { crowds_moon }
import ./plan { Plan }
import ./volume { Volume, highest_roof }

// A warning says that the card differs from what the dials asked for.
pub data Note { text: Text, is_warning: Bool = true }

pub fn notes_on(owner: Int, design: Design, plan: Plan) -> List<Note> {
  // A building that evening out leaves more than 3 mm lower is told how high it is.
  claim every box in design.boxes() {
    if box.owner == owner and is_highest(box, design.boxes()) and is_far_below(box, design) {
      any note in result {
        note.text == "Evened out to be easy to cut. It's now {box.top} mm high."
      }
    }
  }

  fittings = design.fittings_of(owner)
  proof fittings_show_the_drop(owner, design)
  if fittings.is_empty() {
    return as_warnings(["Off the side of this card. Move it toward the middle."])
  }

  boxes = boxes_of(fittings)
  if boxes.is_empty() { return as_warnings(["Too small to cut easily."]) }

  (evened, crowding) = (on_evening(fittings), on_crowding(boxes, design))
  support = support_of(owner, design, plan) else {
    hidden = Text("Hidden inside other buildings. Make it taller or deeper.")
    return as_warnings([hidden] + evened + crowding)
  }

  losses = on_trimming(owner, fittings, plan) + on_omissions(owner, design, plan)
  [Note { text: support, is_warning: false }] + as_warnings(evened + losses + crowding)
}

spec fn is_highest(box: Volume, boxes: [Volume]) -> Bool {
  every other in boxes { other.owner != box.owner or other.top <= box.top }
}

// Before it was evened out, the box's building had a roof that was more than 3 mm above it.
spec fn is_far_below(box: Volume, design: Design) -> Bool {
  any volume in massing.volumes(design.buildings[box.owner], box.owner) {
    design.trim(volume) is some(before) and before.top - box.top > 3
  }
}

// What `notes_on` claims of the whole design can be seen in one building's fittings.
proof fn fittings_show_the_drop(owner: Int, design: Design) {
  spec fittings = design.fittings_of(owner)

  require 0 <= owner < design.buildings.size

  claim every box in design.boxes() {
    if box.owner == owner and is_highest(box, design.boxes()) and is_far_below(box, design) {
      boxes_of(fittings).has(box)
        and (every other in boxes_of(fittings) { other.top <= box.top })
        and any fitting in fittings { fitting.trimmed.top - box.top > 3 }
    }
  }
}

fn as_warnings(texts: [Text]) -> List<Note> {
  claim every text in texts {
    any note in result { note.text == text }
  }

  texts.map(text => Note { text })
}

fn on_evening(fittings: [Fitting]) -> List<Text> {
  claim every box in boxes_of(fittings) {
    if (every other in boxes_of(fittings) { other.top <= box.top })
        and any fitting in fittings { fitting.trimmed.top - box.top > 3 } {
      result.size == 1 and result[0] == "Evened out to be easy to cut. It's now {box.top} mm high."
    }
  }

  if not fittings.any(fitting => fitting.was_evened()) { return [] }

  // An edge moves by a square of the grid at most, but a whole tier may be dropped.
  if highest_roof(fittings.map(fitting => fitting.trimmed)) is some(before)
      and highest_roof(boxes_of(fittings)) is some(now)
      and before - now > grid {
    return ["Evened out to be easy to cut. It's now {now} mm high."]
  }

  ["Evened out to be easy to cut."]
}

fn on_crowding(boxes: [Volume], design: Design) -> List<Text> {
  if not design.has_moon or in_moons_way(boxes, design).is_empty() { return [] }
  ["In the way of the moon, so that's omitted."]
}

// Returns none unless the moon was asked for and omitted.
pub fn note_on_moon(design: Design) -> Text? {
  if not design.has_moon { return none }
  names = in_moons_way(design.boxes(), design).map(owner => design.name_of(owner))
  if names.is_empty() { return none }
  "The moon is omitted, to leave no strip under {design.thinnest_strip()} mm. Lower or move {in_words(names)}."
}

// The owners of those boxes that leave no room for the moon.
fn in_moons_way(boxes: [Volume], design: Design) -> List<Int> {
  var owners = List<Int>()
  for box in boxes {
    if crowds_moon(box, design.card, design.thinnest_strip()) and not owners.has(box.owner) {
      owners.push(box.owner)
    }
  }

  owners
}

// Returns none if the building has no blocks.
fn support_of(owner: Int, design: Design, plan: Plan) -> Text? {
  var below = Set<Int?>(), behind = Set<Int?>()
  for strip in plan.sheet.strips {
    for i, block in strip.blocks {
      if block.owner != owner { continue }
      below.add(strip.blocks.get(i - 1)?.owner)
      behind.add(strip.blocks.get(i + 1)?.owner)
    }
  }

  if below.is_empty() { return none }
  stands_on = listed(below, owner, "the ground", design)
  "Stands on {stands_on}. Leans on {listed(behind, owner, "the backdrop", design)}."
}

// Names a building's supports, apart from itself. A support of none is the leaf.
fn listed(supports: Set<Int?>, owner: Int, leaf: Str, design: Design) -> Text {
  var names = List<Text>()
  if supports.has(none) { names.push(leaf) }
  for other in 0..design.buildings.size {
    if other != owner and supports.has(other) { names.push(design.name_of(other)) }
  }

  // A building's outermost blocks rest on something else, so there's at least one.
  in_words(names)
}

fn in_words(take names: List<Text>) -> Text {
  last = names.pop() else panic("there's nothing to name")
  if names.is_empty() { last } else { "{names.join(", ")} and {last}" }
}

fn on_trimming(owner: Int, fittings: [Fitting], plan: Plan) -> List<Text> {
  built = fittings.filter(fitting => fitting.box is not none)
  lost_height = built.map(fitting => fitting.lost_height()).max() else 0
  lost_width = built.map(fitting => fitting.lost_width()).max() else 0

  var found = List<Text>()
  if lost_height > 0 {
    found.push("Lowered by {lost_height} mm to stay inside the shut card.")
  }

  if lost_width > 0 {
    found.push("Narrowed by {lost_width} mm to keep clear of the card's edge.")
  }

  if plan.trimmed_crowns.has(owner) {
    found.push("Roof ornaments trimmed or left off, or they'd poke out.")
  }

  found
}

fn on_omissions(owner: Int, design: Design, plan: Plan) -> List<Text> {
  building = design.buildings[owner]
  var found = List<Text>()
  for role in Role.all {
    (one, many) = nouns(role)
    omitted = plan.omitted.filter(cutout => is_meant_as(cutout, owner, role))
    count = omitted.count(cutout => not is_trimmed_away(cutout, design))
    if count > 0 {
      found.push(
        "{count.with_noun(one, many)} omitted, to leave no strip under {plan.sheet.gap} mm."
      )
    }

    is_any_cut = plan.sheet.cutouts.any(cutout => is_meant_as(cutout, owner, role))
    if asks_for(building, role) and omitted.is_empty() and not is_any_cut {
      found.push("No {many}, because their places are covered or off the card.")
    }
  }

  lacks_tiers = building.kind != :arch and massing.tier_count(building) < building.parts
  if lacks_tiers or plan.crowded_arcades.has(owner) {
    found.push("Too small for all {building.parts} {building.kind.parts.lower_ascii()}.")
  }

  found
}

fn is_trimmed_away(cutout: Cutout, design: Design) -> Bool {
  cutout.role == :crown and cutout.reach() > design.reach()
}

// To its maker, a raised doorway is still an arch.
fn is_meant_as(cutout: Cutout, owner: Int, role: Role) -> Bool {
  cutout.owner == owner and role == if cutout.is_raised { Role.doorway } else { cutout.role }
}

fn asks_for(building: Building, role: Role) -> Bool {
  match role {
    :window => building.windows != :blank
    :doorway => building.kind == :arch
    :crown => building.roof != :flat
  }
}

table nouns(role: Role) -> (Str, Str) {
  :window  => ("window", "windows")
  :doorway => ("arch", "arches")
  :crown   => ("roof ornament", "roof ornaments")
}
