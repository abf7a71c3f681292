// Everything that someone has chosen for their card. This is what's saved and shared.
import json { Json }
import ./building { Building }
import ./card { Card, easy_width, grid }
import ./evening { Evening, are_even, are_even_pair, evens_out, is_nudged_from, is_slight }
import ./fitting { Fitting, boxes_of, owned_by }
import ./massing
import ./sheet { Gap }
import ./volume { Volume, highest_roof }

pub const max_buildings = 16
pub const max_greeting = 36
pub const max_greeting_size = 10

pub table Paper | label: Str {
  midnight      | "Ivory on midnight"
  lamplight     | "Blue on lamplight"
  terracotta    | "Sand on terracotta"
  pine          | "Snow on pine"
  berry         | "Blush on berry"
}

pub type Greeting = Text where it.char_count() <= max_greeting

// `gap` is the maker's own thinnest strip, which Easy to cut overrides.
pub data Design {
  card: Card = :large,
  paper: Paper = :midnight,
  gap: Gap = 3,
  is_easy_to_cut: Bool = false,
  has_moon: Bool = false,
  greeting: Greeting = "",
  buildings: List<Building>,
} where buildings.size <= max_buildings

pub Paper is Json
pub Design is Json

// The settings that are either on or off.
pub table Switch | label: Str {
  moon           | "Moon"
  easy_to_cut    | "Easy to cut"
}

pub fn Design.is_on(self, switch: Switch) -> Bool {
  match switch {
    :moon => @has_moon
    :easy_to_cut => @is_easy_to_cut
  }
}

pub fn Design.switched(self, switch: Switch, is_on: Bool) -> Design {
  match switch {
    :moon => Design { ..self, has_moon: is_on }
    :easy_to_cut => Design { ..self, is_easy_to_cut: is_on }
  }
}

pub fn Design.wanted_volumes(self) -> List<Volume> {
  // Every building's volumes are here, and no others.
  claim every owner, building in @buildings {
    every volume in massing.volumes(building, owner) { result.has(volume) }
  }

  claim every volume in result {
    any owner, building in @buildings { massing.volumes(building, owner).has(volume) }
  }

  var all = List<Volume>()
  for owner, building in @buildings { all.append(massing.volumes(building, owner)) }

  all
}

// How far from the spine anything that pops up may lie, once the card is shut.
pub fn Design.reach(self) -> Int {
  if @is_easy_to_cut { @card.reach - grid } else { @card.reach }
}

pub fn Design.thinnest_strip(self) -> Gap {
  if @is_easy_to_cut { easy_width } else { @gap }
}

pub fn Design.trim(self, volume: Volume) -> Volume? { volume.trimmed(@card, @reach()) }

pub fn Design.trimmed_volumes(self) -> List<Volume> {
  @wanted_volumes().filter_map(volume => @trim(volume))
}

// This moves nothing unless the card is to be easy to cut.
fn Design.evening(self) -> Evening {
  if @is_easy_to_cut { Evening(@trimmed_volumes()) } else { Evening.idle() }
}

// Trims each volume and evens it out. One that's wholly off the side of the card is left out.
pub fn Design.fit(self, volumes: [Volume]) -> List<Fitting> {
  claim every fitting in result {
    volumes.has(fitting.wanted)
      and @trim(fitting.wanted) == fitting.trimmed
      and @evening().of(fitting.trimmed) == fitting.box
  }

  claim every volume in volumes {
    @trim(volume) is none or any fitting in result { fitting.wanted == volume }
  }

  claim if not @is_easy_to_cut {
    boxes_of(result) == volumes.filter_map(volume => @trim(volume))
  }

  evening = @evening()
  var found = List<Fitting>()
  for i, wanted in volumes {
    invariant every volume in volumes[..i] {
      @trim(volume) is none or any fitting in found { fitting.wanted == volume }
    }

    invariant if not @is_easy_to_cut {
      boxes_of(found) == volumes[..i].filter_map(volume => @trim(volume))
    }

    trimmed = @trim(wanted) else continue
    found.push(Fitting { wanted, trimmed, box: evening.of(trimmed) })
  }

  found
}

pub fn Design.fittings(self) -> List<Fitting> { @fit(@wanted_volumes()) }

// The boxes that the card is made of.
pub fn Design.boxes(self) -> List<Volume> {
  claim if not @is_easy_to_cut {
    result == @wanted_volumes().filter_map(volume => volume.trimmed(@card, @card.reach))
  }

  claim every box in result { box.fits(@card, @reach()) }
  claim if @is_easy_to_cut { are_even(result) }

  // Each is within 3 mm of a trimmed volume, and only a slight volume has no box.
  claim every box in result {
    any volume in @trimmed_volumes() { is_nudged_from(box, volume) }
  }

  claim every volume in @trimmed_volumes() {
    is_slight(volume) or any box in result { is_nudged_from(box, volume) }
  }

  fittings = @fittings()
  prove every fitting in fittings {
    @trimmed_volumes().has(fitting.trimmed) and fitting.trimmed.is_on_grid()
  }

  prove every volume in @trimmed_volumes() {
    any fitting in fittings { fitting.trimmed == volume }
  }

  prove every a in fittings {
    every b in fittings {
      if @is_easy_to_cut and a.box is some(first) and b.box is some(second) {
        are_even_pair(first, second)
      }
    }
  } by {
    evens_out(@trimmed_volumes(), a.trimmed, b.trimmed)
  }

  boxes_of(fittings)
}

pub fn Design.fittings_of(self, owner: Int) -> List<Fitting> {
  require 0 <= owner < @buildings.size

  // These have all of that building's boxes and trimmed volumes, and no other's boxes.
  claim every box in @boxes() { box.owner != owner or boxes_of(result).has(box) }
  claim every box in boxes_of(result) { box.owner == owner and @boxes().has(box) }
  claim every volume in massing.volumes(@buildings[owner], owner) {
    if @trim(volume) is some(trimmed) {
      any fitting in result { fitting.trimmed == trimmed }
    }
  }

  owned_by(owner, @fittings())
}

// The height of the roof that a building's crowns go on, given its own fittings. They belong to its
// top tier, and are lost with it. But Easy to cut moves them down to the highest roof that's left.
pub fn Design.crowned_roof(self, building: Building, fittings: [Fitting]) -> Int? {
  has_top_tier = fittings.any(fitting => fitting.wanted.top == building.height)
  if has_top_tier or @is_easy_to_cut { highest_roof(boxes_of(fittings)) } else { none }
}

// Buildings are numbered among those of their kind, as in "Tower 2".
pub fn Design.name_of(self, index: Int) -> Text {
  kind = @buildings[index].kind
  "{kind.label} {@buildings[..index].count(other => other.kind == kind) + 1}"
}

// How far from the spine the greeting is written. That's beyond the deepest building.
pub fn Design.greeting_line(self) -> Int {
  // The tails of its letters stay on the card.
  claim result + max_greeting_size / 2 <= @card.leaf - 3

  @card.leaf - 14
}

// The size of type that fits the greeting across the card, going by a rough width for each letter.
pub fn Design.greeting_size(self) -> F64 {
  claim result <= F64(max_greeting_size)

  var ems = 1.0
  for letter in @greeting.chars { ems += ems_of(letter) }

  min(F64(max_greeting_size), F64(2 * @card.half_span) / ems)
}

fn ems_of(letter: Char) -> F64 {
  match letter {
    'a'..='l' | 'n'..='v' | ' ' => 0.55
    '\u{2190}'..='\u{2bff}' | '\u{1f000}'..='\u{1faff}' => 1.3  // These are emoji and symbols.
    else => 1.0
  }
}
