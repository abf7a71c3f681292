// Turns a design into a sheet, and remembers what had to be left out.
import ./crowns { crowns_on, would_crown_poke_out }
import ./cutout { Cutout }
import ./design { Design }
import ./doorways { doorways_on, is_crowded_arcade }
import ./facade { Facade, facades }
import ./fitting { boxes_of }
import ./moon { moon }
import ./sheet { Sheet }
import ./windows { windows_on }

// `trimmed_crowns` has the buildings whose crowns would have poked out of the shut card, and
// `crowded_arcades` has those that are too narrow for all of their arches.
pub type Plan {
  pub readonly sheet: Sheet,
  pub readonly omitted: List<Cutout> = [],
  pub readonly trimmed_crowns: Set<Int> = Set(),
  pub readonly crowded_arcades: Set<Int> = Set(),
}
  // A cutout is omitted only if the sheet has no room for it.
  claim every cutout in @omitted { not @sheet.has_room_for(cutout) }

// All the cutouts that the facades would like, on a sheet that has none yet.
pub spec fn proposals(all: [Facade]) -> [Cutout] {
  facade = all.last() else return []
  proposals(all[..all.size - 1]) + proposals_on(facade)
}

pub spec fn proposals_on(facade: Facade) -> [Cutout] {
  doorways_on(facade) + windows_on(facade) + crowns_on(facade)
}

// How many times a cutout has been either cut or omitted.
pub spec fn Plan.tally(self, cutout: Cutout) -> Int {
  @sheet.cutouts.count_of(cutout) + @omitted.count_of(cutout)
}

// The moon comes last, so that it can't take another cutout's place.
pub fn Plan.new(design: Design) -> Plan {
  spec city = Plan.of_buildings(design)
  spec added = if design.has_moon { [moon(design.card)] } else { [] }
  claim result.sheet.card == design.card and result.sheet.gap == design.thinnest_strip()
  claim result.sheet.reach == design.reach()
  claim result.sheet.strips == city.sheet.strips and result.sheet.slits == city.sheet.slits
  claim if city.sheet.has_room_for(moon(design.card)) {
    result.sheet.cutouts == city.sheet.cutouts + added and result.omitted == city.omitted
  } else {
    result.sheet.cutouts == city.sheet.cutouts and result.omitted == city.omitted + added
  }

  var plan = Plan.of_buildings(design)
  crescent = moon(design.card)
  if design.has_moon and not plan.sheet.cut(crescent) { plan.omitted.push(crescent) }

  plan
}

pub fn Plan.of_buildings(design: Design) -> Plan {
  spec uncut = Sheet(design.card, design.reach(), design.thinnest_strip(), design.boxes())
  claim result.sheet.card == design.card and result.sheet.gap == design.thinnest_strip()
  claim result.sheet.reach == design.reach() and result.sheet.strips == uncut.strips
  claim if not design.is_easy_to_cut {
    result.sheet.gap == design.gap and result.sheet.reach == design.card.reach
  }

  // Each proposal is either cut or listed as omitted, just once, and nothing else is.
  claim every cutout: Cutout {
    result.tally(cutout) == proposals(facades(design, design.fittings(), uncut)).count_of(cutout)
  }

  // None of them is in the backdrop.
  claim every cutout in result.sheet.cutouts { cutout.front > 0 }

  fittings = design.fittings()
  bare = Sheet(design.card, design.reach(), design.thinnest_strip(), boxes_of(fittings))
  all = facades(design, fittings, bare)
  var plan = Plan { sheet: bare }
  for i, facade in all {
    invariant every cutout: Cutout { plan.tally(cutout) == proposals(all[..i]).count_of(cutout) }

    plan.decorate(facade)
  }

  plan
}

fn Plan.decorate(edit self, facade: Facade) {
  claim every cutout: Cutout {
    @tally(cutout) == old @tally(cutout) + proposals_on(facade).count_of(cutout)
  }

  claim every cutout in @sheet.cutouts { (old @sheet.cutouts).has(cutout) or cutout.front > 0 }

  @cut_or_omit(doorways_on(facade) + windows_on(facade) + crowns_on(facade))
  if is_crowded_arcade(facade) { @crowded_arcades.add(facade.box.owner) }
  if would_crown_poke_out(facade) { @trimmed_crowns.add(facade.box.owner) }
}

fn Plan.cut_or_omit(edit self, cutouts: [Cutout]) {
  claim every cutout: Cutout {
    @tally(cutout) == old @tally(cutout) + cutouts.count_of(cutout)
  }

  claim every cutout in @sheet.cutouts { (old @sheet.cutouts).has(cutout) or cutouts.has(cutout) }

  for i, cutout in cutouts {
    invariant every other: Cutout {
      @tally(other) == old @tally(other) + cutouts[..i].count_of(other)
    }

    if not @sheet.cut(cutout) { @omitted.push(cutout) }
  }
}
