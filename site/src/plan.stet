// Turns a design into a sheet, and remembers what had to be left out.
import ./cutout { Cutout }
import ./design { Design }
import ./facade { Facade, facades }
import ./moon { moon }
import ./sheet { Sheet }

// `trimmed_crowns` has the buildings whose crowns would have poked out of the shut card, and
// `crowded_arcades` has those that are too narrow for all of their arches.
pub type Plan {
  pub readonly sheet: Sheet,
  pub readonly omitted: List<Cutout> = [],
  pub readonly trimmed_crowns: Set<Int> = Set(),
  pub readonly crowded_arcades: Set<Int> = Set(),
}
  // A cutout is omitted only if the sheet has no room for it.
  claim every cutout in @omitted { not @sheet.has_room_for(cutout) }

// All the cutouts that the facades would like, on a sheet that has none yet.
pub spec fn proposals(all: [Facade]) -> [Cutout] {
  facade = all.last() else return []
  proposals(all[..all.size - 1]) + proposals_on(facade)
}

pub spec fn proposals_on(facade: Facade) -> [Cutout] {
  facade.doorways() + facade.windows() + if facade.is_top { facade.crowns() } else { [] }
}

// How many times a cutout has been either cut or omitted.
pub spec fn Plan.tally(self, cutout: Cutout) -> Int {
  @sheet.cutouts.count_of(cutout) + @omitted.count_of(cutout)
}

pub fn Plan.new(design: Design) -> Plan {
  spec uncut = Sheet(design.card, design.reach(), design.thinnest_strip(), design.boxes())
  claim result.sheet.card == design.card and result.sheet.gap == design.thinnest_strip()
  claim result.sheet.reach == design.reach() and result.sheet.strips == uncut.strips
  claim if not design.is_easy_to_cut {
    result.sheet.gap == design.gap and result.sheet.reach == design.card.reach
  }

  // Each proposal is either cut or listed as omitted, just once, and nothing else is.
  claim every cutout: Cutout {
    result.tally(cutout)
      == proposals(facades(design, design.boxes(), uncut)).count_of(cutout)
        + if design.has_moon and cutout == moon(design.card) { 1 } else { 0 }
  }

  boxes = design.boxes()
  bare = Sheet(design.card, design.reach(), design.thinnest_strip(), boxes)
  all = facades(design, boxes, bare)
  var plan = Plan { sheet: bare }
  for i, facade in all {
    invariant every cutout: Cutout { plan.tally(cutout) == proposals(all[..i]).count_of(cutout) }

    plan.decorate(facade)
  }

  // The moon comes last, so that it can't take another cutout's place.
  if design.has_moon { plan.cut_or_omit([moon(design.card)]) }

  plan
}

fn Plan.decorate(edit self, facade: Facade) {
  claim every cutout: Cutout {
    @tally(cutout) == old @tally(cutout) + proposals_on(facade).count_of(cutout)
  }

  @cut_or_omit(facade.doorways() + facade.windows())
  if facade.building.kind == :arch and facade.arch_count() < facade.building.parts {
    @crowded_arcades.add(facade.volume.owner)
  }

  if not facade.is_top { return }
  @cut_or_omit(facade.crowns())
  if facade.would_crown_poke_out() { @trimmed_crowns.add(facade.volume.owner) }
}

fn Plan.cut_or_omit(edit self, cutouts: [Cutout]) {
  claim every cutout: Cutout {
    @tally(cutout) == old @tally(cutout) + cutouts.count_of(cutout)
  }

  for i, cutout in cutouts {
    invariant every other: Cutout {
      @tally(other) == old @tally(other) + cutouts[..i].count_of(other)
    }

    if not @sheet.cut(cutout) { @omitted.push(cutout) }
  }
}
