// Turns a design into a sheet, and remembers what had to be left out.
import ./building { Building }
import ./cutout { Cutout }
import ./design { Design }
import ./facade { Facade }
import ./massing
import ./sheet { Sheet }
import ./volume { Volume }

// `trimmed_crowns` has the buildings whose crowns would have poked out of the shut card, and
// `crowded_arcades` has those that are too narrow for all of their arches.
pub type Plan {
  pub readonly sheet: Sheet,
  pub readonly omitted: List<Cutout> = [],
  pub readonly trimmed_crowns: Set<Int> = Set(),
  pub readonly crowded_arcades: Set<Int> = Set(),
}
  // A cutout is omitted only if the sheet has no room for it.
  claim every cutout in @omitted { not @sheet.has_room_for(cutout) }

// All the cutouts that the buildings would like, on a sheet that has none yet.
pub spec fn proposals(buildings: [Building], bare: Sheet) -> [Cutout] {
  building = buildings.last() else return []
  owner = buildings.size - 1
  proposals(buildings[..owner], bare)
    + proposals_for(building, massing.volumes(building, owner), bare)
}

pub spec fn proposals_for(building: Building, volumes: [Volume], bare: Sheet) -> [Cutout] {
  wanted = volumes.last() else return []
  earlier = proposals_for(building, volumes[..volumes.size - 1], bare)
  volume = wanted.trimmed(bare.card) else return earlier
  earlier + proposals_on(Facade { sheet: bare, building, volume }, wanted.top == building.height)
}

pub spec fn proposals_on(facade: Facade, is_top: Bool) -> [Cutout] {
  facade.doorways() + facade.windows() + if is_top { facade.crowns() } else { [] }
}

// How many times a cutout has been either cut or omitted.
pub spec fn Plan.tally(self, cutout: Cutout) -> Int {
  @sheet.cutouts.count_of(cutout) + @omitted.count_of(cutout)
}

pub fn Plan.new(design: Design) -> Plan {
  spec uncut = Sheet(design.card, design.gap, design.volumes())
  claim result.sheet.card == design.card and result.sheet.gap == design.gap
  claim result.sheet.strips == uncut.strips

  // Each proposal is either cut or listed as omitted, just once, and nothing else is.
  claim every cutout: Cutout {
    result.tally(cutout) == proposals(design.buildings, uncut).count_of(cutout)
  }

  bare = Sheet(design.card, design.gap, design.volumes())
  var plan = Plan { sheet: bare }
  for owner, building in design.buildings {
    invariant every cutout: Cutout {
      plan.tally(cutout) == proposals(design.buildings[..owner], bare).count_of(cutout)
    }

    volumes = massing.volumes(building, owner)
    for i, wanted in volumes {
      invariant every cutout: Cutout {
        plan.tally(cutout)
          == proposals(design.buildings[..owner], bare).count_of(cutout)
            + proposals_for(building, volumes[..i], bare).count_of(cutout)
      }

      volume = wanted.trimmed(design.card) else continue
      plan.decorate(Facade { sheet: bare, building, volume }, is_top: wanted.top == building.height)
    }
  }

  plan
}

fn Plan.decorate(edit self, facade: Facade, is_top: Bool = false) {
  claim every cutout: Cutout {
    @tally(cutout) == old @tally(cutout) + proposals_on(facade, is_top).count_of(cutout)
  }

  @cut_or_omit(facade.doorways() + facade.windows())
  if facade.building.kind == :arch and facade.arch_count() < facade.building.parts {
    @crowded_arcades.add(facade.volume.owner)
  }

  if not is_top { return }
  @cut_or_omit(facade.crowns())
  if facade.would_crown_poke_out() { @trimmed_crowns.add(facade.volume.owner) }
}

fn Plan.cut_or_omit(edit self, cutouts: [Cutout]) {
  claim every cutout: Cutout {
    @tally(cutout) == old @tally(cutout) + cutouts.count_of(cutout)
  }

  for i, cutout in cutouts {
    invariant every other: Cutout {
      @tally(other) == old @tally(other) + cutouts[..i].count_of(other)
    }

    if not @sheet.cut(cutout) { @omitted.push(cutout) }
  }
}
