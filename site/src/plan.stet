// Turns a design into a sheet, and remembers what had to be left out.
import ./cutout { Cutout }
import ./design { Design }
import ./facade { Facade }
import ./massing
import ./sheet { Sheet }

// `trimmed_crowns` has the buildings whose crowns would have poked out of the shut card, and
// `crowded_arcades` has those that are too narrow for all of their arches.
pub data Plan {
  sheet: Sheet,
  omitted: List<Cutout> = [],
  trimmed_crowns: Set<Int> = Set(),
  crowded_arcades: Set<Int> = Set(),
}

pub fn Plan.new(design: Design) -> Plan {
  bare = Sheet(design.card, design.gap, design.volumes())
  var plan = Plan { sheet: bare }
  for owner, building in design.buildings {
    for wanted in massing.volumes(building, owner) {
      volume = wanted.trimmed(design.card) else continue
      plan.decorate(Facade { sheet: bare, building, volume }, is_top: wanted.top == building.height)
    }
  }

  plan
}

fn Plan.decorate(edit self, facade: Facade, is_top: Bool = false) {
  @cut_or_omit(facade.doorways() + facade.windows())
  if facade.building.kind == :arch and facade.arch_count() < facade.building.parts {
    @crowded_arcades.add(facade.volume.owner)
  }

  if not is_top { return }
  @cut_or_omit(facade.crowns())
  if facade.would_crown_poke_out() { @trimmed_crowns.add(facade.volume.owner) }
}

fn Plan.cut_or_omit(edit self, cutouts: [Cutout]) {
  for cutout in cutouts {
    if not @sheet.cut(cutout) { @omitted.push(cutout) }
  }
}
