// Makes up a city, with towers at the back, a lower row in front of them, and stairs up the middle.
import random
import ./building { Building, Kind, Roof, Windows }
import ./card { Card, snap }

const tower_roofs: List<Roof> = [:spire, :spire, :dome, :dome, :gables, :battlements, :flat]
const low_roofs: List<Roof> = [:flat, :flat, :battlements, :gables]
const window_styles: List<Windows> = [:square, :tall, :arched, :pointed]

type Architect { dice: random.Rng, card: Card, buildings: List<Building> = [] }

pub fn invent_city(seed: Int, card: Card) -> List<Building> {
  var architect = Architect { dice: random.new(seed), card }
  podium = architect.pick([18, 21, 24])
  middle = architect.tower(architect.pick([30, 36, 42]), 0, podium)
  architect.buildings.push(middle)

  is_symmetrical = architect.pick([true, false])
  sides: List<Int> = if is_symmetrical { [1] } else { [-1, 1] }
  for side in sides {
    for building in architect.wing(middle.width / 2, podium) {
      position = side * building.position
      architect.buildings.push(Building { ..building, position, has_twin: is_symmetrical })
    }
  }

  stairs = Building { kind: :stairs, width: middle.width + 12, height: podium, depth: 57, parts: 3 }
  architect.buildings + [stairs]
}

fn Architect.pick<T: Copy>(edit self, choices: [T]) -> T { choices[@dice.below(choices.size)] }

// The buildings to the right of `inner`.
fn Architect.wing(edit self, inner: Int, podium: Int) -> List<Building> {
  var wing = List<Building>(), left = inner + 3
  while left + 18 <= @card.half_span {
    width = min(@pick([18, 18, 24, 30]), (@card.half_span - left) / 6 * 6)
    wing.push(@tower(width, left + width / 2, podium))
    left += width + 3
  }

  wing + [@low_row(inner + 6, podium)]
}

// Towers are lower the further they are from the middle.
fn Architect.tower(edit self, width: Int, position: Int, podium: Int) -> Building {
  depth = @pick([15, 18, 21])
  tallest = @card.reach - 2 * depth + 3
  Building {
    kind: :tower,
    position,
    width,
    height: max(podium + 15, snap(tallest - position * @pick([3, 5, 7]) / 10)),
    depth,
    parts: if width < 30 { 1 } else { @pick([2, 3]) },
    roof: @pick(tower_roofs),
    windows: @pick(window_styles),
  }
}

fn Architect.low_row(edit self, left: Int, height: Int) -> Building {
  width = (@card.half_span - left) / 6 * 6
  row = Building {
    kind: :terrace,
    position: left + width / 2,
    width,
    height,
    depth: @pick([33, 36, 39]),
    roof: @pick(low_roofs),
  }

  if @pick([Kind.arch, Kind.terrace]) == :arch {
    return Building { ..row, kind: :arch, parts: width / 13 }
  }

  Building { ..row, windows: @pick(window_styles) }
}
