// Finds a place for a new building, where the others won't hide it.
import ./building { Building, Dial, Kind }
import ./card { grid }
import ./design { Design }
import ./volume { Volume }

table typical(kind: Kind) -> Building {
  :tower   => Building { kind, width: 24, height: 60, depth: 15, parts: 2, roof: :spire, windows: :arched }
  :terrace => Building { kind, width: 42, height: 24, depth: 30, parts: 2, windows: :square }
  :stairs  => Building { kind, width: 30, height: 18, depth: 30, parts: 3 }
  :arch    => Building { kind, width: 42, height: 21, depth: 24, parts: 3 }
}

// A tower goes where the skyline is lowest, and rises above it. Anything else goes where the city
// is shallowest, and stands in front of it.
pub fn new_building(kind: Kind, design: Design) -> Building {
  building = typical(kind)
  volumes = design.wanted_volumes()
  furthest = (design.card.half_span - building.width / 2) / grid
  sites = List.filled_by(2 * furthest + 1, i => building.turned(:position, (i - furthest) * grid))
  best = sites.min_by(site => (obstacle(site, volumes), site.position.abs())) else building
  dial = if kind == :tower { Dial.height } else { Dial.depth }
  best.turned(dial, max(best.reading(dial), obstacle(best, volumes) + 6 * grid))
}

fn obstacle(site: Building, volumes: [Volume]) -> Int {
  (left, right) = (site.position - site.width / 2, site.position + site.width / 2)
  in_the_way = volumes.filter(volume => volume.left < right and left < volume.right)
  in_the_way.map(volume => if site.kind == :tower { volume.top } else { volume.front }).max() else 0
}

test "the first building goes in the middle, and the next beside it" {
  first = new_building(:tower, Design { buildings: [] })
  expect first.position == 0
  expect new_building(:tower, Design { buildings: [first] }).position == -24
}

test "where there's no free ground, a tower rises above the rest and stairs stand in front" {
  wall = Design { buildings: [Building { kind: :terrace, width: 162, height: 60, depth: 45 }] }
  expect new_building(:tower, wall).height == 78
  expect new_building(:stairs, wall).depth == 63
}
