import ./cities { City }
import ./design { Design }
import ./plan { Plan }

fn is_whole(design: Design) -> Bool {
  blocks = Plan(design).sheet.strips.flat_map(strip => strip.blocks)
  Set.of(blocks.map(block => block.owner)).size == design.buildings.size
    and design.wanted_volumes().all(volume => design.trim(volume) == volume)
}

test "a made-up city fits its card, and shows every building" (seed: u32, card: Card) {
  expect is_whole(Design { card, buildings: invent_city(Int(seed), card) })
}

test "each city to start from fits its card, and shows every building" {
  expect is_whole(each(City.all).design())
}
