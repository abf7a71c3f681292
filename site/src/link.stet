// A design as a short code that fits in a link. It's a header, a byte for each choice about each
// building, and then the greeting. Old links depend on the order of the cases and the dials.
import codec
import ./building { Building, Dial, Kind, Roof, Windows }
import ./card { Card }
import ./design { Design, Greeting, Paper, Switch, max_buildings }
import ./sheet { Gap }

const header_size = 5
const choices = 4
const building_size = choices + Dial.all.size

// One byte of the header has the settings. The thinnest strip is in its low bits, and each switch
// has a bit above those, which is clear in a link that's older than the switch.
const gap_bits: u8 = 0b0011_1111

table bit_of(switch: Switch) -> u8 {
  :moon        => 0b0100_0000
  :easy_to_cut => 0b1000_0000
}

pub fn encode(design: Design) -> Text {
  header: List<Int> = [
    Int(design.card),
    Int(design.paper),
    settings_of(design),
    design.buildings.size,
    design.greeting.size,
  ]
  numbers = header + design.buildings.flat_map(building => numbers_for(building))
  codec.base64_url(concat([numbers.map(number => u8(number)), design.greeting]))
}

fn settings_of(design: Design) -> u8 {
  var settings = u8(design.gap)
  for switch in Switch.all {
    if design.is_on(switch) { settings |= bit_of(switch) }
  }

  settings
}

fn is_set(settings: u8, switch: Switch) -> Bool { (settings & bit_of(switch)) != 0 }

fn numbers_for(building: Building) -> List<Int> {
  notches = Dial.all.map(dial => (building.reading(dial) - dial.low) / dial.step)
  twins = if building.has_twin { 1 } else { 0 }
  [Int(building.kind), Int(building.roof), Int(building.windows), twins] + notches
}

// Returns none if the code was cut short, or isn't one of ours.
pub fn decode(code: Str) -> Design? {
  bytes = try codec.from_base64(code)
  [card, paper, settings, count, greeting_size, ..] = bytes else return none
  greeting_start = header_size + Int(count) * building_size
  if count > max_buildings or bytes.size != greeting_start + greeting_size { return none }

  var buildings = List<Building>()
  for chunk in bytes[header_size..greeting_start].chunks(building_size) {
    buildings.push(try read_building(chunk))
  }

  Design {
    card: try Card.all.get(card),
    paper: try Paper.all.get(paper),
    gap: try Gap.of(settings & gap_bits),
    is_easy_to_cut: is_set(settings, :easy_to_cut),
    has_moon: is_set(settings, :moon),
    greeting: try Greeting.of(try bytes[greeting_start..].utf8()),
    buildings,
  }
}

fn read_building(bytes: [u8]) -> Building? {
  var building = Building {
    kind: try Kind.all.get(bytes[0]),
    roof: try Roof.all.get(bytes[1]),
    windows: try Windows.all.get(bytes[2]),
    has_twin: try [false, true].get(bytes[3]),
    width: Dial.width.low,
    height: Dial.height.low,
    depth: Dial.depth.low,
  }

  for i, dial in Dial.all {
    reading = dial.low + dial.step * bytes[choices + i]
    if reading > dial.high { return none }
    building = building.turned(dial, reading)
  }

  building
}

test "a link reads back, unless it's cut short" (design: Design) {
  code = encode(design)
  expect decode(code) == design
  expect decode(code.first_bytes(code.size - 2)) is none
}

test "a link is read only if it's the very one that its city is sent as" (
  design: Design,
  byte: u8,
) {
  sent = codec.from_base64(encode(design)) else panic("a code is base64")
  for at in 0..sent.size {
    var damaged = copy sent
    damaged[at] = byte
    code = codec.base64_url(damaged)
    if decode(code) is some(city) { expect encode(city) == code }
  }
}

test "a link to a tower that's 606 mm high is damaged" {
  expect decode(codec.base64_url([1, 3, 4, 1, 0, 0, 2, 3, 1, 200, 3, 4, 2, 30, 1, 0])) is none
}

test "a link that has already been sent still reads the same" {
  tower = Building {
    kind: :tower,
    position: 9,
    width: 24,
    height: 36,
    depth: 15,
    parts: 2,
    roof: :dome,
    windows: :arched,
    has_twin: true,
  }

  code = codec.base64_url([1, 3, 4, 1, 2, 0, 2, 3, 1, 10, 3, 4, 2, 30, 1, 0, 'H', 'i'])
  expect decode(code)
    == Design { card: :a6, paper: :pine, gap: 4, greeting: "Hi", buildings: [tower] }
}

test "a link that was sent with Easy to cut still has that, and its maker's own thinnest strip" {
  expect decode(codec.base64_url([0, 0, 130, 0, 0]))
    == Design { gap: 2, is_easy_to_cut: true, buildings: [] }
}

test "a link that was sent with the moon still has it, whether or not it's easy to cut" {
  (byte, is_easy_to_cut) = each((u8(70), false), (u8(198), true))
  expect decode(codec.base64_url([0, 0, byte, 0, 0]))
    == Design { gap: 6, is_easy_to_cut, has_moon: true, buildings: [] }
}
