import ./building { Dial }
import ./card { Card }
import ./surprise { invent_city }

test "only a change to its buildings makes a sample or a surprise my own" (
  seed: u32,
  card: Card,
  choices: Design,
  dial: Dial,
  which: u8,
) {
  surprise = invent_city(Int(seed), card)
  var known = Surprises()
  known.add(surprise)
  for buildings in City.all.map(city => city.design().buildings) + [surprise] {
    var city = Design { ..choices, buildings }
    expect not is_own(city, known)
    if buildings.is_empty() { continue }
    expect is_own(Design { ..city, buildings: buildings[1..] }, known)

    index = which % buildings.size
    reading = buildings[index].reading(dial)
    notch = if reading == dial.high { reading - dial.step } else { reading + dial.step }
    city.buildings[index] = buildings[index].turned(dial, notch)
    expect is_own(city, known)
  }

  expect is_own(Design { buildings: surprise }, Surprises())
}
