import ./building { Building }
import ./design { Design }
import ./pattern { Stroke, lines }
import ./plan { Plan }
import ./surprise { invent_city }

// On the large card, the moon is from 53 to 69 mm right of the middle, and 92 to 112 up.
const tower = Building { kind: :tower, position: 60, width: 24, height: 105, depth: 12 }

fn is_cut(design: Design) -> Bool {
  plan = Plan(Design { ..design, has_moon: true })
  expect plan.sheet.cutouts.has(moon(design.card)) != plan.omitted.has(moon(design.card))
  plan.sheet.cutouts.has(moon(design.card))
}

test "the moon is omitted where a building is cut from its paper, even by a twin" {
  expect not is_cut(Design { buildings: [tower] })
  expect is_cut(Design { buildings: [Building { ..tower, position: -60 }] })
  expect not is_cut(Design { buildings: [Building { ..tower, position: -60, has_twin: true }] })
}

test "it needs the whole strip above a roof" {
  buildings = [Building { ..tower, height: 87 }]
  expect is_cut(Design { gap: 5, buildings }) and not is_cut(Design { gap: 6, buildings })
  expect not is_cut(Design { gap: 2, is_easy_to_cut: true, buildings })
}

test "it needs the whole strip beside a slit, on either side" {
  on_left = [Building { ..tower, position: 39 }]
  expect is_cut(Design { gap: 2, buildings: on_left })
  expect not is_cut(Design { gap: 3, buildings: on_left })
  on_right = [Building { ..tower, position: 78, width: 12 }]
  expect is_cut(Design { gap: 3, buildings: on_right })
  expect not is_cut(Design { gap: 4, buildings: on_right })
}

test "a tower that's trimmed clear of it, or a spire that only rises before it, leaves it room" {
  expect is_cut(Design { buildings: [Building { ..tower, depth: 36 }] })
  expect is_cut(Design { buildings: [Building { ..tower, height: 87, depth: 18, roof: :spire }] })
}

test "the moon adds at most one closed cut, and changes no other line" (
  seed: u32,
  choices: Design,
) {
  for buildings in [choices.buildings, invent_city(Int(seed), :large)] {
    [off, on] = [false, true].map(has_moon => Plan(Design { ..choices, has_moon, buildings }))
      else panic("there are two plans")
    expect on.omitted.filter(cutout => cutout != moon(choices.card)) == off.omitted
    for stroke in Stroke.all {
      added = lines(on.sheet, stroke, :front).strip_prefix(lines(off.sheet, stroke, :front))
        else panic("a line has changed")
      if stroke == :cut and on.omitted == off.omitted {
        expect added.split('M').list().size == 2 and added.ends_with("Z")
      } else {
        expect added.is_empty()
      }
    }
  }
}
