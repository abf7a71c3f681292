import test_tabs { BrowserTab, css, open_tab, role }
import ./building { Building }
import ./design { Design }
import ./helpers { choose, download, flip, open_one_tower, set, switches_on, tally, warnings }
import ./pattern { Stroke, lines }
import ./plan { Plan }
import ./polygon { Bounds }
import ./screen_model { corners }
import ./surprise { invent_city }

// On the large card, the moon is from 53 to 69 mm right of the middle, and 92 to 112 up.
const tower = Building { kind: :tower, position: 60, width: 24, height: 105, depth: 12 }

fn is_cut(design: Design) -> Bool {
  plan = Plan(Design { ..design, has_moon: true })
  expect plan.sheet.cutouts.has(moon(design.card)) != plan.omitted.has(moon(design.card))
  plan.sheet.cutouts.has(moon(design.card))
}

test "the moon is omitted where a building is cut from its paper, even by a twin" {
  expect not is_cut(Design { buildings: [tower] })
  expect is_cut(Design { buildings: [Building { ..tower, position: -60 }] })
  expect not is_cut(Design { buildings: [Building { ..tower, position: -60, has_twin: true }] })
}

test "the moon needs the whole strip above a roof" {
  buildings = [Building { ..tower, height: 87 }]
  expect is_cut(Design { gap: 5, buildings }) and not is_cut(Design { gap: 6, buildings })
  expect not is_cut(Design { gap: 2, is_easy_to_cut: true, buildings })
}

test "the moon needs the whole strip beside a slit, on either side" {
  on_left = [Building { ..tower, position: 39 }]
  expect is_cut(Design { gap: 2, buildings: on_left })
  expect not is_cut(Design { gap: 3, buildings: on_left })
  on_right = [Building { ..tower, position: 78, width: 12 }]
  expect is_cut(Design { gap: 3, buildings: on_right })
  expect not is_cut(Design { gap: 4, buildings: on_right })
}

test "a tower that's trimmed clear of the moon, or a spire that rises before it, leaves it room" {
  expect is_cut(Design { buildings: [Building { ..tower, depth: 36 }] })
  expect is_cut(Design { buildings: [Building { ..tower, height: 87, depth: 18, roof: :spire }] })
}

test "the moon adds at most one closed cut, and changes no other line" (
  seed: u32,
  choices: Design,
) {
  for buildings in [choices.buildings, invent_city(Int(seed), :large)] {
    [off, on] = [false, true].map(has_moon => Plan(Design { ..choices, has_moon, buildings }))
      else panic("there are two plans")
    expect on.omitted.filter(cutout => cutout != moon(choices.card)) == off.omitted
    for stroke in Stroke.all {
      added = lines(on.sheet, stroke, :front).strip_prefix(lines(off.sheet, stroke, :front))
        else panic("a line has changed")
      if stroke == :cut and on.omitted == off.omitted {
        expect added.split('M').list().size == 2 and added.ends_with("Z")
      } else {
        expect added.is_empty()
      }
    }
  }
}

// The left, right, top and bottom of a blank sheet's one cut, and how far across its horns are.
fn downloaded_moon(tab: BrowserTab) -> (F64, F64, F64, F64, F64) {
  cuts = download(tab).cut_text(` d="`).1?.cut('"').0 else panic("nothing is cut")
  for copy_of_it in [".proof", ".printout"] {
    expect tab.attribute(css("{copy_of_it} [data-lines=cut]"), "d") == cuts
  }

  [_, crescent, ""] = cuts.split('Z').list() else panic("{cuts} isn't the edge and one closed cut")
  expect crescent.split('M').list().size == 2
  box = Bounds.around(corners(crescent))
  [horn, other] = corners(crescent)
      .filter(point => point.y == 17.0 or point.y == 33.0)
      .filter(point => point.x == box.left or point.x == box.right)
    else panic("it hasn't two horns")
  expect horn.x == other.x
  (box.left, box.right, box.low, box.high, horn.x)
}

test "the moon is one closed cut, in its place on every card, and mirrored on the back"
    with test_tabs {
  tab = open_tab("/")
  choose(tab, "Blank sheet")
  expect switches_on(tab).is_empty()
  flip(tab, "Moon")
  expect tally(tab) == "0 slits · 1 shape · 1 fold"
  expect downloaded_moon(tab) == (142.0, 158.0, 15.0, 35.0, 142.0)
  tab.click("Print on the back")
  expect downloaded_moon(tab) == (20.0, 36.0, 15.0, 35.0, 36.0)
  tab.click("Print on the back")
  tab.click("A6")
  expect downloaded_moon(tab) == (112.0, 128.0, 15.0, 35.0, 112.0)
  tab.click("Square")
  expect downloaded_moon(tab) == (88.0, 104.0, 15.0, 35.0, 88.0)
}

test "the moon adds one shape to Old town, and switching it off gives back the same download"
    with test_tabs {
  tab = open_tab("/")
  first = download(tab)
  expect tally(tab) == "18 slits · 64 shapes · 58 folds"
  flip(tab, "Moon")
  expect tally(tab) == "18 slits · 65 shapes · 58 folds" and download(tab) != first
  flip(tab, "Moon")
  expect download(tab) == first
}

test "a sample that's chosen with the moon on has it cut" with test_tabs {
  tab = open_tab("/")
  flip(tab, "Moon")
  choose(tab, "Palace")
  expect tally(tab) == "22 slits · 49 shapes · 55 folds"
}

test "a moon with no room is omitted everywhere, with a note, and comes back when there's room"
    with test_tabs {
  tab = open_one_tower()
  set(tab, [("Position", "60"), ("Height", "90")])
  backdrop = css(".face:nth-child(8) .paper")
  bare = tab.attribute(backdrop, "d")
  first = download(tab)
  flip(tab, "Moon")
  expect switches_on(tab) == ["Moon"]
    and tab.texts(css("#moon-hint"))
      == ["The moon is omitted, to leave no strip under 3 mm. Lower or move Tower 1."]
  expect download(tab) == first and tally(tab) == "2 slits · 0 shapes · 5 folds"
  expect first.contains(
    `d="` + (tab.attribute(css(".printout [data-lines=cut]"), "d") else "") + `"`
  )
  expect Bounds.around(corners(tab.attribute(css(".proof .omitted"), "d") else ""))
    == Bounds { left: 142.0, right: 158.0, low: 15.0, high: 35.0 }
  tab.click(role(:tab, "Card"))
  expect tab.attribute(backdrop, "d") == bare
  expect warnings(tab) == ["In the way of the moon, so that's omitted."]

  tab.type("Height", "87")
  expect warnings(tab).is_empty()
  expect (tab.attribute(backdrop, "d") else "").split('M').list().size == 3
  expect tally(tab) == "2 slits · 1 shape · 5 folds"
  expect switches_on(tab) == ["Moon"] and tab.has_text(css("#moon-hint"), "Cuts a crescent")
}
