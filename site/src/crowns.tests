import test_tabs { open_tab }
import ./building { Building }
import ./design { Design }
import ./helpers { easy_plan, flip, standing, tally, warnings }
import ./pattern { svg_file }
import ./plan { Plan }
import ./template { fold_lines }

test "a spire is as tall as its roof and the card allow" {
  steeple = Building { kind: :tower, width: 18, height: 84, depth: 12, roof: :spire }
  roomy = Plan(Design { buildings: [steeple] })
  expect standing(roomy.sheet.cutouts) == [(-6, 6, 84, 93)] and not roomy.trimmed_crowns.has(0)
  tight = Plan(Design { card: :a6, buildings: [steeple] })
  expect standing(tight.sheet.cutouts) == [(-6, 6, 84, 90)] and tight.trimmed_crowns.has(0)
}

test "tiers that share a roof have one row of ornaments" {
  tower = Building { kind: :tower, width: 48, height: 18, depth: 30, parts: 2, roof: :gables }
  plan = easy_plan([tower])
  plain =
    Plan(Design { gap: 6, buildings: [Building { ..tower, height: 15, depth: 27, parts: 1 }] })
  expect svg_file(plan.sheet, :front) == svg_file(plain.sheet, :front) and plan.omitted.is_empty()
  expect (plan.sheet.slits.size, plan.sheet.cutouts.size, fold_lines(plan.sheet).size) == (2, 2, 7)
}

test "an ornament goes on the highest roof that's left" {
  // Of the upper level, 3 mm is on the card at 63, and none at 66.
  terrace = Building { kind: :terrace, width: 72, height: 30, depth: 24, parts: 2, roof: :gables }
  buildings = [Building { ..terrace, position: each(63, 66), lean: 100 }]
  expect standing(Plan(Design { card: :square, is_easy_to_cut: true, buildings }).sheet.cutouts)
      .map(bounds => bounds.2)
    == [15]
}

test "a terrace whose upper level is off the side has a gable only if it's easy to cut"
    with test_tabs {
  narrowed = "Narrowed by 48 mm to keep clear of the card's edge."
  tab = open_tab("/#AgADAQABAwAACAYICjEBAA")
  expect tally(tab) == "2 slits · 0 shapes · 5 folds"
  expect warnings(tab)
    == [narrowed, "No roof ornaments, because their places are covered or off the card."]
  flip(tab, "Easy to cut")
  expect tally(tab) == "2 slits · 1 shape · 6 folds" and warnings(tab) == [narrowed]
}

test "evened twins' ornaments mirror each other, even where they overhang a neighbor's roof" {
  // The top tier runs from the middle to 9 mm, and is flush with the wall.
  tower = Building { kind: :tower, position: 12, width: 18, height: 90, depth: 27, parts: 3 }
  twins = Building { ..tower, lean: -100, has_twin: true, roof: :battlements }
  wall = Building { kind: :terrace, position: 24, width: 48, height: 90, depth: 21, has_twin: true }
  post = Building { kind: :terrace, position: 6, width: 12, height: 6, depth: 6 }
  expect standing(easy_plan([twins, wall, post]).sheet.cutouts)
    == [(3, 7, 90, 93), (-7, -3, 90, 93)]
}
