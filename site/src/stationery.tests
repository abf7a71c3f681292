import test_tabs { css, open_tab, role }
import ./building { Building }
import ./design { Design }
import ./helpers { open_one_tower, set, show }

with test_tabs

test "a smaller card trims a tower that a larger one holds" {
  tab = open_one_tower()
  tab.type("Height", "105")
  expect tab.count(css(".notes .changed")) == 0
  tab.click("Paper and greeting")
  tab.click("A6")
  expect tab.attribute(css(".printout [data-lines=cut]"), "d")
    == "M0 0H148V210H0ZM92 117L92 15M116 117L116 15"
  tab.click("Buildings")
  expect tab.texts(css(".notes .changed")) == ["Lowered by 15 mm to stay inside the shut card."]
}

test "asking for wider strips omits a window that was just holding" {
  tab = open_one_tower()
  set(tab, [("Width", "18"), ("Windows", "Round"), ("Window size", "12")])
  expect tab.count(css(".notes .changed")) == 0
  tab.click("Paper and greeting")
  tab.type("Thinnest strip", "4")
  tab.click("Buildings")
  expect tab.texts(css(".notes .changed")) == ["1 window omitted, to leave no strip under 4 mm."]
}

test "the greeting and the paper show on the card, and each is one step to undo" {
  tab = open_one_tower()
  tab.click("Paper and greeting")
  tab.type("Greeting", "For Ada & <Bo>")
  tab.click("Snow on pine")
  expect tab.texts(css(".studio.paper-pine .preview .greeting")) == ["For Ada & <Bo>"]
  tab.click("Undo")
  tab.click("Undo")
  expect tab.texts(css(".studio.paper-midnight .preview .greeting")) == ["Wish you were here"]
}

// The first building's warnings and the template's tally, once the thinnest strip is set to 6 mm.
fn on_light_paper(buildings: List<Building>) -> (List<Text>, Text) {
  tab = open_tab("/")
  show(tab, Design { buildings })
  tab.click("Paper and greeting")
  tab.type("Thinnest strip", "6")
  tab.click("Buildings")
  tab.click(role(:tab, "Template"))
  (tab.texts(css(".notes .changed")), tab.texts(css(".tally"))[0])
}

test "an arch is omitted, with a note, when slits end too near its foot" {
  (notes, tally) = on_light_paper([
    Building { kind: :arch, width: 42, height: 42, depth: 18 },
    Building { kind: :terrace, width: 66, height: 12, depth: 21 },
    Building { kind: :terrace, width: 12, height: 12, depth: 36 },
  ])
  expect tally.contains("· 6 slits · 0 shapes ·")
  expect notes == ["1 arch omitted, to leave no strip under 6 mm."]
}

test "so is a spire" {
  (notes, tally) = on_light_paper([
    Building { kind: :tower, width: 36, height: 60, depth: 24, roof: :spire },
    Building { kind: :terrace, width: 12, height: 57, depth: 36 },
  ])
  expect tally.contains("· 4 slits · 0 shapes ·")
  expect notes == ["1 roof ornament omitted, to leave no strip under 6 mm."]
}
