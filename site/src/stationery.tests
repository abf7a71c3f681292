import test_tabs { css }
import ./helpers { open_one_tower, set, warnings }

with test_tabs

test "a smaller card trims a tower that a larger one holds" {
  tab = open_one_tower()
  tab.type("Height", "105")
  expect warnings(tab).is_empty()
  tab.click("Paper and greeting")
  tab.click("A6")
  expect tab.attribute(css(".printout [data-lines=cut]"), "d")
    == "M0 0H148V210H0ZM92 117L92 15M116 117L116 15"
  expect warnings(tab) == ["Lowered by 15 mm to stay inside the shut card."]
}

test "asking for wider strips omits a window that was just holding" {
  tab = open_one_tower()
  set(tab, [("Width", "18"), ("Windows", "Round"), ("Window size", "12")])
  expect warnings(tab).is_empty()
  tab.click("Paper and greeting")
  tab.type("Thinnest strip", "4")
  expect warnings(tab) == ["1 window omitted, to leave no strip under 4 mm."]
}

test "the greeting and the paper show on the card, and each is one step to undo" {
  tab = open_one_tower()
  tab.click("Paper and greeting")
  tab.type("Greeting", "For Ada & <Bo>")
  tab.click("Snow on pine")
  expect tab.texts(css(".studio.paper-pine .preview .greeting")) == ["For Ada & <Bo>"]
  tab.click("Undo")
  tab.click("Undo")
  expect tab.texts(css(".studio.paper-midnight .preview .greeting")) == ["Wish you were here"]
}
