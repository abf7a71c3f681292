import test_tabs { css, open_tab, role, wait }
import ./helpers { choose, tally }
import ./tracing { trace }

with test_tabs

test "the card opens on arrival, and the button shuts it" {
  tab = open_tab("/")
  wait(2s)
  expect tab.texts(css(".angle")) == ["90°"]
  tab.click("Shut it")
  wait(2s)
  expect tab.value("Opening") == "0" and tab.is_visible("Open it")
}

test "the example in README.md goes as it says, from a blank sheet to the printout" {
  tab = open_tab("/")
  choose(tab, "Blank sheet")
  tab.click("Add tower")
  tab.type("Height", "72")
  expect tab.texts(css(".notes li")) == ["Stands on the ground. Leans on the backdrop."]
  tab.click(role(:tab, "Template"))
  expect tab.texts(css(".tally")) == ["178 × 254 mm · 4 slits · 11 shapes · 10 folds"]
  expect (tab.attribute(css(".tint"), "d") else "").split('Z').list().size == 3
  tab.click("Turn on Easy to cut")
  expect tally(tab) == "2 slits · 5 shapes · 6 folds" and tab.count(css(".tint")) == 0

  tab.set_printing(true)
  expect tab.texts(css(".printout text")) == [
    "Wish you were here",
    "Cut",
    "Fold outward",
    "Fold inward",
    "This bar is 50 mm long at full size.",
  ]
  [cuts, outward, inward] = ["cut", "outward", "inward"].map(
    name => tab.attribute(css(".printout [data-lines={name}]"), "d") else ""
  ) else panic("there are three kinds of line")
  printed = trace(cuts, outward, inward, :front)
  expect (printed.slits.size, printed.holes.size, printed.folds.size) == (2, 5, 6)
}

test "the slider takes over from a card that's still swinging" {
  tab = open_tab("/")
  wait(300ms)
  tab.type("Opening", "30")
  wait(2s)
  expect tab.texts(css(".angle")) == ["30°"]
}

test "another city keeps the greeting, and Undo brings the last one back" {
  tab = open_tab("/")
  cuts = css(".printout [data-lines=cut]")
  first = tab.attribute(cuts, "d")
  tab.click("Start from")
  tab.click("Blank sheet")
  expect tab.attribute(cuts, "d") == "M0 0H178V254H0Z"
  tab.click("Surprise me")
  surprise = tab.attribute(cuts, "d")
  tab.click("Surprise me")
  expect Set.of([first, surprise, tab.attribute(cuts, "d")]).size == 3
  expect tab.texts(css(".preview .greeting")) == ["Wish you were here"]
  for _ in 0..3 { tab.click("Undo") }
  expect tab.attribute(cuts, "d") == first
}

test "the keys undo and redo a change, and Copy link then says that it has copied" {
  tab = open_tab("/")
  tab.type("Height", "72")
  tab.press("ctrl+z")
  expect tab.value("Height") == "90"
  tab.press("ctrl+shift+z")
  expect tab.value("Height") == "72"
  tab.click("Copy link")
  expect tab.is_visible("Link copied. It opens this card for anyone.")
}

test "every view fits a phone" {
  tab = open_tab("/")
  tab.type("Opening", "90")
  tab.resize(360, 740)
  for name in ["Side view", "Template", "Paper and greeting", "Card"] {
    tab.click(role(:tab, name))
    expect not tab.overflows_horizontally(css("html"))
  }
}

test "nothing that someone does at random breaks the page" {
  set_time_limit(120s)
  open_tab("/").run_random_steps(80)
}
