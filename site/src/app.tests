import test_tabs { css, open_tab, role, wait }

with test_tabs

test "the card opens on arrival, and the button shuts it" {
  tab = open_tab("/")
  wait(2s)
  expect tab.texts(css(".angle")) == ["90°"]
  tab.click("Shut it")
  wait(2s)
  expect tab.value("Opening") == "0" and tab.is_visible("Open it")
}

test "the slider takes over from a card that's still swinging" {
  tab = open_tab("/")
  wait(300ms)
  tab.type("Opening", "30")
  wait(2s)
  expect tab.texts(css(".angle")) == ["30°"]
}

test "another city keeps the greeting, and Undo brings the last one back" {
  tab = open_tab("/")
  cuts = css(".printout [data-lines=cut]")
  first = tab.attribute(cuts, "d")
  tab.click("Start from")
  tab.click("Blank sheet")
  expect tab.attribute(cuts, "d") == "M0 0H178V254H0Z"
  tab.click("Surprise me")
  surprise = tab.attribute(cuts, "d")
  tab.click("Surprise me")
  expect Set.of([first, surprise, tab.attribute(cuts, "d")]).size == 3
  expect tab.texts(css(".preview .greeting")) == ["Wish you were here"]
  for _ in 0..3 { tab.click("Undo") }
  expect tab.attribute(cuts, "d") == first
}

test "the keys undo and redo a change, and Copy link then says that it has copied" {
  tab = open_tab("/")
  tab.type("Height", "72")
  tab.press("ctrl+z")
  expect tab.value("Height") == "90"
  tab.press("ctrl+shift+z")
  expect tab.value("Height") == "72"
  tab.click("Copy link")
  expect tab.is_visible("Link copied. It opens this card for anyone.")
}

test "every view fits a phone" {
  tab = open_tab("/")
  tab.type("Opening", "90")
  tab.resize(360, 740)
  for name in ["Side view", "Template", "Paper and greeting", "Card"] {
    tab.click(role(:tab, name))
    expect not tab.overflows_horizontally(css("html"))
  }
}

test "nothing that someone does at random breaks the page" {
  set_time_limit(120s)
  open_tab("/").run_random_steps(80)
}
