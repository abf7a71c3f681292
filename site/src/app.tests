import test_tabs { css, open_tab, wait }

with test_tabs

test "the card opens on arrival, and the button shuts it" {
  tab = open_tab("/")
  wait(2s)
  expect tab.texts(css(".angle")) == ["90°"]
  tab.click("Shut it")
  wait(2s)
  expect tab.value("Opening") == "0" and tab.is_visible("Open it")
}

test "the slider takes over from a card that's still swinging" {
  tab = open_tab("/")
  wait(300ms)
  tab.type("Opening", "30")
  wait(2s)
  expect tab.texts(css(".angle")) == ["30°"]
}
