import test_tabs { BrowserTab, css, open_tab }

with test_tabs

fn names(tab: BrowserTab) -> List<Text> { tab.texts(css(".picker button")) }

test "each dial sets its own measure of the selected building, and of no other" {
  tab = open_tab("/")
  first = tab.texts(css(".dial strong"))
  tab.click("Add terrace")
  settings = [
    ("Height", "33"), ("Depth", "48"), ("Symmetry", "-50"), ("Width", "60"), ("Position", "12"),
    ("Levels", "3"), ("Window size", "6"),
  ]
  for (label, setting) in settings { tab.type(label, setting) }
  expect tab.texts(css(".dial strong"))
    == ["33 mm", "48 mm", "50% left", "60 mm", "12 mm right", "3", "6 mm"]
  tab.click("Tower 1")
  expect tab.texts(css(".dial strong")) == first
}

test "a dial that would do nothing is disabled" {
  tab = open_tab("/")
  expect tab.is_enabled("Symmetry") and tab.is_enabled("Window size")
  tab.type("Tiers", "1")
  tab.type("Windows", "None")
  expect tab.is_disabled("Symmetry") and tab.is_disabled("Window size")
}

test "buildings can be removed until the sheet is blank, and added until it's full" {
  tab = open_tab("/")
  while names(tab).first() is some(name) { tab.click("Remove {name}") }
  expect tab.has_text(css("aside"), "The sheet is blank.")
  for _ in 0..16 { tab.click("Add arch") }
  expect names(tab).size == 16 and tab.is_disabled("Add tower")
  expect tab.texts(css("aside h2")) == ["Arch 16"]
}

test "undoing an addition leaves another building selected, and Redo brings it back" {
  tab = open_tab("/")
  before = names(tab)
  tab.click("Add stairs")
  tab.press("ctrl+z")
  expect names(tab) == before and tab.is_disabled("Undo")
  expect tab.count(css(".picker [aria-pressed=true]")) == 1
  tab.click("Redo")
  expect names(tab) == before + ["Stairs 2"]
}

test "one turn of a dial is one step to undo" {
  tab = open_tab("/")
  var heights: List<Text> = [tab.value("Height")]
  for end in [20.0, 40.0] {
    tab.point_at("Height", 80.0, 20.0)
    tab.pointer_down()
    for x in [70.0, 60.0, end] { tab.point_at("Height", x, 20.0) }
    tab.pointer_up()
    heights.push(tab.value("Height"))
  }

  expect Set.of(heights).size == 3
  tab.click("Undo")
  expect tab.value("Height") == heights[1]
  tab.click("Undo")
  expect tab.value("Height") == heights[0] and tab.is_disabled("Undo")
}

test "a tower that would poke out is lowered, and grows back when there's room" {
  tab = open_tab("/")
  for (label, setting) in [
    ("Tiers", "1"), ("Roof", "Flat"), ("Windows", "None"), ("Height", "111"), ("Depth", "30"),
  ] {
    tab.type(label, setting)
  }

  expect tab.texts(css(".notes .changed")) == ["Lowered by 18 mm to stay inside the shut card."]
  tab.type("Depth", "12")
  expect tab.count(css(".notes .changed")) == 0 and tab.value("Height") == "111"
}
