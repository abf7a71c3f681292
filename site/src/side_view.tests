import test_tabs { BrowserTab, css, open_tab }
import ./helpers { flip, open_one_tower, set, warnings }
import ./screen_model { corners }

with test_tabs

fn drawn(tab: BrowserTab, path: Str) -> List<(F64, F64)> {
  corners(tab.attribute(css(path), "d") else "").map(point => (point.x, point.y))
}

test "a tower on a terrace is measured block by block, and lies flat when shut" {
  tab = open_one_tower()
  tab.click("Add terrace")
  set(tab, [("Levels", "1"), ("Height", "9"), ("Depth", "27"), ("Position", "30")])
  tab.click("Side view")
  expect tab.texts(css("tbody tr")) == ["1. Terrace 1 9 15 24", "2. Tower 1 21 12 33"]
  expect tab.texts(css(".spare")) == ["Shut, these blocks stop 85 mm short of the edge."]
  expect drawn(tab, ".selected .paper") == [(27.0, 0.0), (27.0, -9.0), (12.0, -9.0)]
  tab.type("Opening", "0")
  expect drawn(tab, ".selected .paper") == [(27.0, 0.0), (36.0, 0.0), (21.0, 0.0)]
}

test "a spire is drawn, and counts toward the room that's needed" {
  tab = open_one_tower()
  tab.type("Roof", "Spire")
  tab.click("Side view")
  expect drawn(tab, ".crown") == [(12.0, -30.0), (12.0, -39.0)]
  expect tab.texts(css(".spare")) == ["Shut, these blocks stop 76 mm short of the edge."]
}

test "a spire that's trimmed stops 3 mm short of the edge, or 6 mm if it's easy to cut" {
  trimmed = "Roof ornaments trimmed or left off, or they'd poke out."
  tab = open_tab("/#AQADAQAAAQAAFwQEARsAAA")
  tab.click("Side view")
  expect tab.texts(css("tbody tr")) == ["1. Tower 1 75 18 93"]
  expect tab.texts(css(".spare")) == ["Shut, these blocks stop 3 mm short of the edge."]
  expect warnings(tab) == [trimmed]
  flip(tab, "Easy to cut")
  expect tab.texts(css(".spare")) == ["Shut, these blocks stop 6 mm short of the edge."]
  expect warnings(tab) == [trimmed]
}

test "a blank sheet has nothing to measure" {
  tab = open_one_tower()
  tab.click("Side view")
  tab.click("Remove Tower 1")
  expect tab.is_visible("There are no blocks yet.") and tab.count(css(".spare")) == 0
}
