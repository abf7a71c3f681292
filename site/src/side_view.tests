import test_tabs { css, open_tab }
import ./helpers { flip, open_one_tower, set, warnings }

with test_tabs

test "a tower on a terrace is measured block by block, and lies flat when shut" {
  tab = open_one_tower()
  tab.click("Add terrace")
  set(tab, [("Levels", "1"), ("Height", "9"), ("Depth", "27"), ("Position", "30")])
  tab.click("Side view")
  expect tab.texts(css("tbody tr")) == ["1. Terrace 1 9 15 24", "2. Tower 1 21 12 33"]
  expect tab.texts(css(".spare")) == ["Shut, these blocks stop 85 mm short of the edge."]
  expect corners(tab.attribute(css(".selected .paper"), "d")) == [(27, 0), (27, -9), (12, -9)]
  tab.type("Opening", "0")
  expect corners(tab.attribute(css(".selected .paper"), "d")) == [(27, 0), (36, 0), (21, 0)]
}

test "a spire is drawn, and counts toward the room that's needed" {
  tab = open_one_tower()
  tab.type("Roof", "Spire")
  tab.click("Side view")
  expect corners(tab.attribute(css(".crown"), "d")) == [(12, -30), (12, -39)]
  expect tab.texts(css(".spare")) == ["Shut, these blocks stop 76 mm short of the edge."]
}

test "a spire that's trimmed stops 3 mm short of the edge, or 6 mm if it's easy to cut" {
  trimmed = "Roof ornaments trimmed or left off, or they'd poke out."
  tab = open_tab("/#AQADAQAAAQAAFwQEARsAAA")
  tab.click("Side view")
  expect tab.texts(css("tbody tr")) == ["1. Tower 1 75 18 93"]
  expect tab.texts(css(".spare")) == ["Shut, these blocks stop 3 mm short of the edge."]
  expect warnings(tab) == [trimmed]
  flip(tab, "Easy to cut")
  expect tab.texts(css(".spare")) == ["Shut, these blocks stop 6 mm short of the edge."]
  expect warnings(tab) == [trimmed]
}

test "a blank sheet has nothing to measure" {
  tab = open_one_tower()
  tab.click("Side view")
  tab.click("Remove Tower 1")
  expect tab.is_visible("There are no blocks yet.") and tab.count(css(".spare")) == 0
}

fn corners(path: Text?) -> List<(Int, Int)> {
  numbers = (path else "").replace("M", "").replace("L", " ").words().list().map(word => {
    word.to_float()?.round().to_int() else panic("{word} isn't a number")
  })

  List.filled_by(numbers.size / 2, i => (numbers[2 * i], numbers[2 * i + 1]))
}
