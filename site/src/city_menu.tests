import json
import test_tabs { BrowserTab, css, open_blank_tab, open_tab, role }
import ./building { Building }
import ./helpers { choose, earlier_cities, shown_city }

with test_tabs

fn numbered(numbers: [Int]) -> List<Text> { numbers.map(number => "My earlier city {number}") }

fn one_tower(height: Int) -> Design {
  Design { buildings: [Building { kind: :tower, width: 24, height, depth: 12 }] }
}

// A browser where these cities were kept before there was a way to remove one.
fn open_with(cities: List<Design>) -> BrowserTab {
  tab = open_blank_tab()
  tab.store(:local, "earlier_cities", json.encode(cities))
  tab.visit("/")
  tab
}

test "an earlier city can be removed and put back, and the others keep their numbers" {
  tab = open_tab("/")
  for height in ["60", "63", "66"] {
    choose(tab, "Old town")
    tab.type("Height", height)
  }

  choose(tab, "Castle")
  expect earlier_cities(tab) == numbered([1, 2, 3])
  tab.click("Start from")
  expect tab.texts(css(".earlier-city small")) == List.filled(3, Text("Wish you were here"))
  tab.click("Remove My earlier city 2")
  expect earlier_cities(tab) == numbered([1, 3])
  tab.click("Put back")
  expect earlier_cities(tab) == numbered([1, 2, 3])
  choose(tab, "Remove My earlier city 2")
  tab.reload()
  expect shown_city(tab).buildings == City.castle.design().buildings
  expect earlier_cities(tab) == numbered([1, 3])
  choose(tab, "My earlier city 3")
  expect tab.value("Height") == "66"
}

test "cities that were kept before stay, with their numbers, and no number is used again" {
  tab = open_with([one_tower(30), one_tower(33), one_tower(36)])
  expect earlier_cities(tab) == numbered([1, 2, 3])
  choose(tab, "My earlier city 2")
  expect shown_city(tab) == one_tower(33)
  choose(tab, "Remove My earlier city 3")
  tab.type("Height", "39")
  choose(tab, "Blank sheet")
  expect earlier_cities(tab) == numbered([1, 2, 4])
  tab.click("Put back")
  choose(tab, "My earlier city 3")
  expect shown_city(tab) == one_tower(36)
}

test "removing the entry of the city on the screen leaves it there, and it isn't put back twice" {
  tab = open_with([one_tower(30)])
  choose(tab, "My earlier city 1")
  choose(tab, "Remove My earlier city 1")
  expect earlier_cities(tab).is_empty() and shown_city(tab) == one_tower(30)
  choose(open_tab("/"), "Blank sheet")
  tab.click("Put back")
  expect earlier_cities(tab) == numbered([2])
}

test "an earlier city can be removed and put back with the keys alone" {
  tab = open_with([one_tower(30), one_tower(33)])
  tab.press_in("Start from", "enter")
  for key in ["end", "up", "up"] { tab.press(key) }
  expect tab.is_focused("Remove My earlier city 1")
  tab.press("enter")
  expect tab.is_focused("Start from") and tab.is_visible("My earlier city 1 was removed.")
  for key in ["f8", "enter"] { tab.press(key) }
  expect earlier_cities(tab) == numbered([1, 2])
}

test "each earlier city has its own picture, and its greeting if it has one" {
  tab = open_with([one_tower(72), Design { ..one_tower(30), paper: :pine, greeting: "For <Bo>" }])
  tab.click("Start from")
  expect tab.attribute(css(".skyline.paper-midnight path"), "d") == "M-12 -72L-12 0L12 0L12 -72Z"
  expect tab.attribute(css(".skyline.paper-pine path"), "d") == "M-12 -30L-12 0L12 0L12 -30Z"
  expect tab.texts(css(".earlier-city")) == ["My earlier city 1", "My earlier city 2 For <Bo>"]
}

test "there's a little space between one picture and the next" {
  tab = open_with([one_tower(30), one_tower(33), one_tower(36)])
  tab.resize(each(1280, 360), 740)
  tab.click("Start from")
  [first, second, third] = tab.bounding_boxes(css(".skyline")) else panic("not three pictures")
  for (above, below) in [(first, second), (second, third)] {
    expect 4.0 <= below.y - (above.y + above.height) <= 12.0
  }
}

test "a long list stays on a phone's screen, and its last entry can be reached" {
  greeting = "W".repeat(36)
  tab = open_with(List.filled_by(30, i => Design { ..one_tower(6 + 3 * i), greeting }))
  tab.resize(360, 640)
  tab.click("Start from")
  menu = tab.bounding_box(role(:menu))
  expect menu.x >= 0.0 and menu.x + menu.width <= 360.0
  expect menu.y >= 0.0 and menu.y + menu.height <= 640.0
  expect not tab.overflows_horizontally(role(:menu))
  tab.click("Remove My earlier city 30")
  expect earlier_cities(tab).size == 29
}
