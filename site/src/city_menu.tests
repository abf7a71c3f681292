import json
import test_tabs { BrowserTab, css, open_blank_tab, open_tab }
import ./building { Building }
import ./helpers { choose, earlier_cities, shown_city }

with test_tabs

fn numbered(numbers: [Int]) -> List<Text> { numbers.map(number => "My earlier city {number}") }

fn one_tower(height: Int) -> Design {
  Design { buildings: [Building { kind: :tower, width: 24, height, depth: 12 }] }
}

// A browser where these cities were kept, in the plain list that was saved before any was
// removable.
fn open_with(cities: List<Design>) -> BrowserTab {
  tab = open_blank_tab()
  tab.store(:local, "earlier_cities", json.encode(cities))
  tab.visit("/")
  tab
}

test "an earlier city can be removed and put back, and the others keep their numbers" {
  tab = open_tab("/")
  for height in ["60", "63", "66"] {
    choose(tab, "Old town")
    tab.type("Height", height)
  }

  choose(tab, "Castle")
  expect earlier_cities(tab) == numbered([1, 2, 3])
  choose(tab, "Remove My earlier city 2")
  expect earlier_cities(tab) == numbered([1, 3])
  tab.click("Put back")
  expect earlier_cities(tab) == numbered([1, 2, 3])
  choose(tab, "Remove My earlier city 2")
  tab.reload()
  expect shown_city(tab).buildings == City.castle.design().buildings
  expect earlier_cities(tab) == numbered([1, 3])
  choose(tab, "My earlier city 3")
  expect tab.value("Height") == "66"
}

test "cities that were kept before stay, with their numbers, and no number is used again" {
  tab = open_with([one_tower(30), one_tower(33), one_tower(36)])
  expect earlier_cities(tab) == numbered([1, 2, 3])
  choose(tab, "My earlier city 2")
  expect shown_city(tab) == one_tower(33)
  choose(tab, "Remove My earlier city 3")
  tab.type("Height", "39")
  choose(tab, "Blank sheet")
  expect earlier_cities(tab) == numbered([1, 2, 4])
  tab.click("Put back")
  choose(tab, "My earlier city 3")
  expect shown_city(tab) == one_tower(36)
}

test "removing the entry of the city on the screen leaves it there, and it isn't put back twice" {
  tab = open_with([one_tower(30)])
  choose(tab, "My earlier city 1")
  choose(tab, "Remove My earlier city 1")
  expect earlier_cities(tab).is_empty() and shown_city(tab) == one_tower(30)
  choose(open_tab("/"), "Blank sheet")
  tab.click("Put back")
  expect earlier_cities(tab) == numbered([2])
}

test "an earlier city can be removed and put back with the keys alone" {
  tab = open_with([one_tower(30), one_tower(33)])
  tab.press_in("Start from", "enter")
  for key in ["end", "up", "up"] { tab.press(key) }
  expect tab.is_focused("Remove My earlier city 1")
  tab.press("enter")
  expect tab.is_focused("Start from") and tab.is_visible("My earlier city 1 was removed.")
  for key in ["f8", "enter"] { tab.press(key) }
  expect earlier_cities(tab) == numbered([1, 2])
}
