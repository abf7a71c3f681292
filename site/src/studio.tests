import json
import test_tabs { css, open_blank_tab, open_tab }
import ./design { Design }
import ./helpers { choose, earlier_cities, set, show, shown_city }
import ./surprise { invent_city }

with test_tabs

test "the city is still there after a reload" {
  tab = open_tab("/")
  tab.type("Height", "45")
  tab.reload()
  expect tab.value("Height") == "45"
}

test "two tabs work on one city, and neither can undo the other's change" {
  (first, second) = (open_tab("/"), open_tab("/"))
  first.type("Height", "45")
  second.type("Depth", "30")
  expect [first, second].all(tab => tab.value("Height") == "45" and tab.value("Depth") == "30")
  expect first.is_disabled("Undo") and second.is_enabled("Undo")
}

test "a saved city that's out of range gives way to the first one" {
  tab = open_blank_tab()
  tab.store(:local, "city", `{"buildings":[{"kind":"tower","width":24,"height":9000,"depth":12}]}`)
  tab.visit("/")
  expect tab.value("Height") == "90"
}

test "the dials go on working when nothing can be saved" {
  tab = open_tab("/")
  tab.set_storage_full(true)
  tab.type("Height", "45")
  tab.type("Depth", "30")
  expect tab.is_visible("45 mm") and tab.is_visible("30 mm")
}

test "a city of my own outlasts Surprise me and a reload" {
  tab = open_tab("/")
  choose(tab, "Blank sheet")
  tab.click("Add tower")
  tab.type("Height", "72")
  tab.click("Paper and greeting")
  tab.click("A6")
  own = shown_city(tab)
  tab.click("Surprise me")
  tab.reload()
  expect earlier_cities(tab) == ["My earlier city 1"]
  tab.click("Start from")
  expect tab.count(css(".earlier-city .skyline")) == 1
  tab.click("My earlier city 1")
  expect tab.value("Height") == "72" and own.card == :a6 and shown_city(tab) == own
}

test "a surprise keeps my settings, and a sample brings its own size and paper" {
  tab = open_tab("/")
  for choice in ["Paper and greeting", "A6", "Snow on pine"] { tab.click(choice) }
  set(tab, [("Thinnest strip", "5"), ("Greeting", "Hi")])
  tab.click("Surprise me")
  expect tab.value("Thinnest strip") == "5" and tab.value("Greeting") == "Hi"
  expect tab.attribute("A6", "aria-pressed") == "true" and tab.is_visible("Paper: Snow on pine")
  choose(tab, "Palace")
  expect tab.value("Thinnest strip") == "5" and tab.value("Greeting") == "Hi"
  expect tab.attribute("7 × 5 in", "aria-pressed") == "true"
  expect tab.is_visible("Paper: Blush on berry")
}

test "surprises, samples and a blank sheet aren't kept, even with a new greeting" {
  tab = open_tab("/")
  for _ in 0..3 { tab.click("Surprise me") }
  tab.click("Paper and greeting")
  tab.type("Greeting", "Hello")
  tab.reload()
  tab.click("Surprise me")
  for sample in ["Castle", "Blank sheet", "Palace"] { choose(tab, sample) }
  expect earlier_cities(tab).is_empty()
}

test "a surprise that I changed is kept by another tab, and only once" {
  first = open_tab("/")
  first.click("Surprise me")
  first.type("Depth", "30")
  second = open_tab("/")
  choose(second, "Castle")
  expect [first, second].all(tab => earlier_cities(tab) == ["My earlier city 1"])
  second.click("Undo")
  choose(second, "Palace")
  expect earlier_cities(second) == ["My earlier city 1"]
  choose(first, "My earlier city 1")
  expect first.value("Depth") == "30"
}

test "a surprise isn't my own once it's back as it was made, by Undo or by the dial" {
  tab = open_tab("/")
  tab.click("Surprise me")
  depth = tab.value("Depth")
  tab.click("Surprise me")
  tab.click("Undo")
  tab.type("Depth", "30")
  tab.type("Depth", depth)
  choose(tab, "Castle")
  expect earlier_cities(tab).is_empty()
}

test "a surprise that was saved before the page remembered them is kept" {
  city = Design { buildings: invent_city(7, :large) }
  tab = open_blank_tab()
  tab.store(:local, "city", json.encode(city))
  tab.visit("/")
  choose(tab, "Blank sheet")
  choose(tab, "My earlier city 1")
  expect shown_city(tab) == city
}

test "a city of my own isn't replaced until the browser has stored it" {
  tab = open_tab("/")
  tab.type("Height", "72")
  own = shown_city(tab)
  tab.set_storage_full(true)
  for _ in 0..2 {
    match each("surprise", "sample", "link") {
      "surprise" => tab.click("Surprise me")
      "sample" => choose(tab, "Castle")
      else => {
        show(tab, City.castle.design())
        tab.type("Depth", "30")
      }
    }
  }

  expect tab.is_visible("There's no room to keep your city, so it hasn't been replaced.")

  // A smaller city may fit where the list of earlier ones didn't.
  tab.set_storage_full(false)
  tab.click("Surprise me")
  tab.reload()
  expect earlier_cities(tab).any(name => {
    choose(tab, name)
    shown_city(tab) == own
  })
}

test "Start from goes on working in a browser that stores nothing" {
  tab = open_tab("/")
  tab.set_storage_full(true)
  tab.type("Height", "72")
  choose(tab, "Castle")
  expect tab.value("Height") == "93"
  choose(tab, "My earlier city 1")
  expect tab.value("Height") == "72"
}
