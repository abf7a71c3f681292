// What's true of each switch under Paper and greeting.
import test_tabs { open_blank_tab, open_tab }
import ./helpers {
  choose, copy_code, download, earlier_cities, flip, slit_places, switches, switches_on, tally,
}

with test_tabs

test "a switch starts off, and is undone, redone and saved" {
  switch = each(switches)
  tab = open_tab("/")
  expect switches_on(tab).is_empty()
  before = download(tab)
  flip(tab, switch)
  tab.click("Undo")
  expect switches_on(tab).is_empty() and download(tab) == before
  tab.click("Redo")
  expect switches_on(tab) == [switch] and download(tab) != before
  tab.reload()
  expect switches_on(tab) == [switch]
}

test "the switches are sent in a link, alone or together" {
  choices: List<(List<Text>, Str)> = [
    (["Moon"], "18 slits · 65 shapes · 58 folds"),
    (["Easy to cut"], "10 slits · 36 shapes · 50 folds"),
    (["Moon", "Easy to cut"], "10 slits · 37 shapes · 50 folds"),
  ]
  (chosen, counts) = each(choices)
  tab = open_tab("/")
  for switch in chosen { flip(tab, switch) }
  expect tally(tab) == counts
  friend = open_tab("/#{copy_code(tab)}", browser: "friend")
  expect switches_on(friend) == chosen and download(friend) == download(tab)
}

test "a switch outlasts a sample and a surprise, and makes no city my own" {
  switch = each(switches)
  tab = open_tab("/")
  flip(tab, switch)
  choose(tab, each("Castle", "Palace"))
  expect switches_on(tab) == [switch]
  tab.click("Surprise me")
  expect switches_on(tab) == [switch] and earlier_cities(tab).is_empty()
  tab.reload()
  expect switches_on(tab) == [switch] and earlier_cities(tab).is_empty()
}

test "a switch is kept with an earlier city" {
  switch = each(switches)
  tab = open_tab("/")
  flip(tab, switch)
  if each(false, true) { choose(tab, "Old town") }
  tab.click("Buildings")
  tab.type("Height", "60")
  choose(tab, "Castle")
  flip(tab, switch)
  expect switches_on(tab).is_empty()
  choose(tab, "My earlier city 1")
  expect switches_on(tab) == [switch]
  tab.click("Buildings")
  expect tab.value("Height") == "60"
}

test "a link that's older than a switch opens with it off, and is copied unchanged" {
  links: List<(Str, List<Text>, List<Int>)> = [
    ("AAADAQAAAAAAHAYEBBsCAA", [], [-18, -15, -12, 12, 15, 18]),
    ("AACDAQAAAAAAHAYEBBsCAA", ["Easy to cut"], [-18, -12, 12, 18]),
  ]
  (code, on, slits) = each(links)
  tab = open_tab("/")
  flip(tab, each(switches))
  tab.visit("/#{code}")
  expect switches_on(tab) == on and slit_places(tab) == slits
  tab.click("Buildings")
  expect ["Width", "Height", "Depth", "Tiers"].map(dial => tab.value(dial))
    == ["36", "90", "24", "3"]
  tab.click("Copy link")
  expect (tab.copied() else "").ends_with("/#{code}")
}

test "a city that was saved or kept before there was a switch opens with it off" {
  cities: List<(Str, Str, List<Text>, Str)> = [
    ("Easy to cut", `"gap":4`, [], "4"),
    ("Moon", `"is_easy_to_cut":true`, ["Easy to cut"], "6"),
  ]
  (switch, settings, on, gap) = each(cities)
  city = `{` + settings + `,"buildings":[{"kind":"tower","width":24,"height":30,"depth":12}]}`
  tab = open_blank_tab()
  tab.store(:local, "city", city)
  tab.store(:local, "earlier_cities", "[{city}]")
  tab.visit("/")
  expect switches_on(tab) == on and tab.value("Thinnest strip") == gap
  flip(tab, switch)
  choose(tab, "My earlier city 1")
  expect switches_on(tab) == on and tab.value("Thinnest strip") == gap
}
