// What the page shows and gives out with Easy to cut on.
import test_tabs { css, open_tab }
import ./helpers { choose, download, flip, open_one_tower, set, slit_places, switches_on }
import ./tracing { trace_file }

with test_tabs

test "Easy to cut holds the thinnest strip at 6 mm, and switching it off gives back the same card" {
  tab = open_one_tower()
  set(tab, [
    ("Width", "18"), ("Height", "60"), ("Depth", "15"), ("Position", "0"), ("Windows", "Square"),
  ])
  expect switches_on(tab).is_empty()
  tab.type("Thinnest strip", "2")
  first = download(tab)
  expect trace_file(first, :front).holes.size == 18
  flip(tab, "Easy to cut")
  expect trace_file(download(tab), :front).holes.size == 5
  expect tab.value("Thinnest strip") == "6" and tab.is_disabled("Thinnest strip")
  expect tab.has_text(css("aside"), "Thinnest strip: 6 mm")
  tab.reload()
  expect switches_on(tab) == ["Easy to cut"]
  flip(tab, "Easy to cut")
  expect tab.value("Thinnest strip") == "2" and tab.is_enabled("Thinnest strip")
  expect download(tab) == first
}

test "Easy to cut takes the download of Old town from 18 slits to 10" {
  tab = open_tab("/")
  expect slit_places(tab).size == 18
  flip(tab, "Easy to cut")
  expect slit_places(tab) == [-81, -42, -24, -18, -12, 12, 18, 24, 42, 81]
}

test "the preview, the side view and an earlier city's picture all show the evened card" {
  tab = open_one_tower()
  set(tab, [("Width", "48"), ("Height", "18"), ("Depth", "30"), ("Position", "0"), ("Tiers", "2")])
  flip(tab, "Easy to cut")
  expect tab.attribute(css(".face:nth-child(12) .paper"), "d")
    == "M-24.20 -27L-24.20 -12L-17.80 -12L-17.80 -27Z"
  tab.click("Side view")
  expect tab.texts(css("tbody tr")) == ["1. Tower 1 15 27 42"]
  choose(tab, "Blank sheet")
  tab.click("Start from")
  expect tab.attribute(css(".skyline path"), "d") == "M-24 -15L-24 0L24 0L24 -15Z"
}
