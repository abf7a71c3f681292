import test_tabs { BrowserTab, css, open_tab, role }
import ./helpers { choose, download, flip, open_one_tower, set, slit_places, switches_on, tally }
import ./polygon { Bounds }
import ./screen_model { corners }
import ./tracing { trace_file }

with test_tabs

test "a smaller card trims a tower that a larger one holds" {
  tab = open_one_tower()
  tab.type("Height", "105")
  expect tab.count(css(".notes .changed")) == 0
  tab.click("Paper and greeting")
  tab.click("A6")
  expect tab.attribute(css(".printout [data-lines=cut]"), "d")
    == "M0 0H148V210H0ZM92 117L92 15M116 117L116 15"
  tab.click("Buildings")
  expect tab.texts(css(".notes .changed")) == ["Lowered by 15 mm to stay inside the shut card."]
}

test "asking for wider strips omits a window that was just holding" {
  tab = open_one_tower()
  set(tab, [("Width", "18"), ("Windows", "Round"), ("Window size", "12")])
  expect tab.count(css(".notes .changed")) == 0
  tab.click("Paper and greeting")
  tab.type("Thinnest strip", "4")
  tab.click("Buildings")
  expect tab.texts(css(".notes .changed")) == ["1 window omitted, to leave no strip under 4 mm."]
}

test "the greeting and the paper show on the card, and each is one step to undo" {
  tab = open_one_tower()
  tab.click("Paper and greeting")
  tab.type("Greeting", "For Ada & <Bo>")
  tab.click("Snow on pine")
  expect tab.texts(css(".studio.paper-pine .preview .greeting")) == ["For Ada & <Bo>"]
  tab.click("Undo")
  tab.click("Undo")
  expect tab.texts(css(".studio.paper-midnight .preview .greeting")) == ["Wish you were here"]
}

test "Easy to cut holds the thinnest strip at 6 mm, and switching it off gives back the same card" {
  tab = open_one_tower()
  set(tab, [
    ("Width", "18"), ("Height", "60"), ("Depth", "15"), ("Position", "0"), ("Windows", "Square"),
  ])
  expect switches_on(tab).is_empty()
  tab.type("Thinnest strip", "2")
  first = download(tab)
  expect trace_file(first, :front).holes.size == 18
  flip(tab, "Easy to cut")
  expect trace_file(download(tab), :front).holes.size == 5
  expect tab.value("Thinnest strip") == "6" and tab.is_disabled("Thinnest strip")
  expect tab.has_text(css("aside"), "Thinnest strip: 6 mm")
  tab.reload()
  expect switches_on(tab) == ["Easy to cut"]
  flip(tab, "Easy to cut")
  expect tab.value("Thinnest strip") == "2" and tab.is_enabled("Thinnest strip")
  expect download(tab) == first
}

test "Easy to cut takes the download of Old town from 18 slits to 10" {
  tab = open_tab("/")
  expect slit_places(tab).size == 18
  flip(tab, "Easy to cut")
  expect slit_places(tab) == [-81, -42, -24, -18, -12, 12, 18, 24, 42, 81]
}

test "the preview, the side view and an earlier city's picture all show the evened card" {
  tab = open_one_tower()
  set(tab, [("Width", "48"), ("Height", "18"), ("Depth", "30"), ("Position", "0"), ("Tiers", "2")])
  flip(tab, "Easy to cut")
  expect tab.attribute(css(".face:nth-child(12) .paper"), "d")
    == "M-24.20 -27L-24.20 -12L-17.80 -12L-17.80 -27Z"
  tab.click("Side view")
  expect tab.texts(css("tbody tr")) == ["1. Tower 1 15 27 42"]
  choose(tab, "Blank sheet")
  tab.click("Start from")
  expect tab.attribute(css(".skyline path"), "d") == "M-24 -15L-24 0L24 0L24 -15Z"
}

// The left, right, top and bottom of a blank sheet's one cut, and how far across its horns are.
fn downloaded_moon(tab: BrowserTab) -> (F64, F64, F64, F64, F64) {
  cuts = download(tab).cut_text(` d="`).1?.cut('"').0 else panic("nothing is cut")
  for copy_of_it in [".proof", ".printout"] {
    expect tab.attribute(css("{copy_of_it} [data-lines=cut]"), "d") == cuts
  }

  [_, moon, ""] = cuts.split('Z').list() else panic("{cuts} isn't the edge and one closed cut")
  expect moon.split('M').list().size == 2
  box = Bounds.around(corners(moon))
  [horn, other] = corners(moon)
      .filter(point => point.y == 17.0 or point.y == 33.0)
      .filter(point => point.x == box.left or point.x == box.right)
    else panic("it hasn't two horns")
  expect horn.x == other.x
  (box.left, box.right, box.low, box.high, horn.x)
}

test "the moon is one closed cut, in its place on every card, and mirrored on the back" {
  tab = open_tab("/")
  choose(tab, "Blank sheet")
  expect switches_on(tab).is_empty()
  flip(tab, "Moon")
  expect tally(tab) == "0 slits · 1 shape · 1 fold"
  expect downloaded_moon(tab) == (142.0, 158.0, 15.0, 35.0, 142.0)
  tab.click("Print on the back")
  expect downloaded_moon(tab) == (20.0, 36.0, 15.0, 35.0, 36.0)
  tab.click("Print on the back")
  tab.click("A6")
  expect downloaded_moon(tab) == (112.0, 128.0, 15.0, 35.0, 112.0)
  tab.click("Square")
  expect downloaded_moon(tab) == (88.0, 104.0, 15.0, 35.0, 88.0)
}

test "the moon adds one shape to Old town, and switching it off gives back the same download" {
  tab = open_tab("/")
  first = download(tab)
  expect tally(tab) == "18 slits · 64 shapes · 58 folds"
  flip(tab, "Moon")
  expect tally(tab) == "18 slits · 65 shapes · 58 folds" and download(tab) != first
  flip(tab, "Moon")
  expect download(tab) == first
}

test "a sample that's chosen with the moon on has it cut" {
  tab = open_tab("/")
  flip(tab, "Moon")
  choose(tab, "Palace")
  expect tally(tab) == "22 slits · 49 shapes · 55 folds"
}

test "a moon with no room is omitted everywhere, with a note, and comes back when there's room" {
  tab = open_one_tower()
  set(tab, [("Position", "60"), ("Height", "90")])
  backdrop = css(".face:nth-child(8) .paper")
  bare = tab.attribute(backdrop, "d")
  first = download(tab)
  flip(tab, "Moon")
  expect switches_on(tab) == ["Moon"]
    and tab.texts(css("#moon-hint"))
      == ["The moon is omitted, to leave no strip under 3 mm. Lower or move Tower 1."]
  expect download(tab) == first and tally(tab) == "2 slits · 0 shapes · 5 folds"
  expect first.contains(
    `d="` + (tab.attribute(css(".printout [data-lines=cut]"), "d") else "") + `"`
  )
  expect Bounds.around(corners(tab.attribute(css(".proof .omitted"), "d") else ""))
    == Bounds { left: 142.0, right: 158.0, low: 15.0, high: 35.0 }
  tab.click(role(:tab, "Card"))
  expect tab.attribute(backdrop, "d") == bare
  tab.click("Buildings")
  expect tab.texts(css(".notes .changed")) == ["In the way of the moon, so that's omitted."]

  tab.type("Height", "87")
  expect tab.count(css(".notes .changed")) == 0
  expect (tab.attribute(backdrop, "d") else "").split('M').list().size == 3
  expect tally(tab) == "2 slits · 1 shape · 5 folds"
  expect switches_on(tab) == ["Moon"] and tab.has_text(css("#moon-hint"), "Cuts a crescent")
}

test "a terrace whose upper level is evened away says how high it is" {
  tab = open_tab("/#AAADAQABAAAAEgAEBRsBAA")
  flip(tab, "Easy to cut")
  tab.click("Buildings")
  warnings = css(".notes .changed")
  expect tab.texts(warnings) == ["Evened out to be easy to cut. It's now 30 mm high."]
  tab.type("Height", "120")
  expect tab.texts(warnings) == ["Evened out to be easy to cut. It's now 60 mm high."]
  set(tab, [("Height", "60"), ("Depth", "12")])
  expect tab.texts(warnings) == ["Evened out to be easy to cut."]
}
