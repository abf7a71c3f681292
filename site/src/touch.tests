// What a finger does to the dials and sliders of a phone.
import random
import test_tabs { BrowserTab, css, open_blank_tab }
import ./building { Building }
import ./design { Design }
import ./helpers { earlier_cities, show }

with test_tabs

fn open_phone() -> BrowserTab {
  tab = open_blank_tab()
  tab.add_touch_screen()
  tab.resize(390, 844)
  tab.set_reduced_motion(true)
  tab.visit("/")
  tab
}

// Puts a finger on a slider, `percent` of the way along it, and moves it to each place in `path`.
// Those are in pixels from where it landed. Returns whether that scrolled the page.
fn stroke(tab: BrowserTab, slider: Str, percent: Int, path: [(Int, Int)]) -> Bool {
  box = tab.bounding_box(slider)
  (x, y) = (box.width * F64(percent) / 100.0, box.height / 2.0)
  tab.finger_down(slider, x, y)
  top = tab.bounding_box(css(".studio")).y
  start = tab.bounding_box(slider)
  for (across, down) in path {
    scrolled = start.y - tab.bounding_box(slider).y
    on_screen = (box.x + x + F64(across)).clamp(1.0, 389.0)
    tab.finger_move(slider, on_screen - box.x, y + F64(down) + scrolled)
  }

  tab.finger_up()
  tab.bounding_box(css(".studio")).y != top
}

const up: List<(Int, Int)> = [(0, -200)]

test "a swipe up from a dial only scrolls" {
  tab = open_phone()
  expect stroke(tab, "Height", 50, up)
  expect tab.value("Height") == "90" and tab.is_visible("90 mm") and tab.is_disabled("Undo")
  tab.reload()
  expect tab.value("Height") == "90"
}

test "a swipe up from the opening slider or the thinnest strip only scrolls" {
  tab = open_phone()
  expect stroke(tab, "Opening", 2, up)
  expect tab.value("Opening") == "90" and tab.texts(css(".angle")) == ["90°"]
  tab.click("Paper and greeting")
  expect stroke(tab, "Thinnest strip", 98, up)
  expect tab.value("Thinnest strip") == "3" and tab.is_disabled("Undo")
}

test "a tap or a slide sets a dial, as one step to undo, and a swipe leaves Redo alone" {
  tab = open_phone()
  tab.tap("Height")
  expect tab.value("Height") == "63"
  tab.click("Undo")
  expect tab.value("Height") == "90"
  expect stroke(tab, "Depth", 50, up)
  expect tab.value("Depth") == "24"
  tab.click("Redo")
  expect tab.value("Height") == "63"
  expect not stroke(tab, "Height", 50, [(80, 0)])
  expect tab.value("Height") == "120"
  tab.click("Undo")
  expect tab.value("Height") == "63"
}

test "a swipe leaves a linked city linked, and my own saved" {
  tab = open_phone()
  tab.type("Height", "72")
  tab.visit("/#AAADAQABAAAAEgAEBRsBAA")
  expect stroke(tab, "Depth", 50, up)
  expect tab.value("Depth") == "6" and tab.has_text(css(".link-notice"), "came from a link")
  expect earlier_cities(tab).is_empty()
  tab.click("Back to my city")
  expect tab.value("Height") == "72"
}

// All that the page shows, with its address and whether Undo and Redo are on, and all that's saved.
fn everything(tab: BrowserTab) -> (Text, List<Text?>) {
  (tab.screen(), tab.stored_keys(:local).map(key => tab.stored(:local, key)))
}

test "however a swipe scrolls, and whichever slider it starts on, nothing else changes" {
  set_time_limit(120s)
  is_linked = each(false, true)
  var dice = random.new(if is_linked { 1 } else { 2 })
  tab = open_phone()
  tower = Building { kind: :tower, width: 24, height: 30, depth: 12, parts: 2, windows: :square }
  show(tab, Design { buildings: [tower] })
  for height in ["72", "75"] { tab.type("Height", height) }
  tab.click("Undo")
  if is_linked { show(tab, Design { buildings: [tower] }) }
  dials = ["Height", "Depth", "Symmetry", "Width", "Position", "Tiers", "Window size"]
  for (topic, sliders) in [
    ("Buildings", dials[..] + ["Opening"]),
    ("Paper and greeting", ["Thinnest strip", "Opening"]),
  ] {
    tab.click(topic)
    expect tab.count(css("input[type=range]")) == sliders.size
    before = everything(tab)
    for slider in sliders {
      var scrolls = 0
      for down in [-120, 45] {
        // A finger may wobble before it sets off, go at a slant, and drift far to one side.
        wobble = (dice.below(25) - 12, 0)
        slant = (dice.below(61) - 30, down * 3 / 4)
        drift = (dice.below(201) - 100, down)
        if stroke(tab, slider, 5 + dice.below(91), [wobble, (0, 0), slant, drift]) { scrolls += 1 }
        expect everything(tab) == before
      }

      expect scrolls > 0
    }
  }
}

test "a slider's thumb stays where it is under a finger that may be scrolling" {
  tab = open_phone()
  tab.finger_down("Opening", 5.0, 5.0)
  expect tab.value("Opening") == "90"
  tab.finger_up()
  expect tab.value("Opening") == "0"
}

test "a slider follows a finger that slides, and each slide or tap is its own step to undo" {
  tab = open_phone()
  tab.click("Paper and greeting")
  box = tab.bounding_box("Thinnest strip")
  tab.finger_down("Thinnest strip", 5.0, box.height / 2.0)
  for (share, gap) in [(0.75, 5), (1.0, 6)] {
    tab.finger_move("Thinnest strip", share * box.width, box.height / 2.0)
    expect tab.has_text(css("aside"), "Thinnest strip: {gap} mm")
  }

  tab.finger_up()
  tab.tap("Thinnest strip")
  tab.press_in("Thinnest strip", "right")
  for gap in ["5", "4", "6"] {
    expect tab.value("Thinnest strip") == gap
    tab.click("Undo")
  }

  expect tab.value("Thinnest strip") == "3" and tab.is_disabled("Undo")
}

test "the keys and the mouse set a dial after a swipe, or a touch that's interrupted" {
  tab = open_phone()
  if each(true, false) {
    expect stroke(tab, "Height", 50, up)
  } else {
    tab.finger_down("Height", 20.0, 20.0)
    tab.cancel_touch()
  }

  tab.press_in("Height", "right")
  expect tab.value("Height") == "93"
  tab.click("Height")
  expect tab.value("Height") == "63"
}
