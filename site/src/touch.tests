// What a finger does to the dials and sliders of a phone.
import test_tabs { BrowserTab, css, open_blank_tab }
import ./helpers { earlier_cities }

with test_tabs

fn open_phone() -> BrowserTab {
  tab = open_blank_tab()
  tab.add_touch_screen()
  tab.resize(390, 844)
  tab.set_reduced_motion(true)
  tab.visit("/")
  tab
}

// Puts a finger on a slider, `percent` of the way along it, and moves it to each place in `path`.
// Those are in pixels from where it landed. Returns whether that scrolled the page.
fn stroke(tab: BrowserTab, slider: Str, percent: Int, path: [(Int, Int)]) -> Bool {
  box = tab.bounding_box(slider)
  (x, y) = (box.width * F64(percent) / 100.0, box.height / 2.0)
  tab.finger_down(slider, x, y)
  top = tab.bounding_box(css(".studio")).y
  start = tab.bounding_box(slider)
  for (across, down) in path {
    scrolled = start.y - tab.bounding_box(slider).y
    tab.finger_move(slider, x + F64(across), y + F64(down) + scrolled)
  }

  tab.finger_up()
  tab.bounding_box(css(".studio")).y != top
}

const up: List<(Int, Int)> = [(0, -200)]

test "a swipe up from a dial only scrolls" {
  tab = open_phone()
  expect stroke(tab, "Height", 50, up)
  expect tab.value("Height") == "90" and tab.is_visible("90 mm") and tab.is_disabled("Undo")
  tab.reload()
  expect tab.value("Height") == "90"
}

test "so does one from the opening slider or the thinnest strip" {
  tab = open_phone()
  expect stroke(tab, "Opening", 2, up)
  expect tab.value("Opening") == "90" and tab.texts(css(".angle")) == ["90°"]
  tab.click("Paper and greeting")
  _ = stroke(tab, "Thinnest strip", 98, up)
  expect tab.value("Thinnest strip") == "3" and tab.is_disabled("Undo")
}

test "a tap or a slide sets a dial, as one step to undo, and a swipe leaves Redo alone" {
  tab = open_phone()
  tab.tap("Height")
  expect tab.value("Height") == "63"
  tab.click("Undo")
  expect tab.value("Height") == "90"
  expect stroke(tab, "Depth", 50, up)
  expect tab.value("Depth") == "24"
  tab.click("Redo")
  expect tab.value("Height") == "63"
  expect not stroke(tab, "Height", 50, [(80, 0)])
  expect tab.value("Height") == "120"
  tab.click("Undo")
  expect tab.value("Height") == "63"
}

test "a swipe leaves a linked city linked, and my own saved" {
  tab = open_phone()
  tab.type("Height", "72")
  tab.visit("/#AAADAQABAAAAEgAEBRsBAA")
  expect stroke(tab, "Depth", 50, up)
  expect tab.value("Depth") == "6" and tab.has_text(css(".link-notice"), "came from a link")
  expect earlier_cities(tab).is_empty()
  tab.click("Back to my city")
  expect tab.value("Height") == "72"
}
