// Copy link, in a browser that refuses the clipboard.
import random
import test_tabs { BrowserTab, css, open_tab, wait }
import ./building { Building }
import ./cities { City }
import ./design { Design, max_buildings, max_greeting }
import ./helpers { code_in, show }
import ./link
import ./sharing { Copier }

// It takes only the link to a blank sheet.
type GrudgingCopier {}

GrudgingCopier is Copier {
  fn write(self, text: Str) -> Copier.write {
    if link.decode(code_in(text)) is some(city) and city.buildings.is_empty() {
      :copied
    } else {
      :refused
    }
  }
}

with test_tabs, Copier = GrudgingCopier {}

const notice = css(":has(> [aria-label=Dismiss])", showing: "wouldn't copy the link")

// Expects one notice, with the link to `city` and an × that are both wholly in the window.
fn expect_notice(tab: BrowserTab, city: Design, width: Int, height: Int) {
  [words] = tab.texts(notice) else panic("there are {tab.count(notice)} notices")
  expect link.decode(code_in(words)) == city
  expect not tab.overflows_horizontally(notice)
  for box in [tab.bounding_box(notice), tab.bounding_box("Dismiss")] {
    expect 0.0 <= box.x and box.x + box.width <= F64(width)
    expect 0.0 <= box.y and box.y + box.height <= F64(height)
  }
}

test "a refused copy gives one notice, which has the latest link, fits the screen and closes" {
  (width, height) = each((1300, 800), (390, 844))
  tower = Building { kind: :tower, width: 12, height: 30, depth: 6 }
  largest = Design {
    greeting: "𐐀".repeat(max_greeting),
    buildings: List.filled(max_buildings, tower),
  }

  var city = each(City.old_town.design(), largest)
  tab = open_tab("/")
  tab.type("Opening", "90")
  tab.resize(width, height)
  show(tab, city)
  tab.click("Copy link")
  expect_notice(tab, city, width, height)
  tab.type("Height", "72")
  city.buildings[0].height = 72
  tab.click("Copy link")
  expect_notice(tab, city, width, height)
  tab.click("Dismiss")
  expect tab.count(notice) == 0 and tab.is_focused("Copy link")
}

test "whatever is pressed, a notice is there just if the last copy was refused and it wasn't closed" {
  set_time_limit(120s)
  (width, height) = each((1300, 800), (390, 844), (320, 568), (844, 340))
  var dice = random.new(width)
  tower = Building { kind: :tower, width: 12, height: 30, depth: 6 }
  tab = open_tab("/")
  tab.type("Opening", "90")
  tab.resize(width, height)
  var refused: Design? = none
  for _ in 0..12 {
    buildings = List.filled(dice.below(3) * max_buildings / 2, tower)
    city = Design { greeting: "🎉".repeat(dice.below(max_greeting + 1)), buildings }
    show(tab, city)
    if dice.below(3) > 0 {
      tab.click("Copy link")
      refused = if buildings.is_empty() { none } else { city }
    } else if refused is not none and dice.below(2) == 0 {
      tab.click("Dismiss")
      refused = none
    }

    wait(1m)
    if refused is some(sent) {
      expect_notice(tab, sent, width, height)
    } else {
      expect tab.count(notice) == 0
    }
  }
}
