// Copy link, in a browser that refuses the clipboard.
import test_tabs { BrowserTab, css, open_tab, role }
import ./building { Building }
import ./cities { City }
import ./design { Design, max_buildings, max_greeting }
import ./helpers { show }
import ./link
import ./sharing { Copier }

// It takes only the link to a blank sheet.
type GrudgingCopier {}

GrudgingCopier is Copier {
  fn write(self, text: Str) -> Copier.write {
    if link.decode(code_in(text)) is some(city) and city.buildings.is_empty() {
      :copied
    } else {
      :refused
    }
  }
}

with test_tabs, Copier = GrudgingCopier {}

fn code_in(words: Str) -> Text { (words.cut('#').1 else "").cut(' ').0 }

const notice = css(":has(> [aria-label=Dismiss])", showing: "wouldn't copy the link")

// Expects one notice, with the link to `city` and an × that are both wholly in the window.
fn expect_notice(tab: BrowserTab, city: Design, width: Int, height: Int) {
  [words] = tab.texts(notice) else panic("there are {tab.count(notice)} notices")
  expect link.decode(code_in(words)) == city
  expect not tab.overflows_horizontally(notice)
  for box in [tab.bounding_box(notice), tab.bounding_box("Dismiss")] {
    expect 0.0 <= box.x and box.x + box.width <= F64(width)
    expect 0.0 <= box.y and box.y + box.height <= F64(height)
  }
}

test "there's one notice, which has the latest link, fits the screen and closes" {
  (width, height) = each((1300, 800), (390, 844))
  tower = Building { kind: :tower, width: 12, height: 30, depth: 6 }
  largest = Design {
    greeting: "𐐀".repeat(max_greeting),
    buildings: List.filled(max_buildings, tower),
  }

  var city = each(City.old_town.design(), largest)
  tab = open_tab("/")
  tab.type("Opening", "90")
  tab.resize(width, height)
  show(tab, city)
  tab.click("Copy link")
  expect_notice(tab, city, width, height)
  tab.type("Height", "72")
  city.buildings[0].height = 72
  tab.click("Copy link")
  expect_notice(tab, city, width, height)
  tab.click("Dismiss")
  expect tab.count(notice) == 0
}
