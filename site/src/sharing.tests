import random
import test_tabs { BrowserTab, css, open_tab }
import ./building { Building }
import ./cities { City }
import ./design { Design }
import ./helpers { copy_code, earlier_cities }
import ./link

with test_tabs

// A friend, whose own first tower is 72 mm high, follows a link to a city where it's 45.
fn friend_with_link() -> BrowserTab {
  sender = open_tab("/")
  sender.type("Height", "45")
  code = copy_code(sender)
  friend = open_tab("/", browser: "friend")
  friend.type("Height", "72")
  friend.visit("/#{code}")
  friend
}

test "a link shows its city, and leaves the friend's own alone" {
  friend = friend_with_link()
  expect friend.value("Height") == "45" and friend.is_disabled("Undo")
  friend.press("ctrl+z")
  friend.click("Back to my city")
  expect friend.value("Height") == "72" and friend.count(css(".link-notice")) == 0
}

test "changing a linked city saves it, and Undo still leads back to the friend's own" {
  friend = friend_with_link()
  friend.type("Depth", "30")
  expect friend.address() == "/"
  expect open_tab("/", browser: "friend").value("Height") == "45"
  friend.click("Undo")
  expect (friend.value("Height"), friend.value("Depth")) == ("45", "24")
  friend.click("Undo")
  expect friend.value("Height") == "72"
}

test "a city that a link replaced in another tab can be brought back" {
  own = open_tab("/")
  own.type("Height", "72")
  other = open_tab("/#{link.encode(City.castle.design())}")
  other.type("Depth", "30")
  other.close()
  expect own.value("Height") == "93" and own.is_disabled("Undo")
  own.click("Start from")
  own.click("My earlier city 1")
  expect own.value("Height") == "72"
}

test "a city is kept once however often it's replaced, and the sample isn't kept" {
  tab = open_tab(link_to(6))
  tab.type("Height", "9")
  expect earlier_cities(tab).is_empty()
  for _ in 0..2 {
    tab.visit(link_to(6))
    tab.type("Height", "9")
  }

  expect earlier_cities(tab) == ["My earlier city 1"]
}

type Step = adjust | take_link | look_at_link | bring_back | undo | reload

// Each city is one tower, and no two have the same height.
fn link_to(height: Int) -> Text {
  tower = Building { kind: :tower, width: 12, height, depth: 6 }
  "/#{link.encode(Design { buildings: [tower] })}"
}

// The heights of the saved city, and of all that a new tab can bring back.
fn heights_on_offer() -> List<Text> {
  tab = open_tab("/")
  var heights: List<Text> = [tab.value("Height")]
  for name in earlier_cities(tab) {
    tab.click("Start from")
    tab.click(name)
    heights.push(tab.value("Height"))
  }

  heights
}

test "whatever two tabs do, no city is lost to a link or to one that's brought back" {
  set_time_limit(120s)
  var dice = random.new(each(0..4))
  first = open_tab(link_to(6))
  first.type("Height", "9")
  tabs = [first, open_tab("/")]
  var replaced = List<Text>()
  for height in 12..=120 by 3 {
    tab = tabs[dice.below(2)]
    before = tab.value("Height")
    match Step.all[dice.below(Step.all.size)] {
      :adjust => tab.type("Height", "{height}")
      :take_link => {
        tab.visit(link_to(height))
        tab.type("Depth", "9")
        replaced.push(before)
      }
      :look_at_link => {
        tab.visit(link_to(height))
        tab.click("Back to my city")
        expect tab.value("Height") == before
      }
      :bring_back => if earlier_cities(tab).last() is some(name) {
        tab.click("Start from")
        tab.click(name)
        replaced.push(before)
      }
      :undo => tab.press("ctrl+z")
      :reload => tab.reload()
    }
  }

  for tab in tabs { tab.close() }
  on_offer = heights_on_offer()
  expect replaced.size > 0 and replaced.all(height => on_offer.has(height))
}

test "a damaged link says so" {
  tab = open_tab("/#AAADBR")
  expect tab.has_text(css(".link-notice"), "That link is damaged") and tab.value("Height") == "90"
}
