import test_tabs { BrowserTab, css, open_tab }
import ./cities { City }
import ./link

with test_tabs

// A friend, whose own first tower is 72 mm high, follows a link to a city where it's 45.
fn friend_with_link() -> BrowserTab {
  sender = open_tab("/")
  sender.type("Height", "45")
  sender.click("Copy link")
  (_, code) = (sender.copied() else "").cut('#')
  friend = open_tab("/", browser: "friend")
  friend.type("Height", "72")
  friend.visit("/#{code else ""}")
  friend
}

test "a link shows its city, and leaves the friend's own alone" {
  friend = friend_with_link()
  expect friend.value("Height") == "45" and friend.is_disabled("Undo")
  friend.press("ctrl+z")
  friend.click("Back to my city")
  expect friend.value("Height") == "72" and friend.count(css(".link-notice")) == 0
}

test "changing a linked city saves it, and Undo still leads back to the friend's own" {
  friend = friend_with_link()
  friend.type("Depth", "30")
  expect friend.address() == "/"
  expect open_tab("/", browser: "friend").value("Height") == "45"
  friend.click("Undo")
  expect (friend.value("Height"), friend.value("Depth")) == ("45", "24")
  friend.click("Undo")
  expect friend.value("Height") == "72"
}

test "a city that a link replaced in another tab can be brought back" {
  own = open_tab("/")
  own.type("Height", "72")
  other = open_tab("/#{link.encode(City.castle.design())}")
  other.type("Depth", "30")
  other.close()
  expect own.value("Height") == "93" and own.is_disabled("Undo")
  own.click("Start from")
  own.click("My earlier city 1")
  expect own.value("Height") == "72"
}

test "a damaged link says so" {
  tab = open_tab("/#AAADBR")
  expect tab.has_text(css(".link-notice"), "That link is damaged") and tab.value("Height") == "90"
}
