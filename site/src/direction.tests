import json
import test_tabs { BrowserTab, css, open_blank_tab, role }
import ./design { Design }
import ./link

// Opens a link to a city that's also among the earlier ones. Returns the way that its greeting runs
// in the field, the preview, the template, the printout and the list of earlier cities.
fn directions(code: Str) -> List<Text?> {
  city = link.decode(code) else panic("{code} isn't a city")
  tab = open_blank_tab()
  tab.store(:local, "earlier_cities", json.encode([city]))
  tab.visit("/#{code}")
  tab.click("Paper and greeting")
  var found: List<Text?> = [tab.attribute("Greeting", "dir")]
  found.push(tab.attribute(css(".preview .greeting"), "direction"))
  tab.click(role(:tab, "Template"))
  found += [".proof", ".printout"].map(part => tab.attribute(css("{part} .greeting"), "direction"))
  tab.click("Start from")
  found.push(tab.attribute(css(".earlier-city small"), "dir"))
  found
}

test "a greeting in Hebrew or Arabic runs right to left, unless a Latin letter comes first"
    with test_tabs {
  (code, way) = each(
    ("AAADAA7XnteW15wg15jXldeRIQ", "rtl"),          // This is Hebrew, and then "!".
    ("AAADABDYudmK2K8g2LPYudmK2K8h", "rtl"),        // This is Arabic.
    ("AAADABE0MCDXnteW15wg15jXldeRIQ", "rtl"),      // This has "40" before the Hebrew.
    ("AAADABRBbm5hLCDXnteW15wg15jXldeRIQ", "ltr"),  // This has "Anna," before it.
    ("AAADAA9IYXBweSBiaXJ0aGRheSE", "ltr"),         // This is "Happy birthday!".
  )
  expect directions(code) == List.filled(5, some(Text(way)))
}

// Browsers give a direction to many of these, such as a flag or an Arabic question mark.
table Sign         | text: Str {
  digits           | "40"
  arabic_digit     | "\u{664}"
  devanagari_digit | "\u{96a}"
  nko_digit        | "\u{7c4}"
  space            | " "
  bracket          | "("
  arabic_question  | "\u{61f}"
  hebrew_hyphen    | "\u{5be}"
  danda            | "\u{964}"
  unseen_mark      | "\u{200f}"
  party            | "🎉"
  flag             | "\u{1f1ee}\u{1f1f1}"
  congratulations  | "\u{3297}\u{fe0f}"
  information      | "\u{2139}\u{fe0f}"
}

table Letter  | text: Str   | way: Str {
  latin       | "A"         | "ltr"
  cyrillic    | "Щ"         | "ltr"
  armenian    | "\u{586}"   | "ltr"
  devanagari  | "\u{905}"   | "ltr"
  han         | "祝"        | "ltr"
  wide_latin  | "\u{ff21}"  | "ltr"
  hebrew      | "\u{5de}"   | "rtl"
  arabic      | "\u{639}"   | "rtl"
  thaana      | "\u{780}"   | "rtl"
  nko         | "\u{7ca}"   | "rtl"
  wide_hebrew | "\u{fb21}"  | "rtl"
  arabic_form | "\u{fefb}"  | "rtl"
  rohingya    | "\u{10d00}" | "rtl"
  adlam       | "\u{1e900}" | "rtl"
}

type Signs = List<Sign> where it.size <= 4
type Letters = List<Letter> where it.size <= 4

test "any greeting runs the way of its first letter, or left to right if it has none" (
  before: Signs,
  letters: Letters,
  after: Signs,
) {
  pieces = before.map(sign => sign.text) + letters.map(letter => letter.text)
  greeting = (pieces + after.map(sign => sign.text)).join("")
  expect direction_of(greeting).name == (letters.first()?.way else "ltr")
}

test "the page goes by a greeting's first letter everywhere, and not by the browser's rule"
    with test_tabs {
  sign = each(Sign.all)
  for (letter, way) in [("", "ltr"), ("A", "ltr"), (Letter.hebrew.text, "rtl")] {
    expect directions(link.encode(Design { greeting: "{sign.text}{letter}!", buildings: [] }))
      == List.filled(5, some(Text(way)))
  }
}
