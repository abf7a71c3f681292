import json
import test_tabs { BrowserTab, css, open_blank_tab, role }
import ./design { Design }
import ./link

with test_tabs

// Opens a link to a city that's also among the earlier ones. Returns the way that its greeting runs
// in the field, the preview, the template, the printout and the list of earlier cities.
fn directions(code: Str) -> List<Text?> {
  city = link.decode(code) else panic("{code} isn't a city")
  tab = open_blank_tab()
  tab.store(:local, "earlier_cities", json.encode([city]))
  tab.visit("/#{code}")
  tab.click("Paper and greeting")
  var found: List<Text?> = [tab.attribute("Greeting", "dir")]
  found.push(tab.attribute(css(".preview .greeting"), "direction"))
  tab.click(role(:tab, "Template"))
  found += [".proof", ".printout"].map(part => tab.attribute(css("{part} .greeting"), "direction"))
  tab.click("Start from")
  found.push(tab.attribute(css(".earlier-city small"), "dir"))
  found
}

test "a greeting in Hebrew or Arabic runs right to left, unless a Latin letter comes first" {
  (code, way) = each(
    ("AAADAA7XnteW15wg15jXldeRIQ", "rtl"),          // This is Hebrew, and then "!".
    ("AAADABDYudmK2K8g2LPYudmK2K8h", "rtl"),        // This is Arabic.
    ("AAADABE0MCDXnteW15wg15jXldeRIQ", "rtl"),      // This has "40" before the Hebrew.
    ("AAADABRBbm5hLCDXnteW15wg15jXldeRIQ", "ltr"),  // This has "Anna," before it.
    ("AAADAA9IYXBweSBiaXJ0aGRheSE", "ltr"),         // This is "Happy birthday!".
  )
  expect directions(code) == List.filled(5, some(Text(way)))
}
