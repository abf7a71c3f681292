import test_tabs { BrowserTab, css, open_tab, role }
import ./building { Building }
import ./cutout { Cutout }
import ./design { Design }
import ./link
import ./plan { Plan }
import ./tracing { trace_file }

// Each cutout's left, right, sill and top, as the card stands.
pub fn standing(cutouts: [Cutout]) -> List<(Int, Int, Int, Int)> {
  cutouts.map(cutout => (cutout.left, cutout.right, cutout.low + cutout.front, cutout.top()))
}

pub fn easy_plan(buildings: List<Building>) -> Plan {
  Plan(Design { is_easy_to_cut: true, buildings })
}

pub fn set(tab: BrowserTab, settings: [(Str, Str)]) {
  for (label, setting) in settings { tab.type(label, setting) }
}

// A page with just a plain tower. It's 30 mm high and 12 deep, and runs from 18 to 42 mm right of
// the middle of a sheet that's 178 by 254.
pub fn open_one_tower() -> BrowserTab {
  tab = open_tab("/")
  tab.type("Opening", "90")
  while tab.texts(css(".picker button")).first() is some(name) { tab.click("Remove {name}") }
  tab.click("Add tower")
  set(tab, [("Tiers", "1"), ("Roof", "Flat"), ("Windows", "None")])
  set(tab, [("Height", "30"), ("Depth", "12"), ("Width", "24"), ("Position", "30")])
  tab
}

pub fn show(tab: BrowserTab, design: Design) { tab.visit("/#{link.encode(design)}") }

// The code of the link that's in these words.
pub fn code_in(words: Str) -> Text { (words.cut('#').1 else "").cut(' ').0 }

pub fn copy_code(tab: BrowserTab) -> Text {
  tab.click("Copy link")
  code_in(tab.copied() else panic("no link was copied"))
}

// The city that's on the screen.
pub fn shown_city(tab: BrowserTab) -> Design {
  link.decode(copy_code(tab)) else panic("the link that was copied is damaged")
}

pub fn choose(tab: BrowserTab, item: Str) {
  tab.click("Start from")
  tab.click(item)
}

pub fn earlier_cities(tab: BrowserTab) -> List<Text> {
  tab.click("Start from")
  names = tab.texts(css(".earlier-city .name"))
  tab.press("escape")
  names
}

// What the Template tab counts, after the size of the sheet.
pub fn tally(tab: BrowserTab) -> Text {
  tab.click(role(:tab, "Template"))
  tab.texts(css(".tally"))[0].cut_text(" mm · ").1 else panic("the tally has no size")
}

// The selected building's warnings.
pub fn warnings(tab: BrowserTab) -> List<Text> {
  tab.click("Buildings")
  tab.texts(css(".notes .changed"))
}

pub const switches: List<Text> = ["Moon", "Easy to cut"]

pub fn flip(tab: BrowserTab, switch: Str) {
  tab.click("Paper and greeting")
  tab.click(switch)
}

pub fn switches_on(tab: BrowserTab) -> List<Text> {
  tab.click("Paper and greeting")
  switches.filter(switch => tab.is_checked(switch))
}

pub fn download(tab: BrowserTab) -> Text {
  tab.click(role(:tab, "Template"))
  tab.click("SVG for a cutting machine")
  tab.downloads().last()?.text() else panic("nothing was downloaded")
}

pub fn slit_places(tab: BrowserTab) -> List<Int> {
  trace_file(download(tab), :front).slits.map(slit => slit.x)
}
