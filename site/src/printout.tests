import test_tabs { BrowserTab, css, open_tab, role }
import ./building { Building }
import ./card { Card }
import ./cities { City }
import ./design { Design, max_greeting }
import ./helpers { choose, open_one_tower, set, show, switches_on }
import ./paper_model { expect_card_of }
import ./tracing { trace, trace_file }

with test_tabs

const millimeter = 96.0 / 25.4  // In pixels.
const edge = "M0 0H178V254H0Z"
const sides = "M107 139L107 97M131 139L131 97"

fn printed(tab: BrowserTab, stroke: Str, attribute: Str = "d") -> Text {
  tab.attribute(css(".printout [data-lines={stroke}]"), attribute) else ""
}

test "a block is two slits, two inward folds 30 + 12 mm apart, and an outward one between" {
  tab = open_one_tower()
  expect printed(tab, "cut") == edge + sides
  expect printed(tab, "outward") == "M107 109L131 109"
  expect printed(tab, "inward") == "M0 127L107 127M107 139L131 139M107 97L131 97M131 127L178 127"
  expect Set.of(
    Stroke.all.map(stroke => printed(tab, stroke.name, attribute: "stroke-dasharray"))
  ).size == 3
  tab.click(role(:tab, "Template"))
  expect tab.texts(css(".tally")) == ["178 × 254 mm · 2 slits · 0 shapes · 5 folds"]
}

test "a twin is cut across the middle, for as long as it's switched on" {
  tab = open_one_tower()
  tab.click("Mirror twin")
  expect printed(tab, "cut") == edge + "M47 139L47 97M71 139L71 97" + sides
  tab.click("Mirror twin")
  expect printed(tab, "cut") == edge + sides
}

test "a window is cut all round, and a gable is left joined and unfolded" {
  tab = open_one_tower()
  set(tab, [("Windows", "Square"), ("Window size", "12"), ("Roof", "Gables")])
  expect printed(tab, "cut")
    == edge + sides + "M113 130L113 118L125 118L125 130Z" + "M113 109L119 102L119 102L125 109"
  expect printed(tab, "outward") == "M107 109L113 109M125 109L131 109"
}

test "an omitted window is shown on the screen, and isn't printed" {
  tab = open_one_tower()
  set(tab, [("Width", "12"), ("Height", "18"), ("Windows", "Square"), ("Window size", "8")])
  tab.click(role(:tab, "Template"))
  expect tab.attribute(css(".omitted"), "d") == "M115 134L115 126L123 126L123 134"
  expect printed(tab, "cut") == edge + "M113 139L113 109M125 139L125 109"
  tab.click("Print on the back")
  expect tab.attribute(css(".omitted"), "d") == "M63 134L63 126L55 126L55 134"
}

test "the instructions explain the pale shapes only when something was omitted" {
  line = "The pale shapes were omitted, and won't be printed."
  tab = open_tab("/")
  tab.click(role(:tab, "Template"))
  expect tab.is_visible(line)
  choose(tab, "Castle")
  expect not tab.is_visible(line)
}

fn open_template_of(design: Design) -> BrowserTab {
  tab = open_tab("/")
  show(tab, design)
  tab.click(role(:tab, "Template"))
  tab
}

fn tints(tab: BrowserTab) -> Int {
  if tab.count(css(".tint")) == 0 { return 0 }
  (tab.attribute(css(".proof .tint"), "d") else "").split('Z').list().size
}

test "narrow places are tinted on the screen alone, until the button evens them out" {
  tower = Building { kind: :tower, width: 36, height: 90, depth: 24, parts: 3 }
  tab = open_template_of(Design { buildings: [tower] })
  expect tab.texts(css(".tally")) == ["178 × 254 mm · 6 slits · 0 shapes · 13 folds"]
  expect tints(tab) == 6 and tab.count(css(".printout .tint")) == 0
  expect tab.has_text(css(".leaflet"), "The green tint marks paper under 6 mm wide")
  tab.click("SVG for a cutting machine")
  expect trace_file(tab.downloads()[0].text(), :front).holes.is_empty()

  tab.click("Turn on Easy to cut")
  expect tab.texts(css(".tally")) == ["178 × 254 mm · 4 slits · 0 shapes · 9 folds"]
  expect tints(tab) == 0 and not tab.is_visible("Turn on Easy to cut")
  expect tab.is_focused(css(".leaflet"))
  expect tab.texts(css(".notes .changed")) == ["Evened out to be easy to cut."]
  expect ["Width", "Height", "Depth", "Tiers"].map(dial => tab.value(dial))
    == ["36", "90", "24", "3"]
  expect switches_on(tab) == ["Easy to cut"]
  tab.click("Undo")
  expect tints(tab) == 6
}

test "with nothing narrow, there's no tint and no button" {
  left = Building { kind: :tower, position: -36, width: 24, height: 45, depth: 15 }
  right = Building { ..left, position: 39, height: 48, depth: 18 }
  tab = open_template_of(Design { buildings: [left, right] })
  expect tints(tab) == 0 and not tab.is_visible("Turn on Easy to cut")
  expect not tab.has_text(css(".leaflet"), "tint")
  show(tab, Design { is_easy_to_cut: true, buildings: [left, right] })
  expect printed(tab, "cut") == edge + "M41 142L41 82M65 142L65 82M113 142L113 82M137 142L137 82"
}

test "the tint is mirrored on the back of the paper" {
  left = Building { kind: :tower, position: 12, width: 24, height: 45, depth: 15 }
  tab = open_template_of(Design { card: :a6, buildings: [left, Building { ..left, position: 39 }] })
  expect tab.attribute(css(".tint"), "d") == "M98 120L98 60L101 60L101 120"
  tab.click("Print on the back")
  expect tab.attribute(css(".tint"), "d") == "M50 120L50 60L47 60L47 120"
}

test "a tower as tall as the card allows isn't tinted, and is 3 mm lower if it's easy to cut" {
  tower = Building { kind: :tower, width: 24, height: 120, depth: 24 }
  tab = open_template_of(Design { card: :a6, buildings: [tower] })
  expect tab.texts(css(".notes .changed")) == ["Lowered by 42 mm to stay inside the shut card."]
  expect tints(tab) == 0 and not tab.is_visible("Turn on Easy to cut")
  expect not tab.has_text(css(".leaflet"), "tint")
  show(tab, Design { card: :a6, is_easy_to_cut: true, buildings: [tower] })
  expect tints(tab) == 0
  expect tab.texts(css(".notes .changed")) == ["Lowered by 45 mm to stay inside the shut card."]
}

test "a sliver that's evened away leaves a blank sheet" {
  terrace = Building { kind: :terrace, position: 57, width: 12, height: 30, depth: 12 }
  tab = open_template_of(Design { card: :square, buildings: [terrace] })
  tab.click("Turn on Easy to cut")
  expect tab.texts(css(".tally")) == ["124 × 248 mm · 0 slits · 0 shapes · 1 fold"]
  expect tab.texts(css(".notes li")) == ["Too small to cut easily."]
}

test "on the back, the template is mirrored, its folds swap, and it has no greeting" {
  tab = open_one_tower()
  tab.click(role(:tab, "Template"))
  expect tab.texts(css(".proof .greeting")) == ["Wish you were here"]
  tab.click("Print on the back")
  expect printed(tab, "cut") == edge + "M71 139L71 97M47 139L47 97"
  expect printed(tab, "inward") == "M71 109L47 109"
  expect tab.count(css(".greeting")) == 0
}

test "the download has the printout's lines, at their true size" {
  tab = open_one_tower()
  tab.click(role(:tab, "Template"))
  if each(false, true) { tab.click("Print on the back") }
  tab.click("SVG for a cutting machine")
  file = tab.downloads()[0].text()
  expect file.contains(`width="178mm" height="254mm"`) and file.contains(`viewBox="0 0 178 254"`)
  for stroke in Stroke.all {
    expect file.contains("\"{stroke.dashes}\" d=\"{printed(tab, stroke.name)}\"")
  }
}

test "a printout has only the template, at its true size" {
  tab = open_one_tower()
  expect tab.is_visible("Print template") and not tab.is_visible(css(".printout"))
  tab.set_printing(true)
  expect not tab.is_visible("Print template")
  box = tab.bounding_box(css(".printout svg"))
  expect [box.width, box.height].map(pixels => (pixels * 25.4 / 96.0).to_fixed(1))
    == ["180.0", "265.0"]
  expect tab.attribute(css(".printout svg"), "viewBox") == "-1 -1 180 265"
  expect tab.attribute(css(".printout .ruler"), "d") == "M0 7v1.5h50v-1.5"
}

test "the printout and the download each fold into the city, on every card and either side" {
  set_time_limit(120s)
  is_easy_to_cut = each(false, true)
  tab = open_tab("/")
  tab.click(role(:tab, "Template"))
  for side in Side.all {
    if side == :back { tab.click("Print on the back") }
    for card in Card.all {
      // This city is lopsided, and has windows, doorways and crowns.
      design = Design { ..City.hill_village.design(), card, is_easy_to_cut }
      show(tab, design)
      on_paper = trace(printed(tab, "cut"), printed(tab, "outward"), printed(tab, "inward"), side)
      expect Set.of(on_paper.holes.map(hole => hole.role)).size == 3
      expect_card_of(design, on_paper)
      tab.click("SVG for a cutting machine")
      expect trace_file(tab.downloads().last()?.text() else "", side) == on_paper
    }
  }
}

test "each kind of line is printed as its key and the instructions show it" {
  tab = open_one_tower()
  tab.click(role(:tab, "Template"))
  expect tab.texts(css(".leaflet strong")) == ["Cut", "Fold outward", "Fold inward"]
  expect tab.texts(css(".proof .key"))[..3] == ["Cut", "Fold outward", "Fold inward"]
  inks = [
    ("cut", "#1a1a1a", "none"),
    ("outward", "#d1342b", "1.2 0.5 0.25 0.5"),
    ("inward", "#1f63c6", "0.5 0.6"),
  ]
  for i, (name, color, dashes) in inks {
    for path in [
      ".printout [data-lines={name}]",
      ".printout g path:nth-child({2 * i + 1})",
      ".leaflet li:nth-child({i + 3}) path",
    ] {
      expect tab.attribute(css(path), "stroke") == color
      expect tab.attribute(css(path), "stroke-dasharray") == dashes
    }
  }
}

test "the instructions say to score both kinds of fold" {
  tab = open_template_of(Design { buildings: [] })
  expect tab.texts(css(".leaflet li"))[1].starts_with("Score both kinds of fold")
}

test "the zoom buttons are clear of the sheet, however far it's zoomed in" {
  tab = open_template_of(City.old_town.design())
  (width, height) = each((1280, 800), (900, 700), (360, 740))
  tab.resize(width, height)
  tab.click("Zoom in")
  expect tab.is_enabled("Show all")
  (frame, proof) = (tab.bounding_box(css(".zoomable-frame")), tab.bounding_box(css(".proof")))
  for button in tab.bounding_boxes(css(".proof button")) {
    expect frame.y + frame.height <= button.y and button.y + button.height <= proof.y + proof.height
  }
}

test "every sheet is printed whole at its true size, within the margins of A4 and Letter" {
  tab = open_tab("/")
  tab.set_printing(true)
  for (card, width, height) in [
    (Card.large, 178.0, 254.0),
    (:a6, 148.0, 210.0),
    (:square, 124.0, 248.0),
  ] {
    show(tab, Design { card, buildings: [] })
    page = tab.bounding_box(css(".printout svg"))
    sheet = tab.bounding_box(css(".printout [data-lines=cut]"))
    expect (sheet.width / millimeter - width).abs() < 0.05
    expect (sheet.height / millimeter - height).abs() < 0.05
    expect page.x < sheet.x and sheet.x + sheet.width < page.x + page.width
    expect page.y < sheet.y and sheet.y + sheet.height < page.y + page.height
    expect page.width / millimeter <= 210.0 - 12.0 and page.height / millimeter <= 279.4 - 12.0
  }
}

test "a greeting of any width is printed on the sheet, and clear of the deepest building" {
  set_time_limit(120s)
  deepest = Building { kind: :terrace, width: 162, height: 12, depth: 78 }
  widest = ["W", "n", "Щ", "🎉", "⭐"].map(letter => letter.repeat(max_greeting))
  margin = 3.0 * millimeter
  tab = open_tab("/")
  tab.set_printing(true)
  for card in Card.all {
    for greeting in widest + ["Ångström jumps", "🎉".repeat(18)] {
      show(tab, Design { card, greeting, buildings: [deepest] })
      expect tab.texts(css(".printout .greeting")) == [greeting]
      words = tab.bounding_box(css(".printout .greeting"))
      sheet = tab.bounding_box(css(".printout [data-lines=cut]"))
      folds = tab.bounding_box(css(".printout [data-lines=inward]"))
      expect words.width > sheet.width / 4.0
      expect sheet.x + margin <= words.x and words.x + words.width + margin <= sheet.x + sheet.width
      expect folds.y + folds.height < words.y
      expect words.y + words.height + margin <= sheet.y + sheet.height
    }
  }
}
