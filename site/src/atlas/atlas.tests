import test_tabs { BrowserTab, css, open_tab, role, wait }
import ../helpers/looking { bright_districts, drawn_customs }
import ../helpers/playing { guess, stroll, wake }
import ../invention/country { invent }
import ../rules/grid { Bearing }
import ./plates

with test_tabs

test "on every plate, each district is tinted and marked as the legend shows its recorded custom" {
  tab = open_tab("/?country=7")
  for plate in Topic.all {
    tab.click(role(:tab, plate.title))
    for tint in 0..4 {
      label = tab.texts(css(".entry.tint-{tint} .caption"))[0]
      keepers = invent(7).districts.filter(it => it.custom(plate).label() == label)
      expect tab.count(css(".district.tint-{tint}")) == keepers.size > 0
      symbol = tab.attribute(css(".entry.tint-{tint} .caption path"), "d") else ""
      expect tab.texts(css(".lettering:has(.symbol[d='{symbol}'])")) == keepers.map(it => it.name)
      for district in keepers {
        expect tab.count(css(".district.tint-{tint}[aria-label={district.name}]")) == 1
      }
    }
  }
}

test "the map has each recorded river and range once" {
  tab = open_tab("/?country=7")
  both_sides = invent(7).districts.flat_map(it => Bearing.all.map(side => it.borders.toward(side)))
  expect tab.count(css(".map .river")) * 2 == both_sides.count(it => it == :river)
  expect tab.count(css(".map .peak")) / 2 == both_sides.count(it => it == :mountains)
}

test "the legend pictures the custom that it names" {
  tab = open_tab("/?country=7")
  for history in invent(7).histories {
    tab.click(role(:tab, history.custom.topic().title))
    expect drawn_customs(tab, ".entry.tint-{plates.tint(invent(7), history.custom)}")
      == [history.custom]
  }
}

test "ticks and crosses fade districts until they're rubbed out" {
  tab = open_tab("/?country=7")
  tab.click("Roofs")
  tab.click("Upswept eaves")
  tab.click("Fences")
  tab.click("Slanted poles")
  expect bright_districts(tab) == ["Gileth", "Wyna", "Queneth"]

  tab.click("Cross out")
  tab.click("Wyna")
  expect bright_districts(tab) == ["Gileth", "Queneth"]
  expect tab.is_visible("Your marks leave 2 of 44 districts.")
  expect tab.count(css(".cross")) == 1 and tab.count(css(".pin")) == 0

  tab.click("Rub them out")
  expect bright_districts(tab).size == 44 and tab.count(css(".cross")) == 0
}

test "the pin can be moved by pointer or keyboard, even when the map is zoomed" {
  tab = open_tab("/?country=7")
  expect not tab.bounding_box("Zoom in").overlaps(tab.bounding_box(css(".map")))
  expect tab.is_disabled("Pin a district to guess")
  tab.click("Wyna")
  expect tab.is_enabled("She woke in Wyna")
  tab.press_in("Ulia", "enter")
  expect tab.is_enabled("She woke in Ulia") and tab.count(css(".pin")) == 1

  tab.click("Zoom in")
  tab.click("Melney")
  expect tab.is_enabled("She woke in Melney")
  tab.drag("Ummar", "Queneth")
  expect tab.is_enabled("She woke in Melney")
}

test "the answer is in view, even if she zoomed in on another part of the map to guess" {
  tab = open_tab("/?country=7")
  tab.click("Zoom in")
  tab.click("Zoom in")
  tab.click("Ummar")
  expect not tab.bounding_box("Kireth").overlaps(tab.bounding_box(css(".zoomable-frame")))

  tab.click("She woke in Ummar")
  expect tab.bounding_box(css(".home")).overlaps(tab.bounding_box(css(".zoomable-frame")))
}

test "customs spread from their birthplaces, and cross open country before a river" {
  tab = open_tab("/?country=7")
  tab.click("Roofs")
  tab.click("Watch them spread")
  expect tab.is_visible("Year 0") and tab.count(css(".unreached")) == 40
  expect tab.texts(css(".lettering:has(.birthplace)")) == ["Halney", "Valeth", "Salney", "Kelia"]

  // Garis and Ulia both border Halney, but Ulia is over the river.
  wait(800ms)
  expect tab.is_visible("Year 10") and tab.count(css(".unreached[aria-label=Garis]")) == 0
  expect tab.count(css(".unreached[aria-label=Ulia]")) == 1

  tab.click("Crops")
  expect tab.is_visible("Watch them spread") and tab.count(css(".unreached")) == 0
}

test "each morning, the atlas opens at the first thing that she sees" {
  tab = open_tab("/?country=7")
  expect tab.texts(css("[role=tab][aria-selected=true]")) == ["Fences"]
  guess(tab, "Kireth")
  tab.click("Next morning")
  expect tab.texts(css("[role=tab][aria-selected=true]")) == ["Roofs"]
}

test "she can't guess until the next scene has come into view" {
  tab = open_tab("/?country=7")
  tab.click("Wyna")
  tab.click("Walk east")
  expect tab.is_disabled("She woke in Wyna")
  wait(2s)
  expect tab.is_enabled("She woke in Wyna")
}

test "on a small phone, the legend still shows the symbol for sunflowers" {
  tab = open_tab("/?country=15")
  tab.resize(320, 640)
  tab.click("Crops")
  symbol = tab.bounding_box(css("[aria-label=Sunflowers] .caption svg"))
  expect symbol.x >= tab.bounding_box("Sunflowers").x
}

test "at any width, every custom's symbol and name fit inside its entry in the legend" {
  set_time_limit(120s)
  numbers = [1, 12]
  expect Set.of(numbers.flat_map(number => invent(number).histories.map(it => it.custom))).size
    == 24

  tab = open_tab("/?country={each(numbers)}")

  // The atlas is narrowest on a phone, and just after each change of layout.
  for width in [320, 360, 577, 897] {
    tab.resize(width, 800)
    for plate in Topic.all {
      tab.click(role(:tab, plate.title))
      expect not tab.overflows_horizontally(css(".entry, .caption"))
      entries = tab.bounding_boxes(css(".entry"))
      for i, symbol in tab.bounding_boxes(css(".caption svg")) { expect symbol.x > entries[i].x }
    }
  }
}

test "a tick stops the spread, so that the map fades at once" {
  tab = wake(4242, 4)
  stroll(tab, [:west, :west])
  (label, left) = each(("The shore to the west", 10), ("Upswept eaves", 21))
  tab.click("Roofs")
  tab.click("Watch them spread")
  expect tab.is_visible("Year 0")
  tab.click(label)
  expect tab.is_visible("Watch them spread") and tab.count(css(".unreached")) == 0
  expect bright_districts(tab).size == left

  // Other moves let it play on.
  tab.click("Watch them spread")
  tab.click("Quenia")
  expect tab.is_visible("Year 0")
}

test "a cross stops the spread too" {
  tab = wake(4242, 1)
  for label in ["Cross out", "Watch them spread"] { tab.click(label) }
  expect tab.is_visible("Year 0")
  tab.click("Zelen")
  expect tab.is_visible("Watch them spread") and tab.count(css(".unreached")) == 0
  expect bright_districts(tab).size == 43 and tab.is_visible("Your marks leave 43 of 44 districts.")
}

test "a picked clue stops the spread, even if it's the one that was showing" {
  tab = wake(4242, 1)
  stroll(tab, [:south, :south])
  guess(tab, "Alwen")
  (card, left) = each((1, 21), (3, 7))
  tab.click("Watch them spread")
  expect tab.is_visible("Year 0") and bright_districts(tab).size == 44
  tab.click(css("li:nth-child({card}) .clue"))
  expect tab.is_visible("Watch them spread") and bright_districts(tab).size == left
}

test "in country 4242, no peak touches a name" {
  tab = open_tab("/?country=4242")
  tab.resize(1280, 800)
  peaks = tab.bounding_boxes(css(".peak"))
  names = tab.texts(css(".name"))
  expect peaks.size > 0 and names.has("Arddal")
  for i, box in tab.bounding_boxes(css(".name")) {
    if peaks.any(peak => peak.overlaps(box)) { panic("a peak touches {names[i]}") }
  }
}

// A name lets the pointer through to whichever district is under it.
fn click_name(tab: BrowserTab, name: Str) {
  frame = css(".zoomable-frame")
  (box, map) = (tab.bounding_box(css(".name", text: name)), tab.bounding_box(frame))
  tab.point_at(frame, box.x + box.width / 2.0 - map.x, box.y + box.height / 2.0 - map.y)
  tab.pointer_down()
  tab.pointer_up()
  wait(1s)
}

test "in country 2865, a click on the middle of Nevney or Lormar pins it" {
  tab = open_tab("/?country=2865")
  tab.resize(1280, 800)
  names: List<Text> = ["Nevney", "Lormar"]
  for name in names {
    click_name(tab, name)
    expect tab.texts(css(".declare")) == ["She woke in {name}"]
  }
}
