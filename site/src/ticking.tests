// Ticking the pages of the notebook, in country 4242.
import test_tabs { BrowserTab, css, open_blank_tab, open_tab, role, wait }
import ./helpers/journals { save }
import ./helpers/looking { bright_districts, outlined_districts }
import ./helpers/playing { guess, stroll, tick, wake }
import ./helpers/walks { home, open_country, round_to_the_bridge, south, three_miles_south }
import ./invention/country { invent }

with test_tabs

fn picked_page(tab: BrowserTab) -> List<Text> { tab.texts(css(".page-picker [aria-pressed=true]")) }

// The ticks that are shown by the sketches on a page.
fn ticked_in_notebook(tab: BrowserTab, page: Str) -> List<Text> {
  tab.texts(css(".page[aria-label='{page}'] :is(.tick, [aria-pressed=true])"))
}

fn checked_plates(tab: BrowserTab) -> List<Text> { tab.texts(css("[role=tab]:has(svg)")) }

fn ticked_in_legend(tab: BrowserTab) -> List<Text> {
  tab.texts(css(".entry[aria-pressed=true] .caption"))
}

test "a tick on another page is about the neighbor, and is false where that would be sea" {
  tab = three_miles_south()
  tick(tab, south, "Crops", "Hops")
  left = bright_districts(tab)
  expect left.size == 21 and left.has("Garis") and not left.has("Hesmar")
  growers = invent(4242).districts.filter(it => it.name == "Garis" or it.name == "Hesmar")
  expect growers.map(it => it.crop) == [:vines, :hops]

  expect outlined_districts(tab).is_empty()
  tab.click("Calmar")
  expect outlined_districts(tab) == ["Hesmar"]
  tab.click("Hesmar")
  expect outlined_districts(tab).is_empty() and tab.is_enabled("She woke in Hesmar")

  tick(tab, south, "Fences", "Pickets")
  expect bright_districts(tab).is_empty()
  expect tab.is_visible("No district is left, so a mark must be wrong.")

  tab.click(role(:button, home))
  expect outlined_districts(tab).is_empty()
  tab.click("Rub them out")
  expect bright_districts(tab).size == 44
}

test "the legend and the check marks are for the page that's picked" {
  tab = three_miles_south()
  tick(tab, home, "Crops", "Hops")
  tick(tab, home, "Fences", "Slanted poles")
  tab.click(role(:button, south))
  expect picked_page(tab) == [south]
  expect ticked_in_legend(tab).is_empty() and checked_plates(tab).is_empty()

  tab.click("Pickets")
  tab.click("Wattle")
  expect ticked_in_legend(tab) == ["Wattle"] and checked_plates(tab) == ["Fences"]

  tab.click(role(:button, home))
  expect ticked_in_legend(tab) == ["Slanted poles"] and checked_plates(tab) == ["Crops", "Fences"]
}

test "a sketch picks its page, walking keeps the pick, and a reload doesn't" {
  tab = wake(4242, 1)
  stroll(tab, [:south, :south, :south])
  expect picked_page(tab) == [home]
  tab.click("Look up Hedgerows")
  stroll(tab, [:north, :north])
  expect picked_page(tab) == [south]
  tab.click("Look up Upswept eaves")
  expect picked_page(tab) == [home]

  tab.click(role(:button, south))
  tab.reload()
  expect picked_page(tab) == [home]
}

test "a new morning begins at where she woke, even once it has the same pages" {
  tab = wake(4242, 4)
  stroll(tab, [:south, :south, :south])
  tab.click(role(:button, south))
  guess(tab, "Quenia")
  tab.click("Next morning")
  stroll(tab, [:south, :south, :south])
  expect tab.texts(css(".page-picker button")) == [home, south] and picked_page(tab) == [home]
}

test "the pick falls back to where she woke if its page is gone" {
  tab = wake(4242, 1)
  stroll(tab, [:south, :south, :south])
  tab.click(role(:button, south))
  save(tab, [])
  expect tab.texts(css(".page-picker button")) == [home] and picked_page(tab) == [home]
}

test "four pages fit a phone, and leave the whole atlas in view on a laptop" {
  set_time_limit(120s)
  tab = round_to_the_bridge()
  for width in [320, 577, 897] {
    tab.resize(width, 800)
    expect not tab.overflows_horizontally(css("html, .atlas"))
  }

  for (width, height) in [(1280, 720), (1280, 800), (1440, 800), (1920, 950)] {
    tab.resize(width, height)
    expect tab.bounding_box(css(".masthead")).height + tab.bounding_box(css(".atlas")).height
      <= F64(height)
  }
}

test "a border and a neighbor settle what her own customs can't, and the ticks survive a reload" {
  tab = three_miles_south()
  tick(tab, home, "Fences", "Slanted poles")
  tick(tab, home, "Crops", "Hops")
  expect bright_districts(tab).size == 15
  tab.click(open_country)
  expect bright_districts(tab).size == 7

  tab.click(css(".abroad .note", text: "A fence"))
  tab.click("Wattle")
  for _ in 0..2 {
    expect bright_districts(tab) == ["Calmar"]
    expect ticked_in_notebook(tab, home) == ["Slanted poles", "Hops", open_country]
    expect ticked_in_notebook(tab, south) == ["Wattle"]
    tab.reload()
    expect picked_page(tab) == [home]
  }
}

test "pressing a border's sketch ticks and unticks it" {
  tab = wake(4242, 4)
  stroll(tab, [:west, :west])
  tab.click("The shore to the west")
  expect bright_districts(tab).size == 10
  tab.click("The shore to the west")
  expect bright_districts(tab).size == 44 and ticked_in_notebook(tab, home).is_empty()
}

test "a wrong tick looks like a right one, and one that answers no sketch shows on none" {
  tab = three_miles_south()
  tick(tab, home, "Roofs", "Bell gables")
  expect tab.count(css(".tick")) == 0

  fence = each("Wattle", "Pickets")
  tick(tab, south, "Fences", fence)
  expect tab.texts(css(".abroad li:last-child .note[class='note plain'] > [class=tick]")) == [fence]
  expect tab.attribute(css(".note:has(.tick)"), "aria-description") == "Ticked: {fence}"
}

test "a page says so until she has entered its district" {
  tab = round_to_the_bridge()
  page = ".page[aria-label='{south}']"
  expect tab.texts(css("{page} .note")) == ["A river to the east"]
  expect tab.has_text(css(page), "She hasn't entered this district")
  expect tab.count(css(".unentered")) == 1

  tab.click("A river to the east")
  expect bright_districts(tab) == ["Garis"] and picked_page(tab) == [home]
  stroll(tab, [:west])
  expect tab.count(css(".unentered")) == 0
}

test "a tab that missed a tick has its own dropped, and catches up" {
  tab = three_miles_south()
  unmarked = tab.stored(:local, "journal") else panic("the walk wasn't saved")
  tick(tab, south, "Fences", "Wattle")
  marked = tab.stored(:local, "journal") else panic("the tick wasn't saved")
  tab.store(:local, "journal", unmarked)
  tab.store(:local, "journal", marked, is_heard: false)
  expect ticked_in_notebook(tab, south).is_empty()

  tab.click(open_country)
  expect ticked_in_notebook(tab, south) == ["Wattle"] and ticked_in_notebook(tab, home).is_empty()
  expect tab.stored(:local, "journal") == marked
}

test "two tabs that keep up share their ticks, but each has its own pick" {
  first = three_miles_south()
  second = open_tab("/?country=4242")
  tick(first, south, "Fences", "Wattle")
  second.click(open_country)
  expect ticked_in_notebook(first, home) == [open_country] and picked_page(first) == [south]
  expect ticked_in_notebook(second, south) == ["Wattle"] and picked_page(second) == [home]
}

test "the same marks fade the same districts, wherever she really woke" {
  tab = wake(4242, each(1, 5))
  stroll(tab, [:south, :south, :south])
  tick(tab, home, "Fences", "Slanted poles")
  tick(tab, home, "Crops", "Hops")
  tab.click(open_country)
  tick(tab, south, "Fences", "Wattle")
  expect bright_districts(tab) == ["Calmar"]
}

test "all the ticking can be done by keyboard" {
  tab = three_miles_south()
  tab.press_in(open_country, "space")
  tab.press_in(role(:button, south), "enter")
  tab.press("3")
  tab.press_in("Wattle", "space")
  expect tab.is_focused("Wattle")
  expect ticked_in_notebook(tab, home) == [open_country]
  expect ticked_in_notebook(tab, south) == ["Wattle"]

  tab.press_in("Look up Slanted poles", "enter")
  expect picked_page(tab) == [home]
}

test "on a phone, a border is ticked by a tap, and a custom's sketch brings up its page's legend" {
  set_time_limit(120s)
  three_miles_south().close()
  tab = open_blank_tab()
  tab.add_touch_screen()
  tab.resize(360, 640)
  tab.visit("/?country=4242")
  wait(2s)
  tab.tap(open_country)
  wait(1s)  // The next sketch scrolls to the same spot, where Stet would drop a double tap.
  tab.tap("Look up Wattle")
  wait(1s)
  for box in tab.bounding_boxes(css(".page-picker, .legend")) {
    expect 0.0 <= box.y and box.y + box.height <= 640.0
  }

  tab.tap("Wattle")
  expect ticked_in_notebook(tab, home) == [open_country]
  expect ticked_in_notebook(tab, south) == ["Wattle"]
}
