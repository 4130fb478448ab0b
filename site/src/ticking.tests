// Ticking the pages of the notebook, in country 4242.
import test_tabs { BrowserTab, css, role }
import ./invention/country { invent }
import ./looking { bright_districts, guess, outlined_districts, stroll, tick, wake }

with test_tabs

pub const home = "Where she woke"
pub const south = "1 district south"

// She wakes in Calmar, and ends in Hesmar.
pub fn three_miles_south() -> BrowserTab {
  tab = wake(4242, 5)
  stroll(tab, [:south, :south, :south])
  tab
}

// She wakes in Garis, and comes round to the bridge into Baris, with four pages in her notebook.
pub fn round_to_the_bridge() -> BrowserTab {
  tab = wake(4242, 3)
  stroll(tab, [:east, :east, :east, :east, :south, :south, :south, :south, :west, :west])
  tab
}

fn picked_page(tab: BrowserTab) -> List<Text> { tab.texts(css(".page-picker [aria-pressed=true]")) }

fn checked_plates(tab: BrowserTab) -> List<Text> { tab.texts(css("[role=tab]:has(svg)")) }

fn ticked_in_legend(tab: BrowserTab) -> List<Text> {
  tab.texts(css(".entry[aria-pressed=true] .caption"))
}

test "a tick on another page is about the neighbor, and is false where that would be sea" {
  tab = three_miles_south()
  tick(tab, south, "Crops", "Hops")
  left = bright_districts(tab)
  expect left.size == 21 and left.has("Garis") and not left.has("Hesmar")
  growers = invent(4242).districts.filter(it => it.name == "Garis" or it.name == "Hesmar")
  expect growers.map(it => it.crop) == [:vines, :hops]

  expect outlined_districts(tab).is_empty()
  tab.click("Calmar")
  expect outlined_districts(tab) == ["Hesmar"]
  tab.click("Hesmar")
  expect outlined_districts(tab).is_empty() and tab.is_enabled("She woke in Hesmar")

  tick(tab, south, "Fences", "Pickets")
  expect bright_districts(tab).is_empty()
  expect tab.is_visible("No district is left, so a mark must be wrong.")

  tab.click(role(:button, home))
  expect outlined_districts(tab).is_empty()
  tab.click("Rub them out")
  expect bright_districts(tab).size == 44
}

test "the legend and the check marks are for the page that's picked" {
  tab = three_miles_south()
  tick(tab, home, "Crops", "Hops")
  tick(tab, home, "Fences", "Slanted poles")
  tab.click(role(:button, south))
  expect picked_page(tab) == [south]
  expect ticked_in_legend(tab).is_empty() and checked_plates(tab).is_empty()

  tab.click("Pickets")
  tab.click("Wattle")
  expect ticked_in_legend(tab) == ["Wattle"] and checked_plates(tab) == ["Fences"]

  tab.click(role(:button, home))
  expect ticked_in_legend(tab) == ["Slanted poles"] and checked_plates(tab) == ["Crops", "Fences"]
}

test "a sketch picks its page, walking keeps the pick, and a reload doesn't" {
  tab = wake(4242, 1)
  stroll(tab, [:south, :south, :south])
  expect picked_page(tab) == [home]
  tab.click("Look up Hedgerows")
  stroll(tab, [:north, :north])
  expect picked_page(tab) == [south]
  tab.click("Look up Upswept eaves")
  expect picked_page(tab) == [home]

  tab.click(role(:button, south))
  tab.reload()
  expect picked_page(tab) == [home]
}

test "a new morning begins at where she woke, even once it has the same pages" {
  tab = wake(4242, 4)
  stroll(tab, [:south, :south, :south])
  tab.click(role(:button, south))
  guess(tab, "Quenia")
  tab.click("Next morning")
  stroll(tab, [:south, :south, :south])
  expect tab.texts(css(".page-picker button")) == [home, south] and picked_page(tab) == [home]
}

test "the pick falls back to where she woke if its page is gone" {
  tab = wake(4242, 1)
  stroll(tab, [:south, :south, :south])
  tab.click(role(:button, south))
  tab.store(:local, "journal", `{"tours":[]}`)
  expect tab.texts(css(".page-picker button")) == [home] and picked_page(tab) == [home]
}

test "four pages fit a phone, and leave the whole atlas in view on a laptop" {
  set_time_limit(120s)
  tab = round_to_the_bridge()
  for width in [320, 577, 897] {
    tab.resize(width, 800)
    expect not tab.overflows_horizontally(css("html, .atlas"))
  }

  for (width, height) in [(1280, 720), (1280, 800), (1440, 800), (1920, 950)] {
    tab.resize(width, height)
    expect tab.bounding_box(css(".masthead")).height + tab.bounding_box(css(".atlas")).height
      <= F64(height)
  }
}
