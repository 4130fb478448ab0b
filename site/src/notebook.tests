import test_tabs { css, open_tab, wait }
import ./helpers/looking { drawn_customs }
import ./helpers/playing { stroll, wake }
import ./helpers/walks { round_to_the_bridge }

with test_tabs

// In country 7, she wakes by a pasture, with a field to the east and a village to the west.

test "each thing is sketched once, as it looked from the road" {
  tab = open_tab("/?country=7")
  fence = drawn_customs(tab, ".here")
  stroll(tab, [:west])
  [roof, ending] = drawn_customs(tab, ".here") else panic("it isn't a village")
  expect tab.texts(css(".note .village-sign")) == tab.texts(css(".here .village-sign"))

  stroll(tab, [:east, :west])
  expect tab.count(css(".note")) == 3
  expect drawn_customs(tab, ".notebook") == [roof, fence[0], ending]
}

test "what she sees beyond a border goes under its own heading" {
  tab = open_tab("/?country=7")
  stroll(tab, [:north, :north, :north])
  expect tab.texts(css(".notebook h3")) == ["Where she woke", "1 district north"]
  expect tab.texts(css(".page:not(.abroad) .note")) == ["A fence", "A roof", "A river to the north"]
  expect drawn_customs(tab, ".page.abroad") == drawn_customs(tab, ".here")
  expect tab.attribute(css(".notebook .route"), "d") == "M0.0 0.0L0.0 -1.0L0.0 -2.0L0.0 -3.0"
}

test "a sketch opens the atlas at its plate" {
  tab = open_tab("/?country=7")
  tab.click("Roofs")
  tab.click("Look up Slanted poles")
  expect tab.texts(css("[role=tab][aria-selected=true]")) == ["Fences"]
}

test "on a phone, at least three sketches share a row, and her route leaves them the whole width" {
  set_time_limit(120s)
  tab = round_to_the_bridge()
  for width in [320, 390] {
    tab.resize(width, 800)
    wait(1s)
    sketches = tab.bounding_boxes(css(".page:not(.abroad) .note"))
    expect sketches.count(it => it.y == sketches[0].y) >= 3

    (route, pages) = (tab.bounding_box(css(".notebook figure")), tab.bounding_box(css(".pages")))
    expect tab.is_visible("Her route") and not route.overlaps(pages)
    expect pages.x + pages.width >= route.x + route.width
    expect not tab.overflows_horizontally(css("html, .note"))
  }
}

test "the notebook has advice for the first morning or a later one, until her first step" {
  (morning, advice) = each((1, "Walk the roads."), (2, "The mornings get harder."))
  tab = wake(4242, morning)
  expect tab.texts(css(".advice")).map(it => it.starts_with(advice)) == [true]
  stroll(tab, [:east])
  expect tab.count(css(".advice")) == 0
}
