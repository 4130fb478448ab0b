import test_tabs { css, open_tab, wait }

with test_tabs

test "the keys walk and turn the plates" {
  tab = open_tab("/?country=7")
  for key in ["n", "s", "e", "w"] {
    tab.press(key)
    wait(2s)
  }

  expect tab.attribute(css(".route"), "d") == "M0.0 0.0L0.0 -1.0L0.0 0.0L1.0 0.0L0.0 0.0"
  tab.press("4")
  expect tab.texts(css("[role=tab][aria-selected=true]")) == ["Names"]
}

test "she doesn't wander off while the help is open" {
  tab = open_tab("/?country=7")
  tab.click("How to play")
  tab.press("n")
  tab.click("Back to the road")
  expect tab.count(css(".help")) == 0 and tab.is_visible("12 miles before dark")
}

test "the help explains pages, borders and the marking" {
  tab = open_tab("/?country=7")
  tab.click("How to play")
  for words in ["Pick a page", "Press a border's sketch", "right, mistaken or unseen"] {
    expect tab.has_text(css(".help"), words)
  }
}

test "the help explains hurrying, and lists its key" {
  tab = open_tab("/?country=7")
  tab.click("How to play")
  for words in ["next crossroads or border", "doesn't see or sketch", "Turn Hurry on or off"] {
    expect tab.has_text(css(".help"), words)
  }
}
