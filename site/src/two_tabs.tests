// Two tabs on one tour, whether they keep up or one falls behind.
import test_tabs { BrowserTab, css, open_tab, wait }
import ./helpers/journals { SavedTour, guessed_kireth, save }
import ./helpers/looking { bright_districts }
import ./helpers/playing { guess, stroll }

with test_tabs

test "two tabs share one walk, and one guess" {
  (first, second) = (open_tab("/?country=7"), open_tab("/?country=7"))
  first.click("Walk north")
  second.click("Walk north")
  wait(2s)
  expect first.is_visible("10 miles before dark") and second.is_visible("10 miles before dark")

  guess(first, "Joris")
  second.press_in("Kireth", "enter")
  expect second.texts(css(".verdict")) == ["No, she woke in Kireth. 0 points"]
}

// A tab that's frozen in the background doesn't hear what another one saves.
fn save_unheard(tab: BrowserTab, today: Str, past: List<Text> = []) {
  save(tab, [SavedTour { country: 7, past, today }], is_heard: false)
}

test "a tab that has fallen a morning behind can't walk or guess in the new one" {
  tab = open_tab("/?country=7")
  tab.click("Kireth")
  save_unheard(tab, `{"pin":{"column":3,"row":6}}`, past: [guessed_kireth])
  tab.click(each("She woke in Kireth", "Walk east"))
  tab.reload()
  expect tab.texts(css(".progress")) == ["Morning 2 of 5 · 100 points"]
  expect tab.texts(css(".daylight, .declare")) == ["12 miles before dark", "She woke in Joris"]
}

test "a tab that's still on an earlier review can't skip a later one" {
  tab = open_tab("/?country=7")
  guess(tab, "Kireth")
  save_unheard(tab, guessed_kireth, past: [guessed_kireth])
  tab.click("Next morning")
  expect tab.texts(css(".progress")) == ["Morning 2 of 5 · 100 points"]
  expect tab.texts(css(".verdict")) == ["No, she woke in Halney. 0 points"]
  expect tab.is_disabled("Next morning")  // Or else a double click would skip it.
}

test "a tab that has fallen some miles behind doesn't walk on from a place that it isn't showing" {
  tab = open_tab("/?country=7")
  save_unheard(tab, `{"moves":["east","east","east","east"]}`)
  stroll(tab, [:north])
  expect tab.texts(css(".daylight")) == ["8 miles before dark"]

  // Now it has caught up.
  stroll(tab, [:north])
  expect tab.texts(css(".daylight")) == ["7 miles before dark"]
}

test "a tab that has fallen a mile behind doesn't hurry at all" {
  tab = open_tab("/?country=7")
  tab.click("Hurry")
  save_unheard(tab, `{"moves":["east"]}`)
  stroll(tab, [:east])
  expect tab.texts(css(".daylight")) == ["11 miles before dark"]
}

test "a tab that missed a tick doesn't rub it out by ticking the same custom" {
  tab = open_tab("/?country=7")
  save_unheard(tab, `{"ticked":[{"fence":"slanted"}]}`)
  tab.click("Slanted poles")
  expect bright_districts(tab).size == 8
}

test "the guess is the district on the button, even if another tab has moved the pin" {
  tab = open_tab("/?country=7")
  tab.click("Kireth")
  save_unheard(tab, `{"pin":{"column":3,"row":6}}`)
  tab.click("She woke in Kireth")
  expect tab.texts(css(".verdict")) == ["Yes! She woke in Kireth. 100 points"]
}

test "a tab that missed the guess can't make another" {
  tab = open_tab("/?country=7")
  tab.click("Joris")
  save_unheard(tab, guessed_kireth)
  tab.click("She woke in Joris")
  expect tab.texts(css(".verdict")) == ["Yes! She woke in Kireth. 100 points"]
}
