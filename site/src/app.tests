// The page as a whole, from one morning or country to the next.
import test_tabs { BrowserTab, css, open_tab, wait }
import ./helpers/journals { SavedTour, finished_day, finished_days, pinned_day, save }
import ./helpers/looking { bright_districts }
import ./helpers/playing { guess, stroll }

with test_tabs

test "the morning in README.md plays as it's told" {
  tab = open_tab("/?country=4242")
  expect tab.texts(css(".narration, .tally")) == [
    "7 a.m. She wakes at a crossroads. A cottage. She studies its roof.",
    "Tick what she saw, and the districts that don't fit fade.",
  ]
  tab.click("Upswept eaves")
  expect tab.is_visible("Your marks leave 21 of 44 districts.")

  stroll(tab, [:east])
  expect tab.texts(css(".narration")) == ["8 a.m. A farm, with plenty to sketch."]
  for label in ["Crops", "Pumpkins"] { tab.click(label) }
  expect bright_districts(tab) == ["Brindal", "Runwen", "Alwen", "Lunen"]
  for label in ["Fences", "Hedgerows"] { tab.click(label) }
  expect bright_districts(tab) == ["Alwen"]

  guess(tab, "Alwen")
  expect tab.texts(css(".verdict")) == ["Yes! She woke in Alwen. 100 points"]
}

test "the next morning starts with a clean notebook and atlas, and the pin in hand" {
  tab = open_tab("/?country=7")
  stroll(tab, [:south])
  tab.click("Roofs")
  tab.click("Mansards")
  tab.click("Kireth")
  tab.click("Cross out")
  tab.click("She woke in Kireth")
  tab.click("Next morning")
  wait(10s)
  expect tab.count(css(".note")) == 1 and bright_districts(tab).size == 44
  expect tab.is_visible("12 miles before dark") and tab.count(css(".home")) == 0

  guess(tab, "Halney")
  expect tab.texts(css(".verdict")) == ["Yes! She woke in Halney. 100 points"]
}

test "a new country leaves the old tour to come back to" {
  tab = open_tab("/?country=7")
  stroll(tab, [:south])
  tab.click("New country")
  expect tab.address() != "/?country=7" and tab.is_visible("12 miles before dark")
  tab.back()
  expect tab.is_visible("Atlas of Cardmark") and tab.is_visible("11 miles before dark")
}

test "an address that names no real country goes on with the latest tour" {
  tab = open_tab("/?country=7")
  tab.click("Roofs")
  tab.click("Mansards")
  tab.visit(each("/", "/?country=narnia", "/?country=9223372036854775807"))
  expect tab.address() == "/?country=7"
}

// Uses each control on the screen whose effect isn't saved.
fn meddle(tab: BrowserTab) {
  if tab.count(css(".clue")) > 0 { tab.click(css(".clue")) } else { tab.click("Cross out") }
  if tab.is_enabled("Hurry") { tab.click("Hurry") }
  for label in ["Names", "Zoom in", "Watch them spread"] { tab.click(label) }
  if tab.is_visible("See the tour") { tab.click("See the tour") }
}

fn expect_as_in_a_fresh_tab(tab: BrowserTab) {
  wait(300ms)
  (screen, map_width) = (tab.screen(), tab.bounding_box(css(".map")).width)
  fresh = open_tab(tab.address())
  wait(300ms)
  expect screen == fresh.screen() and map_width == fresh.bounding_box(css(".map")).width
  fresh.close()
}

test "however she comes to a morning or its review, nothing is left over from the screen before" {
  set_time_limit(180s)
  (finished, today) = each((4, pinned_day), (3, finished_day), (4, finished_day))
  tab = open_tab("/?country=7")
  tab.click("New country")
  other = tab.address().replace("/?country=", "").to_int() else panic("it names no country")
  save(tab, [
    SavedTour { country: 7, past: finished_days(finished), today },
    SavedTour { country: other, past: finished_days(4), today: each(pinned_day, finished_day) },
  ])
  wait(1s)

  meddle(tab)
  tab.back()
  expect_as_in_a_fresh_tab(tab)

  wait(1s)
  if tab.is_visible("See the tour") { return }
  meddle(tab)
  if today == finished_day { tab.click("Next morning") } else { tab.click(css(".declare")) }
  expect_as_in_a_fresh_tab(tab)
}

test "a double click on the guess doesn't skip the review" {
  tab = open_tab("/?country=7")
  tab.click("Kireth")
  tab.point_at("She woke in Kireth", 100.0, 15.0)
  for _ in 0..2 {
    tab.pointer_down()
    tab.pointer_up()
    wait(150ms)
  }

  expect tab.count(css(".verdict")) == 1
}

test "clicking about at random doesn't break the page" {
  set_time_limit(120s)
  open_tab("/?country=7").run_random_steps(80)
}
