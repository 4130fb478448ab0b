import test_tabs { BrowserTab, css, open_tab, wait }
import ./helpers/journals {
  SavedTour, finished_day, finished_days, guessed_kireth, open_saved, pinned_day, save,
}
import ./helpers/looking { bright_districts }
import ./helpers/playing { guess, stroll }

with test_tabs

test "the morning in README.md plays as it's told" {
  tab = open_tab("/?country=4242")
  expect tab.texts(css(".narration, .tally")) == [
    "7 a.m. She wakes at a crossroads. A cottage. She studies its roof.",
    "Tick what she saw, and the districts that don't fit fade.",
  ]
  tab.click("Upswept eaves")
  expect tab.is_visible("Your marks leave 21 of 44 districts.")

  stroll(tab, [:east])
  expect tab.texts(css(".narration")) == ["8 a.m. A farm, with plenty to sketch."]
  for label in ["Crops", "Pumpkins"] { tab.click(label) }
  expect bright_districts(tab) == ["Brindal", "Runwen", "Alwen", "Lunen"]
  for label in ["Fences", "Hedgerows"] { tab.click(label) }
  expect bright_districts(tab) == ["Alwen"]

  guess(tab, "Alwen")
  expect tab.texts(css(".verdict")) == ["Yes! She woke in Alwen. 100 points"]
}

test "a reload keeps her place, her marks and her pin" {
  tab = open_tab("/?country=7")
  stroll(tab, [:north, :north])
  tab.click("Roofs")
  tab.click("Mansards")
  tab.click("Ulia")
  before = tab.screen()
  tab.reload()
  tab.click("Roofs")  // Which plate is open isn't saved.
  expect tab.screen() == before and tab.is_visible("10 miles before dark")
  expect tab.is_enabled("She woke in Ulia") and bright_districts(tab).size == 9
}

test "the next morning starts with a clean notebook and atlas, and the pin in hand" {
  tab = open_tab("/?country=7")
  stroll(tab, [:south])
  tab.click("Roofs")
  tab.click("Mansards")
  tab.click("Kireth")
  tab.click("Cross out")
  tab.click("She woke in Kireth")
  tab.click("Next morning")
  wait(10s)
  expect tab.count(css(".note")) == 1 and bright_districts(tab).size == 44
  expect tab.is_visible("12 miles before dark") and tab.count(css(".home")) == 0

  guess(tab, "Halney")
  expect tab.texts(css(".verdict")) == ["Yes! She woke in Halney. 100 points"]
}

test "a new country leaves the old tour to come back to" {
  tab = open_tab("/?country=7")
  stroll(tab, [:south])
  tab.click("New country")
  expect tab.address() != "/?country=7" and tab.is_visible("12 miles before dark")
  tab.back()
  expect tab.is_visible("Atlas of Cardmark") and tab.is_visible("11 miles before dark")
}

test "an address that names no real country goes on with the latest tour" {
  tab = open_tab("/?country=7")
  tab.click("Roofs")
  tab.click("Mansards")
  tab.visit(each("/", "/?country=narnia", "/?country=9223372036854775807"))
  expect tab.address() == "/?country=7"
}

test "two tabs share one walk, and one guess" {
  (first, second) = (open_tab("/?country=7"), open_tab("/?country=7"))
  first.click("Walk north")
  second.click("Walk north")
  wait(2s)
  expect first.is_visible("10 miles before dark") and second.is_visible("10 miles before dark")

  guess(first, "Joris")
  second.press_in("Kireth", "enter")
  expect second.texts(css(".verdict")) == ["No, she woke in Kireth. 0 points"]
}

test "a damaged journal doesn't stop the game" {
  tab = open_tab("/?country=7")
  tab.store(
    :local,
    "journal",
    each("not json", `{"tours":[{"country":7,"today":{"is_over":true}}]}`),
  )
  tab.reload()
  stroll(tab, [:east])
  expect tab.is_visible("11 miles before dark")
}

// She has walked one mile in another country, whose tour has to outlast any damage to this one.
const other_tour = SavedTour { country: 8, today: `{"moves":["east"]}` }

test "a saved day that couldn't have been played starts over, and other tours are kept" {
  set_time_limit(120s)
  damaged = each(
    SavedTour { country: 7, past: List.filled(7, Text(`{}`)) },
    SavedTour { country: 7, today: `{"moves":["east","north","east"]}` },
    SavedTour { country: 7, today: `{"hurried_past":[0]}` },
    SavedTour { country: 7, today: `{"moves":["east"],"hurried_past":[1]}` },
    SavedTour { country: 7, today: `{"pin":{"column":-1,"row":0},"is_over":true}` },
  )
  tab = open_saved([other_tour, damaged])
  expect tab.texts(css(".progress")) == ["Morning 1 of 5 · 0 points"]
  expect tab.is_visible("12 miles before dark") and tab.count(css(".walk:enabled")) == 4

  stroll(tab, [:east])
  guess(tab, "Kireth")
  tab.reload()
  expect tab.texts(css(".progress")) == ["Morning 1 of 5 · 100 points"]
  tab.visit("/?country=8")
  expect tab.is_visible("11 miles before dark")
}

test "the guesses before an impossible day still stand" {
  today = `{"moves":["east","north"]}`
  tab = open_saved([other_tour, SavedTour { country: 7, past: [guessed_kireth], today }])
  expect tab.texts(css(".progress")) == ["Morning 2 of 5 · 100 points"]
  expect tab.count(css(".walk:enabled")) == 4
}

test "a saved day that can't even be read costs no earlier guess, and no other tour" {
  set_time_limit(120s)
  fourteen_miles = List.filled(7, Text(`"east","west"`)).join(",")
  today = each(`{"moves":[` + fourteen_miles + "]}", Text(`{"is_over":true}`))
  tab = open_saved([other_tour, SavedTour { country: 7, past: [guessed_kireth], today }])
  expect tab.texts(css(".progress")) == ["Morning 2 of 5 · 100 points"]

  stroll(tab, [:east, :east])
  tab.reload()
  expect tab.is_visible("10 miles before dark")
  tab.visit("/?country=8")
  expect tab.is_visible("11 miles before dark")
}

test "a saved tour of seven days ends with its fifth" {
  past = List.filled(7, Text(guessed_kireth))
  tab = open_saved([other_tour, SavedTour { country: 7, past }])
  expect tab.texts(css(".progress")) == ["Morning 5 of 5 · 100 points"]
  expect tab.texts(css(".verdict")) == ["No, she woke in Esia. 0 points"]
}

test "a day with a hurry and a tick from before there were pages plays on, and keeps its form" {
  today = `{"moves":["east","east"],"hurried_past":[1],"ticked":[{"roof":"upswept"}]}`
  tab = open_saved([SavedTour { country: 4242, today }])
  expect tab.is_visible("10 miles before dark") and tab.count(css(".note")) == 2
  expect bright_districts(tab).size == 21

  tab.click("Open country to the east")
  expect bright_districts(tab).size == 13
  expect tab.stored(:local, "journal")
    == `{"tours":[{"country":4242,"past":[],"today":{"moves":["east","east"],"hurried_past":[1],`
      + `"ticked":[],"page_ticks":[`
      + `{"offset":{"east":0,"south":0},"sight":{"custom":{"roof":"upswept"}}},`
      + `{"offset":{"east":0,"south":0},"sight":{"border":["east","open"]}}`
      + `],"crossed_out":[],"is_over":false}}]}`

  tab.reload()
  guess(tab, "Alwen")
  expect tab.texts(css(".ticks li"))
    == ["Where she woke: Upswept eaves, right.", "Where she woke: Open country to the east, right."]
  expect tab.texts(css(".judgment")) == [
    "Alwen fits all that she saw, but so do 12 other districts. It can be settled in 1 mile: east."
      + " She hurried past mile 1 of that walk, and never saw it.",
  ]
}

// A tab that's frozen in the background doesn't hear what another one saves.
fn save_unheard(tab: BrowserTab, today: Str, past: List<Text> = []) {
  save(tab, [SavedTour { country: 7, past, today }], is_heard: false)
}

test "a tab that has fallen a morning behind can't walk or guess in the new one" {
  tab = open_tab("/?country=7")
  tab.click("Kireth")
  save_unheard(tab, `{"pin":{"column":3,"row":6}}`, past: [guessed_kireth])
  tab.click(each("She woke in Kireth", "Walk east"))
  tab.reload()
  expect tab.texts(css(".progress")) == ["Morning 2 of 5 · 100 points"]
  expect tab.texts(css(".daylight, .declare")) == ["12 miles before dark", "She woke in Joris"]
}

test "a tab that's still on an earlier review can't skip a later one" {
  tab = open_tab("/?country=7")
  guess(tab, "Kireth")
  save_unheard(tab, guessed_kireth, past: [guessed_kireth])
  tab.click("Next morning")
  expect tab.texts(css(".progress")) == ["Morning 2 of 5 · 100 points"]
  expect tab.texts(css(".verdict")) == ["No, she woke in Halney. 0 points"]
  expect tab.is_disabled("Next morning")  // Or else a double click would skip it.
}

test "a tab that has fallen some miles behind doesn't walk on from a place that it isn't showing" {
  tab = open_tab("/?country=7")
  save_unheard(tab, `{"moves":["east","east","east","east"]}`)
  stroll(tab, [:north])
  expect tab.texts(css(".daylight")) == ["8 miles before dark"]

  // Now it has caught up.
  stroll(tab, [:north])
  expect tab.texts(css(".daylight")) == ["7 miles before dark"]
}

test "a tab that has fallen a mile behind doesn't hurry at all" {
  tab = open_tab("/?country=7")
  tab.click("Hurry")
  save_unheard(tab, `{"moves":["east"]}`)
  stroll(tab, [:east])
  expect tab.texts(css(".daylight")) == ["11 miles before dark"]
}

test "a tab that missed a tick doesn't rub it out by ticking the same custom" {
  tab = open_tab("/?country=7")
  save_unheard(tab, `{"ticked":[{"fence":"slanted"}]}`)
  tab.click("Slanted poles")
  expect bright_districts(tab).size == 8
}

test "the guess is the district on the button, even if another tab has moved the pin" {
  tab = open_tab("/?country=7")
  tab.click("Kireth")
  save_unheard(tab, `{"pin":{"column":3,"row":6}}`)
  tab.click("She woke in Kireth")
  expect tab.texts(css(".verdict")) == ["Yes! She woke in Kireth. 100 points"]
}

test "a tab that missed the guess can't make another" {
  tab = open_tab("/?country=7")
  tab.click("Joris")
  save_unheard(tab, guessed_kireth)
  tab.click("She woke in Joris")
  expect tab.texts(css(".verdict")) == ["Yes! She woke in Kireth. 100 points"]
}

test "she can still walk when nothing can be saved" {
  tab = open_tab("/?country=7")
  tab.set_storage_full(true)
  stroll(tab, [:east, :east])
  expect tab.is_visible("10 miles before dark")
}

// Uses each control on the screen whose effect isn't saved.
fn meddle(tab: BrowserTab) {
  if tab.count(css(".clue")) > 0 { tab.click(css(".clue")) } else { tab.click("Cross out") }
  if tab.is_enabled("Hurry") { tab.click("Hurry") }
  for label in ["Names", "Zoom in", "Watch them spread"] { tab.click(label) }
  if tab.is_visible("See the tour") { tab.click("See the tour") }
}

fn expect_as_in_a_fresh_tab(tab: BrowserTab) {
  wait(300ms)
  (screen, map_width) = (tab.screen(), tab.bounding_box(css(".map")).width)
  fresh = open_tab(tab.address())
  wait(300ms)
  expect screen == fresh.screen() and map_width == fresh.bounding_box(css(".map")).width
  fresh.close()
}

test "however she comes to a morning or its review, nothing is left over from the screen before" {
  set_time_limit(180s)
  (finished, today) = each((4, pinned_day), (3, finished_day), (4, finished_day))
  tab = open_tab("/?country=7")
  tab.click("New country")
  other = tab.address().replace("/?country=", "").to_int() else panic("it names no country")
  save(tab, [
    SavedTour { country: 7, past: finished_days(finished), today },
    SavedTour { country: other, past: finished_days(4), today: each(pinned_day, finished_day) },
  ])
  wait(1s)

  meddle(tab)
  tab.back()
  expect_as_in_a_fresh_tab(tab)

  wait(1s)
  if tab.is_visible("See the tour") { return }
  meddle(tab)
  if today == finished_day { tab.click("Next morning") } else { tab.click(css(".declare")) }
  expect_as_in_a_fresh_tab(tab)
}

test "a double click on the guess doesn't skip the review" {
  tab = open_tab("/?country=7")
  tab.click("Kireth")
  tab.point_at("She woke in Kireth", 100.0, 15.0)
  for _ in 0..2 {
    tab.pointer_down()
    tab.pointer_up()
    wait(150ms)
  }

  expect tab.count(css(".verdict")) == 1
}

test "on a phone nothing covers the scene, and a new morning scrolls back to it" {
  tab = open_tab("/?country=7")
  tab.resize(360, 640)
  expect not tab.overflows_horizontally(css("html"))
  expect not tab.bounding_box("Walk south").overlaps(tab.bounding_box(css(".picture")))

  guess(tab, "Kireth")
  expect not tab.overflows_horizontally(css("html"))
  tab.click("Next morning")
  wait(1s)
  expect tab.bounding_box(css(".picture")).y >= 0.0
}

test "clicking about at random doesn't break the page" {
  set_time_limit(120s)
  open_tab("/?country=7").run_random_steps(80)
}
