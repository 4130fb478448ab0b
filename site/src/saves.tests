// Opening a saved journal, whether it's sound, old or damaged.
import test_tabs { css, open_tab }
import ./helpers/journals { SavedTour, guessed_kireth, open_saved }
import ./helpers/looking { bright_districts }
import ./helpers/playing { guess, stroll }

with test_tabs

test "a reload keeps her place, her marks and her pin" {
  tab = open_tab("/?country=7")
  stroll(tab, [:north, :north])
  tab.click("Roofs")
  tab.click("Mansards")
  tab.click("Ulia")
  before = tab.screen()
  tab.reload()
  tab.click("Roofs")  // Which plate is open isn't saved.
  expect tab.screen() == before and tab.is_visible("10 miles before dark")
  expect tab.is_enabled("She woke in Ulia") and bright_districts(tab).size == 9
}

test "she can still walk when nothing can be saved" {
  tab = open_tab("/?country=7")
  tab.set_storage_full(true)
  stroll(tab, [:east, :east])
  expect tab.is_visible("10 miles before dark")
}

test "a damaged journal doesn't stop the game" {
  tab = open_tab("/?country=7")
  tab.store(
    :local,
    "journal",
    each("not json", `{"tours":[{"country":7,"today":{"is_over":true}}]}`),
  )
  tab.reload()
  stroll(tab, [:east])
  expect tab.is_visible("11 miles before dark")
}

// She has walked one mile in another country, whose tour has to outlast any damage to this one.
const other_tour = SavedTour { country: 8, today: `{"moves":["east"]}` }

test "a saved day that couldn't have been played starts over, and other tours are kept" {
  set_time_limit(120s)
  damaged = each(
    SavedTour { country: 7, past: List.filled(7, Text(`{}`)) },
    SavedTour { country: 7, today: `{"moves":["east","north","east"]}` },
    SavedTour { country: 7, today: `{"hurried_past":[0]}` },
    SavedTour { country: 7, today: `{"moves":["east"],"hurried_past":[1]}` },
    SavedTour { country: 7, today: `{"pin":{"column":-1,"row":0},"is_over":true}` },
  )
  tab = open_saved([other_tour, damaged])
  expect tab.texts(css(".progress")) == ["Morning 1 of 5 · 0 points"]
  expect tab.is_visible("12 miles before dark") and tab.count(css(".walk:enabled")) == 4

  stroll(tab, [:east])
  guess(tab, "Kireth")
  tab.reload()
  expect tab.texts(css(".progress")) == ["Morning 1 of 5 · 100 points"]
  tab.visit("/?country=8")
  expect tab.is_visible("11 miles before dark")
}

test "the guesses before an impossible day still stand" {
  today = `{"moves":["east","north"]}`
  tab = open_saved([other_tour, SavedTour { country: 7, past: [guessed_kireth], today }])
  expect tab.texts(css(".progress")) == ["Morning 2 of 5 · 100 points"]
  expect tab.count(css(".walk:enabled")) == 4
}

test "a saved day that can't even be read costs no earlier guess, and no other tour" {
  set_time_limit(120s)
  fourteen_miles = List.filled(7, Text(`"east","west"`)).join(",")
  today = each(`{"moves":[` + fourteen_miles + "]}", Text(`{"is_over":true}`))
  tab = open_saved([other_tour, SavedTour { country: 7, past: [guessed_kireth], today }])
  expect tab.texts(css(".progress")) == ["Morning 2 of 5 · 100 points"]

  stroll(tab, [:east, :east])
  tab.reload()
  expect tab.is_visible("10 miles before dark")
  tab.visit("/?country=8")
  expect tab.is_visible("11 miles before dark")
}

test "a saved tour of seven days ends with its fifth" {
  past = List.filled(7, Text(guessed_kireth))
  tab = open_saved([other_tour, SavedTour { country: 7, past }])
  expect tab.texts(css(".progress")) == ["Morning 5 of 5 · 100 points"]
  expect tab.texts(css(".verdict")) == ["No, she woke in Esia. 0 points"]
}

test "a day with a hurry and a tick from before there were pages plays on, and keeps its form" {
  today = `{"moves":["east","east"],"hurried_past":[1],"ticked":[{"roof":"upswept"}]}`
  tab = open_saved([SavedTour { country: 4242, today }])
  expect tab.is_visible("10 miles before dark") and tab.count(css(".note")) == 2
  expect bright_districts(tab).size == 21

  tab.click("Open country to the east")
  expect bright_districts(tab).size == 13
  expect tab.stored(:local, "journal")
    == `{"tours":[{"country":4242,"past":[],"today":{"moves":["east","east"],"hurried_past":[1],`
      + `"ticked":[],"page_ticks":[`
      + `{"offset":{"east":0,"south":0},"sight":{"custom":{"roof":"upswept"}}},`
      + `{"offset":{"east":0,"south":0},"sight":{"border":["east","open"]}}`
      + `],"crossed_out":[],"is_over":false}}]}`

  tab.reload()
  guess(tab, "Alwen")
  expect tab.texts(css(".ticks li"))
    == ["Where she woke: Upswept eaves, right.", "Where she woke: Open country to the east, right."]
  expect tab.texts(css(".judgment")) == [
    "Alwen fits all that she saw, but so do 12 other districts. It can be settled in 1 mile: east."
      + " She hurried past mile 1 of that walk, and never saw it.",
  ]
}
