import test_tabs { BrowserTab, css, open_tab }
import ./helpers/looking { drawn_customs }
import ./helpers/playing { guess, stroll }

with test_tabs

test "a whole tour is added up" {
  set_time_limit(120s)
  tab = open_tab("/?country=7")
  stroll(tab, [:east, :west, :east, :west, :east, :west, :east])
  for pin in ["Kireth", "Garis", "Runeth", "Calwen"] {
    guess(tab, pin)
    tab.click("Next morning")
  }

  expect tab.texts(css(".progress")) == ["Morning 5 of 5 · 215 points"]
  expect ["found", "next-door", "lost"].map(it => tab.count(css(".progress .{it}"))) == [2, 1, 1]

  guess(tab, "Esia")
  tab.click("See the tour")
  expect tab.texts(css(".ledger td")).chunks(5).map(row => row.join(" ")) == [
    "1 Kireth Kireth 7 90",
    "2 Halney Garis 0 25",
    "3 Ummar Runeth 0 0",
    "4 Calwen Calwen 0 100",
    "5 Esia Esia 0 100",
  ]
  expect tab.is_visible("315 of 500 points") and tab.is_visible("Seasoned Rambler")

  tab.click("Another country")
  expect tab.count(css(".ledger")) == 0
  expect tab.texts(css(".progress")) == ["Morning 1 of 5 · 0 points"]
}

// She walks only on the first morning, east and west by turns.
fn tour_of_4242(miles: Size, guesses: Str) -> BrowserTab {
  tab = open_tab("/?country=4242")
  for mile in 0..miles {
    stroll(tab, [if mile % 2 == 0 { :east } else { :west }])
  }

  for morning, district in guesses.split(' ').list() {
    guess(tab, district)
    tab.click(if morning < 4 { "Next morning" } else { "See the tour" })
  }

  tab
}

test "each title begins at its own score, and five points fewer earn the one below" {
  set_time_limit(180s)
  (miles, guesses, title, points) = each(
    (9, "Alwen Lunen Garis Quenia Calmar", "Cartographer Royal", 480),
    (10, "Alwen Lunen Garis Quenia Calmar", "Surveyor of the Provinces", 475),
    (9, "Alwen Lunen Garis Quenia Oreth", "Surveyor of the Provinces", 380),
    (10, "Alwen Lunen Garis Quenia Oreth", "Seasoned Rambler", 375),
    (0, "Alwen Lunen Nevay Zelen Oreth", "Seasoned Rambler", 250),
    (6, "Alwen Lunen Nevay Zelen Oreth", "Day Tripper", 245),
    (0, "Alwen Pelia Pelia Pelia Oreth", "Day Tripper", 100),
    (6, "Alwen Pelia Pelia Pelia Oreth", "Happily Lost", 95),
  )
  tab = tour_of_4242(miles, guesses)
  expect tab.texts(css(".ledger h2, .total")) == [title, "{points} of 500 points"]
}

test "the postcards show where she woke on each morning" {
  set_time_limit(120s)
  tab = tour_of_4242(0, "Alwen Lunen Garis Quenia Calmar")
  expect List.filled_by(5, i => drawn_customs(tab, ".postcards > :nth-child({i + 1})")) == [
    [:roof(:upswept)],
    [:roof(:upswept)],
    [:fence(:slanted)],
    [:crop(:sunflowers)],
    [:fence(:slanted)],
  ]
}

test "a ledger that she left by going Back doesn't cover the review of another tour" {
  set_time_limit(120s)
  tab = open_tab("/?country=7")
  for _ in 0..4 {
    guess(tab, "Kireth")
    tab.click("Next morning")
  }

  tab.click("New country")
  anywhere = tab.texts(css(".lettering .name"))[0]
  for morning in 1..=5 {
    guess(tab, anywhere)
    tab.click(if morning < 5 { "Next morning" } else { "See the tour" })
  }

  expect tab.count(css(".ledger")) == 1
  tab.back()
  guess(tab, "Esia")
  expect tab.count(css(".ledger")) == 0
}

test "a friend who follows the link wakes to the same scene and atlas" {
  tab = open_tab("/")
  tab.click("Share")
  (_, some(query)) = (tab.copied() else "").cut('?') else panic("the link names no country")
  friend = open_tab("/?{query}", browser: "friend")
  expect friend.texts(css("main")) == tab.texts(css("main"))
}

test "Share copies a link that names the country, and says so" {
  tab = open_tab("/?country=4242")
  tab.click("Share")
  expect tab.copied()?.ends_with("?country=4242") == true
  expect tab.is_visible("Link copied. A friend will wake in the same five places.")
}
