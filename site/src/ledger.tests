import test_tabs { css, open_tab }
import ./looking { guess, stroll }

with test_tabs

test "a whole tour is added up" {
  set_time_limit(120s)
  tab = open_tab("/?country=7")
  stroll(tab, [:east, :west, :east, :west, :east, :west, :east])
  for pin in ["Kireth", "Garis", "Runeth", "Calwen"] {
    guess(tab, pin)
    tab.click("Next morning")
  }

  expect tab.texts(css(".progress")) == ["Morning 5 of 5 · 215 points"]
  expect ["found", "next-door", "lost"].map(it => tab.count(css(".progress .{it}"))) == [2, 1, 1]

  guess(tab, "Esia")
  tab.click("See the tour")
  expect tab.texts(css(".ledger td")).chunks(5).map(row => row.join(" ")) == [
    "1 Kireth Kireth 7 90",
    "2 Halney Garis 0 25",
    "3 Ummar Runeth 0 0",
    "4 Calwen Calwen 0 100",
    "5 Esia Esia 0 100",
  ]
  expect tab.is_visible("315 of 500 points") and tab.is_visible("Seasoned Rambler")

  tab.click("Another country")
  expect tab.count(css(".ledger")) == 0
  expect tab.texts(css(".progress")) == ["Morning 1 of 5 · 0 points"]
}

test "a ledger that she left by going Back doesn't cover the review of another tour" {
  set_time_limit(120s)
  tab = open_tab("/?country=7")
  for _ in 0..4 {
    guess(tab, "Kireth")
    tab.click("Next morning")
  }

  tab.click("New country")
  anywhere = tab.texts(css(".lettering .name"))[0]
  for morning in 1..=5 {
    guess(tab, anywhere)
    tab.click(if morning < 5 { "Next morning" } else { "See the tour" })
  }

  expect tab.count(css(".ledger")) == 1
  tab.back()
  guess(tab, "Esia")
  expect tab.count(css(".ledger")) == 0
}

test "a friend who follows the link wakes to the same scene and atlas" {
  tab = open_tab("/")
  tab.click("Share")
  (_, some(query)) = (tab.copied() else "").cut('?') else panic("the link names no country")
  friend = open_tab("/?{query}", browser: "friend")
  expect friend.texts(css("main")) == tab.texts(css("main"))
}
