import test_tabs { BrowserTab, css, open_tab, wait }
import ../helpers/looking { bright_districts, drawn_customs, outlined_districts }
import ../helpers/playing { guess, stroll }
import ../helpers/walks { round_to_the_bridge }

with test_tabs

// In country 7, she first wakes in Kireth. The answers here were read off the atlas by hand.
const slanted_poles: List<Text> = [
  "Kireth", "Ulia", "Noris", "Tardal", "Gileth", "Yardal", "Wyna", "Queneth",
]

fn after_walking_north(pin: Str) -> BrowserTab {
  tab = open_tab("/?country=7")
  stroll(tab, [:north, :north])
  guess(tab, pin)
  tab
}

fn picked_card(tab: BrowserTab) -> List<Text> { tab.texts(css(".clue[aria-pressed=true] .what")) }
fn open_plate(tab: BrowserTab) -> List<Text> { tab.texts(css("[role=tab][aria-selected=true]")) }

test "the review goes through just what she saw, and narrows the map each time" {
  tab = after_walking_north("Ulia")
  expect tab.texts(css(".clue .what"))
    == ["1. Slanted poles", "2. Mansards", "3. A river to the north"]
  expect tab.texts(css(".clue .count")) == ["44 → 8", "8 → 5", "5 → 2"]
  expect tab.attribute(css("li:nth-child(2) .after"), "width") == "5"
  expect bright_districts(tab) == slanted_poles

  wait(3s)
  expect bright_districts(tab) == ["Kireth", "Ulia", "Noris", "Tardal", "Yardal"]
  expect tab.count(css(".cross")) == 3
  expect tab.texts(css(".tally"))
    == ["Where she woke: mansards. That rules out 3 districts, and leaves 5."]

  wait(1m)
  expect bright_districts(tab) == ["Kireth", "Ulia"]
  expect tab.texts(css(".verdict")) == ["Next door! She woke in Kireth. 25 points"]
  expect tab.has_text(css(".judgment"), "It can be settled in 1 mile: south.")
}

test "picking a clue stops there, and shows where she saw it" {
  tab = after_walking_north("Kireth")
  tab.click(css("li:nth-child(2) .clue"))
  wait(1m)
  expect bright_districts(tab).size == 5
  expect drawn_customs(tab, ".here") == [:roof(:mansard)]
  expect open_plate(tab) == ["Roofs"]
}

// Left alone, this review would go on from her roof to the farm's crop and fence.
fn at_the_first_of_three_cards() -> BrowserTab {
  tab = open_tab("/?country=4242")
  stroll(tab, [:east])
  guess(tab, "Alwen")
  expect picked_card(tab) == ["1. Upswept eaves"] and tab.count(css(".clue")) == 3
  tab
}

test "picking a plate stops the replay, and picking a card then turns the atlas to its plate" {
  tab = at_the_first_of_three_cards()
  if each(true, false) { tab.press("4") } else { tab.click("Names") }
  wait(1m)
  expect picked_card(tab) == ["1. Upswept eaves"] and open_plate(tab) == ["Names"]
  expect tab.name_of(css(".page-picker")) == "Clue from"

  tab.click(css("li:nth-child(2) .clue"))
  expect open_plate(tab) == ["Crops"]
  expect tab.texts(css(".tally"))
    == ["Where she woke: pumpkins. That rules out 17 districts, and leaves 4."]
}

test "watching the spread stops the replay, and the map then goes back to the same clue" {
  tab = at_the_first_of_three_cards()
  tab.click("Watch them spread")
  expect tab.is_visible("Year 0")
  wait(1m)
  expect tab.is_visible("Watch them spread") and bright_districts(tab).size == 21
  expect picked_card(tab) == ["1. Upswept eaves"] and open_plate(tab) == ["Roofs"]
}

test "a wrong tick isn't a clue, and the answer shows only once the guess is final" {
  tab = open_tab("/?country=7")
  tab.click("Roofs")
  tab.click("Round thatch")
  expect tab.count(css(".home")) == 0
  guess(tab, "Joris")
  expect tab.count(css(".home")) == 1 and bright_districts(tab) == slanted_poles
  expect tab.attribute(css(".home"), "d") == tab.attribute("Kireth", "d")

  tab.click("Kireth")
  expect tab.texts(css(".verdict")) == ["No, she woke in Kireth. 0 points"]
  expect tab.count(css(".walk:enabled")) == 0
}

fn crossroads_on_map(tab: BrowserTab, district: Str) -> Text {
  moved = tab.attribute(css(".lettering", text: district), "transform") else panic("it isn't there")
  moved.replace("translate(", "").replace(")", "")
}

test "her footsteps run from where she woke to where she stopped" {
  tab = open_tab("/?country=7")
  stroll(tab, [:east, :east, :east, :east])
  guess(tab, "Noris")
  footsteps = tab.attribute(css(".footsteps"), "d") else ""
  expect footsteps.starts_with("M{crossroads_on_map(tab, "Kireth")}L")
  expect footsteps.ends_with("L{crossroads_on_map(tab, "Ulia")}")
  expect tab.attribute(css("g:has(> .pin)"), "transform")
    == "translate({crossroads_on_map(tab, "Noris")})"
}

test "each clue says which district it was seen in" {
  tab = open_tab("/?country=7")
  stroll(tab, [:north, :north, :north])
  guess(tab, "Kireth")
  (home, neighbor) = ("Where she woke", "1 district north")
  expect tab.texts(css(".clue small")) == [home, home, home, neighbor, neighbor]
  expect drawn_customs(tab, "li:nth-child(5) .clue") == [:ending(:ovo)]
}

test "the replay stops at the clue that left one district, and later cards can still be picked" {
  tab = round_to_the_bridge()
  tab.click("A river to the east")
  stroll(tab, [:west, :west])
  guess(tab, "Garis")
  expect tab.texts(css(".verdict")) == ["Yes! She woke in Garis. 65 points"]
  expect tab.has_text(css(".judgment"), "She had seen enough after 2 miles.")

  wait(1m)
  expect tab.count(css(".clue")) == 15 and outlined_districts(tab).is_empty()
  expect picked_card(tab) == ["4. Open country to the east"]

  tab.click(css("li:nth-child(14) .clue"))
  expect picked_card(tab) == ["14. Names in -ac"]
  expect outlined_districts(tab) == ["Baris"]
}

test "a clue's outline goes by where she woke, and not by her pin" {
  tab = round_to_the_bridge()
  guess(tab, "Calmar")
  tab.click(css("li:last-child .clue"))
  expect outlined_districts(tab) == ["Baris"]
}

test "an ending stays on one line with its hyphen" {
  set_time_limit(120s)
  tab = round_to_the_bridge()
  stroll(tab, [:west, :west])
  guess(tab, "Garis")
  tab.click(css("li:nth-child(14) .clue"))
  expect tab.texts(css(".clue .ending, .tally .ending")) == ["-ac", "-ac."]
  for width in [320, 360, 897, 1280] {
    tab.resize(width, 800)
    for box in tab.bounding_boxes(css(".ending")) { expect box.height < 20.0 }
  }
}
