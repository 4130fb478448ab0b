// The marking of her ticks, in country 4242.
import test_tabs { BrowserTab, css }
import ../helpers/journals { SavedTour, open_saved }
import ../helpers/looking { bright_districts }
import ../helpers/playing { guess, stroll, tick, wake }
import ../helpers/walks { home, open_country, round_to_the_bridge, south, three_miles_south }

with test_tabs

fn with_fence_to_the_south(fence: Str) -> BrowserTab {
  tab = three_miles_south()
  tick(tab, home, "Fences", "Slanted poles")
  tick(tab, home, "Crops", "Hops")
  tab.click(open_country)
  tick(tab, south, "Fences", fence)
  tab
}

const counts: List<Text> = ["44 → 20", "20 → 15", "15 → 7", "7 → 6", "6 → 6", "6 → 1"]

test "four right ticks cost nothing, and none is blamed" {
  tab = with_fence_to_the_south("Wattle")
  expect tab.count(css(".ticks")) == 0
  guess(tab, "Calmar")
  expect tab.texts(css(".verdict")) == ["Yes! She woke in Calmar. 100 points"]
  expect tab.texts(css(".ticks li")) == [
    "Where she woke: Slanted poles, right.",
    "Where she woke: Hops, right.",
    "Where she woke: Open country to the south, right.",
    "1 district south: Wattle, right.",
  ]
  expect tab.has_text(css(".judgment"), "She had seen enough after 3 miles.")
  expect tab.count(css(".blame")) == 0 and tab.texts(css(".clue .count")) == counts
}

test "a mistaken tick is blamed, an unseen one that's true isn't, and neither changes the cards" {
  tab = with_fence_to_the_south("Slanted poles")
  expect bright_districts(tab).size == 6
  tick(tab, home, "Roofs", "Bell gables")
  expect bright_districts(tab) == ["Gilney", "Belay", "Polis", "Sorwen"]

  guess(tab, "Sorwen")
  expect tab.texts(css(".verdict")) == ["Next door! She woke in Calmar. 25 points"]
  expect tab.count(css(".ticks .right")) == 3 and tab.count(css(".ticks .mistaken")) == 1
  expect tab.texts(css(".ticks li:not(.right)")) == [
    "1 district south: Slanted poles, mistaken. She sketched Wattle.",
    "Where she woke: Bell gables, unseen. Nothing on that page says either way.",
  ]
  expect tab.texts(css(".blame"))
    == ["Her tick for Slanted poles (1 district south) ruled out Calmar, where she woke."]
  expect tab.texts(css(".clue .count")) == counts
}

test "a cross is blamed, even if she then pinned that district" {
  tab = wake(4242, 4)
  stroll(tab, [:west, :west])
  for label in ["The shore to the west", "Cross out", "Quenia", "Pin"] { tab.click(label) }
  expect bright_districts(tab).size == 9
  guess(tab, "Quenia")
  expect tab.texts(css(".verdict")) == ["Yes! She woke in Quenia. 100 points"]
  expect tab.texts(css(".ticks li")) == ["Where she woke: The shore to the west, right."]
  expect tab.texts(css(".blame")) == ["Her cross ruled out Quenia, where she woke."]
}

test "every mark that ruled out her district is named, whether it's mistaken, unseen or a cross" {
  tab = with_fence_to_the_south("Pickets")
  tick(tab, home, "Roofs", "Round thatch")
  for label in ["Cross out", "Calmar", "Zelen", "Pin"] { tab.click(label) }
  guess(tab, "Calmar")
  expect tab.texts(css(".blame")) == [
    "Her tick for Pickets (1 district south), her tick for Round thatch (Where she woke)"
      + " and her cross ruled out Calmar, where she woke.",
  ]
}

test "a tour that was saved before there were pages opens with its tick on where she woke" {
  // The page wrote this for a tick on Upswept eaves and a cross on Zelen.
  today = `{"moves":[],"ticked":[{"roof":"upswept"}],"crossed_out":[{"column":4,"row":0}],"is_over":false}`
  tab = open_saved([SavedTour { country: 4242, today }])
  expect tab.texts(css(".page[aria-label='{home}'] .tick")) == ["Upswept eaves"]
  expect tab.texts(css(".entry[aria-pressed=true] .caption")) == ["Upswept eaves"]
  expect bright_districts(tab).size == 20

  guess(tab, "Alwen")
  expect tab.texts(css(".verdict")) == ["Yes! She woke in Alwen. 100 points"]
  expect tab.texts(css(".ticks li")) == ["Where she woke: Upswept eaves, right."]
  expect tab.count(css(".blame")) == 0 and not tab.has_text(css(".review"), "seen enough")
}

test "a saved tick for a page that no walk could reach is kept, and is false" {
  east = each(9, Int.max_value(), Int.min_value())
  today = `{"page_ticks":[{"offset":{"east":` + "{east}" + `},"sight":{"custom":{"crop":"hops"}}}]}`
  tab = open_saved([SavedTour { country: 4242, today }])
  expect bright_districts(tab).is_empty()
  guess(tab, "Alwen")
  expect tab.has_text(css(".ticks"), "Hops, unseen") and tab.has_text(css(".blame"), "Hops")
}

test "at 1280 by 800, the judgment and the blame show without scrolling, after the longest walk" {
  set_time_limit(120s)
  tab = round_to_the_bridge()
  stroll(tab, [:west, :west])
  tab.resize(1280, 800)
  tick(tab, south, "Crops", "Hops")
  guess(tab, "Garis")
  expect tab.has_text(css(".judgment"), "Only Garis fits all that she saw")
  expect tab.bounding_box(css(".masthead")).y == 0.0
  for box in tab.bounding_boxes(css(".judgment, .blame, .verdict")) {
    expect box.y + box.height <= 800.0
  }
}
