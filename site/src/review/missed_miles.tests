// What the review says of the miles of its walk that she hurried past.
import random
import test_tabs { BrowserTab, css }
import ../helpers/looking { left_by_cards }
import ../helpers/playing { guess, press_keys, stroll, wake }
import ../rules/grid { Bearing }

with test_tabs

fn play_and_guess(number: Int, morning: Size, keys: Str, district: Str) -> BrowserTab {
  tab = wake(number, morning)
  press_keys(tab, keys)
  guess(tab, district)
  tab
}

fn judgment(tab: BrowserTab) -> Text { tab.texts(css(".judgment"))[0] }

test "the review says that she hurried past a mile of its walk, even after a reload" {
  tab = play_and_guess(4242, 3, "he", "Garis")
  words = "Garis fits all that she saw, but so do 12 other districts. It can be settled in 2 miles:"
    + " east, east. She hurried past mile 1 of that walk, and never saw it."
  expect judgment(tab) == words and left_by_cards(tab) == [20, 13]
  expect tab.texts(css(".verdict")) == ["Yes! She woke in Garis. 100 points"]
  tab.reload()
  expect judgment(tab) == words
}

test "the review adds nothing if she went back to that mile, or hurried along another road" {
  expect judgment(play_and_guess(4242, 3, "hehw", "Garis"))
    == "Only Garis fits all that she saw. She had seen enough after 3 miles. It can be settled in"
      + " 2 miles: east, east."
  expect judgment(play_and_guess(4242, 3, "hn", "Garis"))
    == "Garis fits all that she saw, but so do 9 other districts. It can be settled in 2 miles:"
      + " east, east."
}

test "the miles that she missed are counted along the review's walk, and not along hers" {
  tab = play_and_guess(7, 4, "hee", "Calwen")
  expect judgment(tab)
    == "Calwen fits all that she saw, but so do 9 other districts. It can be settled in 5 miles:"
      + " north, south, east, east, east. She hurried past miles 3 and 5 of that walk, and never"
      + " saw them."
  expect left_by_cards(tab) == [19, 10, 10]
}

test "they're named even if she found the district, and it all shows at 1280 by 800" {
  tab = play_and_guess(23, 4, "hnnn", "Valen")
  expect judgment(tab)
    == "Only Valen fits all that she saw. She had seen enough after 6 miles. It can be settled in"
      + " 5 miles: north, north, north, north, north. She hurried past miles 1, 3 and 5 of that"
      + " walk, and never saw them."
  expect tab.texts(css(".verdict")) == ["Yes! She woke in Valen. 95 points"]

  tab.resize(1280, 800)
  box = tab.bounding_box(css(".judgment"))
  expect box.y >= 0.0 and box.y + box.height <= 800.0
}

// The last test plays mornings at random, keeps count of where she is, and works out from that
// alone which miles she missed.

// These are in miles east and south of where she woke.
data Trail { passed: List<(Int, Int)> = [], stops: List<(Int, Int)> = [] }

fn a_mile_on(from: (Int, Int), bearing: Bearing) -> (Int, Int) {
  (from.0 + bearing.across, from.1 + bearing.down)
}

// She favors the ways of the advised walk and their opposites, so that she often crosses it.
fn wander(tab: BrowserTab, advised: [Bearing], seed: Int) -> Trail {
  var rng = random.new(seed), trail = Trail {}, here = (0, 0)
  for _ in 0..=rng.below(8) {
    ways = (Bearing.all + advised + advised + advised.map(it => it.opposite())).filter(
      it => tab.count(css(".to-{it.name}:enabled")) == 1
    )
    if ways.is_empty() { break }

    (way, is_hurried) = (ways[rng.below(ways.size)], rng.below(3) > 0)
    if tab.is_checked("Hurry") != is_hurried { tab.click("Hurry") }
    stroll(tab, [way])
    here = a_mile_on(here, way)
    if is_hurried and (here.0 + here.1) % 2 != 0 {
      trail.passed.push(here)
      here = a_mile_on(here, way)
    }

    trail.stops.push(here)
  }

  trail
}

const mornings: List<(Int, Size, List<Bearing>)> = [
  (7, 4, [:north, :south, :east, :east, :east]),
  (23, 4, [:north, :north, :north, :north, :north]),
  (4242, 3, [:east, :east]),
]

test "the review names just the miles of its walk that she hurried past and never stopped at" {
  set_time_limit(120s)
  (number, morning, advised) = each(mornings)
  tab = wake(number, morning)
  trail = wander(tab, advised, number + each(0..8))
  tab.click(tab.texts(css(".name"))[0])
  tab.click(css(".declare"))

  var missed = List<Int>(), at = (0, 0)
  for i, way in advised {
    at = a_mile_on(at, way)
    if trail.passed.has(at) and not trail.stops.has(at) { missed.push(i + 1) }
  }

  words = match missed {
    [] => ""
    [a] => " She hurried past mile {a} of that walk, and never saw it."
    [a, b] => " She hurried past miles {a} and {b} of that walk, and never saw them."
    [a, b, c] => " She hurried past miles {a}, {b} and {c} of that walk, and never saw them."
    else => panic("a short walk has at most three lanes")
  }

  directions = advised.map(it => Text(it.name)).join(", ")
  expect judgment(tab).cut_text(" miles: {directions}.").1 == words
}
