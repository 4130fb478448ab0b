// Plays mornings at random, keeps count of where she is, and works out from that alone which miles
// of the review's walk she missed.
import random
import test_tabs { BrowserTab, css }
import ../helpers/playing { stroll, wake }
import ../rules/grid { Bearing }

with test_tabs

// These are in miles east and south of where she woke.
data Trail { passed: List<(Int, Int)> = [], stops: List<(Int, Int)> = [] }

fn a_mile_on(from: (Int, Int), bearing: Bearing) -> (Int, Int) {
  (from.0 + bearing.across, from.1 + bearing.down)
}

// She favors the ways of the advised walk and their opposites, so that she often crosses it.
fn wander(tab: BrowserTab, advised: [Bearing], seed: Int) -> Trail {
  var rng = random.new(seed), trail = Trail {}, here = (0, 0)
  for _ in 0..=rng.below(8) {
    ways = (Bearing.all + advised + advised + advised.map(it => it.opposite())).filter(
      it => tab.count(css(".to-{it.name}:enabled")) == 1
    )
    if ways.is_empty() { break }

    (way, is_hurried) = (ways[rng.below(ways.size)], rng.below(3) > 0)
    if tab.is_checked("Hurry") != is_hurried { tab.click("Hurry") }
    stroll(tab, [way])
    here = a_mile_on(here, way)
    if is_hurried and (here.0 + here.1) % 2 != 0 {
      trail.passed.push(here)
      here = a_mile_on(here, way)
    }

    trail.stops.push(here)
  }

  trail
}

const mornings: List<(Int, Size, List<Bearing>)> = [
  (7, 4, [:north, :south, :east, :east, :east]),
  (23, 4, [:north, :north, :north, :north, :north]),
  (4242, 3, [:east, :east]),
]

test "the review names just the miles of its walk that she hurried past and never stopped at" {
  set_time_limit(120s)
  (number, morning, advised) = each(mornings)
  tab = wake(number, morning)
  trail = wander(tab, advised, number + each(0..8))
  tab.click(tab.texts(css(".name"))[0])
  tab.click(css(".declare"))

  var missed = List<Int>(), at = (0, 0)
  for i, way in advised {
    at = a_mile_on(at, way)
    if trail.passed.has(at) and not trail.stops.has(at) { missed.push(i + 1) }
  }

  words = match missed {
    [] => ""
    [a] => " She hurried past mile {a} of that walk, and never saw it."
    [a, b] => " She hurried past miles {a} and {b} of that walk, and never saw them."
    [a, b, c] => " She hurried past miles {a}, {b} and {c} of that walk, and never saw them."
    else => panic("a short walk has at most three lanes")
  }

  directions = advised.map(it => Text(it.name)).join(", ")
  expect tab.texts(css(".judgment"))[0].cut_text(" miles: {directions}.").1 == words
}
