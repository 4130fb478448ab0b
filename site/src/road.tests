import test_tabs { css, open_tab, wait }
import ./helpers/looking { drawn_customs }
import ./helpers/playing { guess, stroll, wake }
import ./invention/country { invent }
import ./rules/customs { Topic }
import ./rules/starts { choose_starts }

with test_tabs

test "the lanes round her crossroads show the district's four recorded customs, and no others" {
  number = each(1, 2, 3)
  country = invent(number)
  home = country.district(choose_starts(country)[0].home) else panic("she woke at sea")

  tab = open_tab("/?country={number}")
  var seen = drawn_customs(tab, ".scene.here")
  expect seen.size == 1
  for bearing in Bearing.all {
    stroll(tab, [bearing])
    for custom in drawn_customs(tab, ".scene.here") { seen.push_unique(custom) }
    stroll(tab, [bearing.opposite()])
  }

  expect seen.sorted_by(it => Int(it.topic())) == Topic.all.map(topic => home.custom(topic))
}

test "a second click doesn't hurry her past a scene, and she keeps to the road" {
  tab = open_tab("/?country=7")
  tab.click("Walk east")
  tab.click("Walk east")
  wait(2s)
  expect tab.texts(css(".daylight")) == ["11 miles before dark"]
  expect tab.count(css(".hours .lit")) == 11 and tab.count(css(".scene")) == 1
  expect tab.texts(css(".walk:enabled")) == ["east", "west"]
}

test "she stops at dusk" {
  tab = open_tab("/?country=7")
  for _ in 0..6 { stroll(tab, [:east, :west]) }
  expect tab.texts(css(".narration b")) == ["7 p.m."]
  expect tab.texts(css(".daylight")) == ["Too dark to walk on"]
  expect tab.count(css(".walk:enabled")) == 0
}

test "each border is drawn as the records have it" {
  set_time_limit(120s)

  // Between them, these starts have every kind of border.
  number = each(2, 6)
  bearing = each(Bearing.all)
  country = invent(number)
  home = country.district(choose_starts(country)[0].home) else panic("she woke at sea")

  tab = open_tab("/?country={number}")
  stroll(tab, [bearing, bearing])
  border = home.borders.toward(bearing)
  expect tab.count(css(".here .border-{border.name}.side-{bearing.name}")) == 1
  expect drawn_customs(tab, ".here").is_empty()
}

test "the words under the picture, and its label, follow the scene" {
  tab = open_tab("/?country=7")
  stroll(tab, [:west])
  expect tab.texts(css(".narration")) == ["8 a.m. A village, with its name on a board."]
  expect tab.name_of(css(".picture")) == "In view: Mansards, Names in -ovo"
  stroll(tab, [:west])
  expect tab.texts(css(".narration")) == ["9 a.m. A bridge. The river is the border here."]
  expect tab.name_of(css(".picture")) == "In view: A river to the west"
}

test "a border in the mountains is told as a pass" {
  tab = wake(4242, 5)
  stroll(tab, [:west, :west])
  expect tab.texts(css(".narration")) == ["9 a.m. The border runs over a mountain pass."]
}

test "on a phone nothing covers the scene, and a new morning scrolls back to it" {
  tab = open_tab("/?country=7")
  tab.resize(360, 640)
  expect not tab.overflows_horizontally(css("html"))
  expect not tab.bounding_box("Walk south").overlaps(tab.bounding_box(css(".picture")))

  guess(tab, "Kireth")
  expect not tab.overflows_horizontally(css("html"))
  tab.click("Next morning")
  wait(1s)
  expect tab.bounding_box(css(".picture")).y >= 0.0
}
