// In country 4242, the mornings begin in Alwen, Lunen, Garis, Quenia and Calmar.
import sim { always }
import test_tabs { BrowserTab, css, open_blank_tab, open_tab, role, wait }
import ./helpers/looking { drawn_sights, left_by_cards }
import ./helpers/playing { guess, press_keys, stroll, tick, wake }

with test_tabs

fn narration(tab: BrowserTab) -> Text { tab.texts(css(".narration"))[0] }
fn route(tab: BrowserTab) -> Text? { tab.attribute(css(".notebook .route"), "d") }

test "she hurries back from a border in the time of one mile, and the farm isn't shown" {
  tab = wake(4242, 3)
  crossroads = drawn_sights(tab, ".here")
  stroll(tab, [:east, :east])
  border = drawn_sights(tab, ".here")
  tab.click("Hurry")
  always(
    () => tab.count(css(".picture .house")) == 0,
    () => {
      tab.click("Walk west")
      wait(1150ms)
      expect drawn_sights(tab, ".behind") == border and drawn_sights(tab, ".here") == crossroads
      wait(100ms)
    },
  )

  expect tab.count(css(".scene")) == 1 and tab.count(css(".picture.walking")) == 0
  expect narration(tab).starts_with("11 a.m.") and tab.is_visible("8 miles before dark")
  expect route(tab) == "M0.0 0.0L1.0 0.0L2.0 0.0L1.0 0.0L0.0 0.0"

  guess(tab, "Garis")
  expect tab.texts(css(".verdict")) == ["Yes! She woke in Garis. 100 points"]
  expect left_by_cards(tab) == [20, 8, 3, 1]
}

test "H and then N take her from the crossroads to the bridge" {
  tab = wake(4242, 3)
  stroll(tab, [:east, :west])
  tab.press("h")
  press_keys(tab, "n")
  expect narration(tab) == "11 a.m. A bridge. The river is the border here."
  expect tab.texts(css(".note")) == ["A fence", "A roof", "A crop", "A river to the north"]

  guess(tab, "Garis")
  expect tab.texts(css(".verdict")) == ["Yes! She woke in Garis. 100 points"]
  expect left_by_cards(tab) == [20, 8, 3, 2]
}

test "from a lane she hurries just one mile, and each mile counts toward her points" {
  tab = wake(4242, 5)
  stroll(tab, [:south, :south, :south])
  tab.click("Hurry")
  stroll(tab, [:north])
  expect narration(tab) == "11 a.m. Only a line of stones marks this border."
  stroll(tab, [:north])
  expect narration(tab).starts_with("1 p.m.") and tab.count(css(".walk:enabled")) == 4
  expect tab.is_visible("6 miles before dark")

  guess(tab, "Calmar")
  expect tab.texts(css(".verdict")) == ["Yes! She woke in Calmar. 95 points"]
  expect left_by_cards(tab) == [20, 15, 7, 6, 6, 1]
}

test "she can't hurry into the sea, and a reload keeps her place but turns Hurry off" {
  tab = wake(4242, 4)
  stroll(tab, [:west, :west])
  tab.click("Hurry")
  press_keys(tab, "w")
  expect narration(tab) == "9 a.m. The road ends at the shore."
  press_keys(tab, "e")
  expect narration(tab) == "11 a.m. Fields. What do they grow here?"

  tab.reload()
  expect narration(tab) == "11 a.m. Fields. What do they grow here?" and not tab.is_checked("Hurry")
  stroll(tab, [:east])
  expect narration(tab) == "Noon A cottage. She studies its roof."
}

test "she can't hurry after dark, and the next morning begins with Hurry off" {
  tab = wake(4242, 3)
  stroll(tab, [:east, :east])
  tab.click("Hurry")
  stroll(tab, [:west, :east, :west, :east, :west])
  at_dusk = tab.screen()
  expect narration(tab) == "7 p.m. Sheep are the same everywhere. Fences aren't."
  expect tab.is_visible("Too dark to walk on")
  press_keys(tab, "e")
  expect tab.screen() == at_dusk

  guess(tab, "Garis")
  expect tab.texts(css(".verdict")) == ["Yes! She woke in Garis. 65 points"]
  tab.click("Next morning")
  expect not tab.is_checked("Hurry")
  stroll(tab, [:east])
  expect tab.is_visible("11 miles before dark")
}

test "a village that she hurries past is no clue, even after a reload or in another tab" {
  (tab, other) = (wake(4242, 3), open_tab("/?country=4242"))
  tab.click("Hurry")
  stroll(tab, [:west])
  expect not other.is_checked("Hurry")
  sketches: List<Text> = ["A fence", "Open country to the west"]
  expect tab.texts(css(".note")) == sketches and other.texts(css(".note")) == sketches
  tab.reload()
  expect tab.texts(css(".note")) == sketches

  tick(tab, "Where she woke", "Names", "Names in -wick")
  guess(tab, "Garis")
  expect tab.texts(css(".clue .what")) == ["1. Slanted poles", "2. Open country to the west"]
  expect tab.has_text(css(".ticks"), "Names in -wick, unseen")
}

test "a second press is ignored until she has arrived" {
  tab = wake(4242, 3)
  for key in ["h", "e", "e", "h", "e"] { tab.press(key) }
  wait(2s)
  expect route(tab) == "M0.0 0.0L1.0 0.0L2.0 0.0"
}

test "the key and the switch both turn Hurry on and off, but not in the review" {
  tab = wake(4242, 3)
  switch = role(:switch, "Hurry")
  tab.click(switch)
  expect tab.is_checked(switch)
  tab.press_in(switch, "h")
  expect not tab.is_checked(switch)
  stroll(tab, [:east])
  expect tab.is_visible("11 miles before dark")

  // A key that's held down counts once.
  tab.key_down("h")
  tab.key_repeat("h")
  tab.key_up("h")
  expect tab.is_checked(switch)

  guess(tab, "Garis")
  expect tab.is_disabled(switch) and not tab.is_checked(switch)
  tab.press("h")
  expect not tab.is_checked(switch)
}

test "Hurry is off in a new country, and on coming back to the old one" {
  tab = wake(4242, 1)
  tab.press("h")
  tab.click("New country")
  expect not tab.is_checked("Hurry")
  tab.press("h")
  expect tab.is_checked("Hurry")
  tab.back()
  expect not tab.is_checked("Hurry")
}

test "on a phone, a tap turns Hurry on and off, and the switch covers nothing" {
  tab = open_blank_tab()
  tab.add_touch_screen()
  tab.resize(320, 640)
  tab.visit("/?country=4242")
  switch = tab.bounding_box(css(".hurry"))
  expect not tab.bounding_boxes(css(".picture, .walk, .narration")).any(it => it.overlaps(switch))
  for is_on in [true, false] {
    wait(1s)
    tab.tap(css(".hurry"))
    expect tab.is_checked("Hurry") == is_on
  }
}
