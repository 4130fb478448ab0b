// Plays long walks, noting what's pictured at each stop, and works out the review from those notes
// and the records alone. It uses none of the game's own scenes, clues or wording.
import test_tabs { BrowserTab, css }
import ../helpers/looking { bright_districts, drawn_sights, outlined_districts }
import ../helpers/playing { guess, stroll, tick, wake }
import ../invention/country { invent }
import ../rules/grid { Bearing }
import ../rules/records { District }
import ../rules/scenes { Sight }

with test_tabs

// `east` and `south` count districts from home, and `picture` is all that was in view at the time.
data Note { east: Int, south: Int, sight: Sight, picture: List<Sight>, mile: Int }

fn recorded_sights(district: District) -> List<Sight> {
  [
    :custom(:roof(district.roof)),
    :custom(:crop(district.crop)),
    :custom(:fence(district.fence)),
    :custom(:ending(district.ending)),
    :border(:north, district.borders.north),
    :border(:east, district.borders.east),
    :border(:south, district.borders.south),
    :border(:west, district.borders.west),
  ]
}

fn districts_away(district: District, from: District) -> (Int, Int) {
  (district.cell.column - from.cell.column, district.cell.row - from.cell.row)
}

fn Note.fits(self, home: District, districts: [District]) -> Bool {
  districts.any(
    it => districts_away(it, home) == (@east, @south) and recorded_sights(it).has(@sight)
  )
}

fn Note.label(self) -> Text {
  match @sight {
    :custom(custom) => custom.label()
    :border(side, :open) => "Open country to the {side.name}"
    :border(side, :river) => "A river to the {side.name}"
    :border(side, :mountains) => "Mountains to the {side.name}"
    :border(side, :shore) => "The shore to the {side.name}"
  }
}

table heading(east: Int, south: Int) -> Str {
  0  | 0  => "Where she woke"
  0  | -1 => "1 district north"
  1  | 0  => "1 district east"
  0  | 1  => "1 district south"
  -1 | 0  => "1 district west"
  1  | -1 => "1 north, 1 east"
  1  | 1  => "1 south, 1 east"
  -1 | 1  => "1 south, 1 west"
  -1 | -1 => "1 north, 1 west"
  -2 | 0  => "2 districts west"
  -2 | 1  => "1 south, 2 west"
  _  | _  => "None of these walks goes there"
}

data Press { bearing: Bearing, is_hurried: Bool }

// Each letter is one press, and a capital is pressed with Hurry on.
fn presses(route: Str) -> List<Press> {
  route.bytes.filter_map(letter => {
    bearing = try Bearing.all.first_where(it => it.name[0] == letter or it.name[0] == letter + 32)
    Press { bearing, is_hurried: letter is 'A'..='Z' }
  })
}

fn take_notes(
  tab: BrowserTab,
  home: District,
  districts: [District],
  route: [Press],
) -> List<Note> {
  var notes = List<Note>(), mile = 0, miles_east = 0, miles_south = 0
  for pressed in 0..=route.size {
    if route.get(pressed - 1) is some(press) {
      if tab.is_checked("Hurry") != press.is_hurried { tab.click("Hurry") }
      stroll(tab, [press.bearing])

      is_between = miles_east % 2 != 0 or miles_south % 2 != 0
      miles = if press.is_hurried and not is_between { 2 } else { 1 }
      mile += miles
      miles_east += miles * press.bearing.across
      miles_south += miles * press.bearing.down
    }

    // A border is two miles from two crossroads, and counts for the one that's nearer home.
    within_reach = districts.filter(it => {
      away = districts_away(it, home)
      (4 * away.0 - miles_east).abs() + (4 * away.1 - miles_south).abs() <= 2
    })

    here = within_reach.min_by(it => it.cell.distance_to(home.cell)) else panic("she's at sea")
    (east, south) = districts_away(here, home)

    picture = drawn_sights(tab, ".here")
    expect not picture.is_empty() and picture.all(sight => recorded_sights(here).has(sight))
    for sight in picture {
      is_known = notes.any(it => it.east == east and it.south == south and it.sight == sight)
      if not is_known { notes.push(Note { east, south, sight, picture, mile }) }
    }

    expect tab.count(css(".note")) == notes.size
  }

  notes
}

fn tick_every_sketch(tab: BrowserTab, notes: [Note]) {
  for note in notes {
    page = heading(note.east, note.south)
    match note.sight {
      :custom(custom) => tick(tab, page, custom.topic().title, custom.label())
      :border(_, _) => tab.click(css(".page[aria-label='{page}'] .note", text: note.label()))
    }
  }

  expect tab.count(css(".note .tick, .note[aria-pressed=true]")) == notes.size
}

fn expect_review(tab: BrowserTab, notes: [Note], home: District, districts: [District]) {
  expect tab.count(css(".clue")) == notes.size

  var before = districts.list(), deciding_mile: Int? = none
  for i, note in notes {
    after = before.filter(it => note.fits(it, districts))
    card = ".review li:nth-child({i + 1}) .clue"
    expect tab.texts(css("{card} .what, {card} small, {card} .count")) == [
      "{i + 1}. {note.label()}",
      "{heading(note.east, note.south)}",
      "{before.size} → {after.size}",
    ]
    expect drawn_sights(tab, card) == [note.sight]
    expect tab.attribute(css("{card} .before"), "width") == "{before.size}"
    expect tab.attribute(css("{card} .after"), "width") == "{after.size}"

    tab.click(css(card))
    expect drawn_sights(tab, ".here") == note.picture
    expect tab.count(css(".hours .lit")) == 12 - note.mile
    expect bright_districts(tab) == after.map(it => it.name)

    about =
      districts.filter(it => it != home and districts_away(it, home) == (note.east, note.south))
    expect outlined_districts(tab) == about.map(it => it.name)
    expect tab.texts(css(".page-picker [aria-pressed=true]")) == [heading(note.east, note.south)]

    ruled_out = before.filter(it => not after.has(it))
    expect tab.count(css(".cross")) == ruled_out.size
    for district in ruled_out {
      at = tab.attribute(css(".lettering", text: district.name), "transform") else panic("no name")
      expect tab.count(css(".cross[transform='{at}']")) == 1
    }

    left = if after is [only] { "only {only.name}" } else { "{after.size}" }
    how_many = if ruled_out.is_empty() { "no more" } else { "{ruled_out.size} district" }
    tally = tab.texts(css(".tally"))[0]
    expect tally.starts_with("{heading(note.east, note.south)}: {note.label().lower_ascii()}. ")
    expect tally.contains("rules out {how_many}") and tally.ends_with("leaves {left}.")
    if after.size == 1 and before.size > 1 { deciding_mile = note.mile }
    before = after
  }

  words = match deciding_mile {
    none => ""
    some(0) => "as soon as she woke."
    some(mile) => "after {mile} mile"
  }

  judgment = tab.texts(css(".judgment"))[0]
  expect judgment.contains("seen enough {words}") == (deciding_mile is not none)
}

fn walk_and_review(number: Int, morning: Size, woke_in: Str, route: Str) -> BrowserTab {
  districts = invent(number).districts
  home = districts.first_where(it => it.name == woke_in) else panic("there's no such district")
  tab = wake(number, morning)
  notes = take_notes(tab, home, districts, presses(route))
  tick_every_sketch(tab, notes)
  left_by_ticks = bright_districts(tab)

  guess(tab, woke_in)
  expect tab.has_text(css(".verdict"), "Yes!")
  expect_review(tab, notes, home, districts)
  expect bright_districts(tab) == left_by_ticks
  expect tab.count(css(".ticks .right")) == notes.size and tab.count(css(".blame")) == 0
  tab
}

test "round two corners, and over a pass from its far side" {
  set_time_limit(120s)
  tab = walk_and_review(999_999, 5, "Joris", "ssss wwww nnnn")
  expect tab.texts(css(".clue:has(.border-mountains.side-south) small")).last() == "1 district west"
}

test "over a river from its far side, and back onto the same bridge" {
  set_time_limit(120s)
  tab = walk_and_review(12, 1, "Roswen", "wwww nnnn eee w")
  expect tab.texts(css(".clue:has(.border-river.side-west) small")).last() == "1 district north"
}

test "round a bay, to a shore that faces home" {
  set_time_limit(120s)
  tab = walk_and_review(4321, 2, "Melney", "eeee ssss ww ee")
  expect tab.texts(css(".clue:has(.border-shore.side-west) small")) == ["1 south, 1 east"]
}

test "round a corner, and away from home" {
  set_time_limit(120s)
  tab = walk_and_review(4321, 3, "Mara", "nnnn eeee nn")
  expect tab.texts(css(".clue small")).last() == "1 north, 1 east"
}

test "as far as she can get by dusk" {
  set_time_limit(120s)
  tab = walk_and_review(7, 4, "Calwen", "wwww wwww ssss")
  expect tab.texts(css(".clue small")).last() == "1 south, 2 west"
}

test "out to one neighbor, back through home and on to another" {
  set_time_limit(120s)
  tab = walk_and_review(12, 2, "Elay", "nnn sss eeee n")
  expect tab.texts(css(".clue small")).last() == "1 district east"
}

test "in a hurry all the way, so that she sees no lane" {
  set_time_limit(120s)
  tab = walk_and_review(999_999, 5, "Joris", "SS WW NN")
  expect tab.count(css(".clue .village-sign")) == 0
}

test "past a village unseen, back to it at a walk, and on in a hurry" {
  set_time_limit(120s)
  tab = walk_and_review(4242, 3, "Garis", "W e E EE s S")
  expect tab.texts(css(".clue .what"))[..4]
    == ["1. Slanted poles", "2. Open country to the west", "3. Upswept eaves", "4. Names in -wick"]
}
