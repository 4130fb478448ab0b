// How her ticks compare with her sketches, and with the truth.
import ./clues { Clue, are_rivals, noted, review }
import ./day { Day }
import ./grid { Cell }
import ./records { Country, has_one_record_per_cell }
import ./scenes { Scene, Sight, agrees_with_atlas, could_see }

// A mistaken tick holds the rival that she really sketched.
pub type Marking = right | mistaken(Sight) | unseen

// This goes only by her sketches, so a tick that happens to be true may be unseen.
pub fn mark(tick: Clue, notebook: [Clue]) -> Marking {
  claim (result == :right) == notebook.has(tick)
  claim (result == :unseen)
    == every clue in notebook { clue != tick and not are_rivals(clue, tick) }
  claim if result is :mistaken(sight) {
    any clue in notebook { clue.sight == sight and are_rivals(clue, tick) }
  }

  if notebook.has(tick) { return :right }
  rival = notebook.first_where(clue => clue.answers(tick)) else return :unseen
  :mistaken(rival.sight)
}

// The ticks that ruled out the district where she woke.
pub fn false_ticks(day: Day, country: Country, home: Cell) -> List<Clue> {
  claim every tick: Clue {
    result.has(tick)
      == (day.ticks().has(tick) and not could_see(country, home, tick.offset, tick.sight))
  }

  // If her district faded, there's something to name, and otherwise there's nothing.
  claim if country.cells().has(home) {
    day.districts_left(country).has(home) == (result.is_empty() and not day.crossed_out.has(home))
  }

  day.ticks().filter(tick => not could_see(country, home, tick.offset, tick.sight))
}

pub proof fn right_ticks_never_fade_home(day: Day, country: Country, home: Cell) {
  spec notebook = noted(day.scenes(country, home))

  require country.cells().has(home) and not day.crossed_out.has(home)
  require every tick in day.ticks() { mark(tick, notebook) == :right }

  claim day.districts_left(country).has(home)

  prove every clue in notebook { could_see(country, home, clue.offset, clue.sight) }
}

// That holds even if other ticks are wrong.
pub proof fn a_right_tick_is_never_blamed(day: Day, country: Country, home: Cell, tick: Clue) {
  require mark(tick, noted(day.scenes(country, home))) == :right
  claim not false_ticks(day, country, home).has(tick)
}

// So one right tick never replaces another, and all her sketches can be ticked at once.
pub proof fn sketches_are_never_rivals(country: Country, home: Cell, scenes: [Scene]) {
  require has_one_record_per_cell(country)
  require every scene in scenes { agrees_with_atlas(scene, country, home) }

  spec notebook = noted(scenes)
  claim every a in notebook {
    every b in notebook { a.answers(b) == (a == b) }
  }
}

// With every sketch ticked rightly and no other mark, the map leaves what the review ends with.
pub proof fn full_ticks_match_the_review(day: Day, country: Country, home: Cell) {
  spec scenes = day.scenes(country, home)

  require day.crossed_out.is_empty()
  require every tick in day.ticks() { noted(scenes).has(tick) }
  require every clue in noted(scenes) { day.ticks().has(clue) }

  claim if review(country, scenes).last() is some(last) {
    every cell: Cell {
      day.districts_left(country).has(cell) == last.remaining.has(cell)
    }
  }
}
