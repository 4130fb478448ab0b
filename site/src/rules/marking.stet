// How her ticks compare with her sketches, and with the truth.
import ./clues { Clue, noted, review }
import ./day { Day }
import ./grid { Bearing, Cell }
import ./records { Country, has_one_record_per_cell }
import ./scenes { Sight, could_see, walk }

// A mistaken tick holds the rival that she really sketched.
pub type Marking = right | mistaken(Sight) | unseen

// Said again for the claims, without `Clue.answers`.
spec fn are_rivals(a: Clue, b: Clue) -> Bool {
  a.offset == b.offset and a.sight != b.sight and match (a.sight, b.sight) {
    (:custom(:roof(_)), :custom(:roof(_))) | (:custom(:crop(_)), :custom(:crop(_))) => true
    (:custom(:fence(_)), :custom(:fence(_))) | (:custom(:ending(_)), :custom(:ending(_))) => true
    (:border(side, _), :border(other_side, _)) => side == other_side
    else => false
  }
}

// This goes only by her sketches, so a tick that happens to be true may be unseen.
pub fn mark(tick: Clue, notebook: [Clue]) -> Marking {
  claim (result == :right) == notebook.has(tick)
  claim (result == :unseen) == every clue in notebook { clue != tick and not are_rivals(clue, tick) }
  claim if result is :mistaken(sight) {
    any clue in notebook { clue.sight == sight and are_rivals(clue, tick) }
  }

  if notebook.has(tick) { return :right }
  rival = notebook.first_where(clue => clue.answers(tick)) else return :unseen
  :mistaken(rival.sight)
}

// The ticks that ruled out the district where she woke.
pub fn false_ticks(day: Day, country: Country, home: Cell) -> List<Clue> {
  claim every tick: Clue {
    result.has(tick)
      == (day.ticks().has(tick) and not could_see(country, home, tick.offset, tick.sight))
  }

  // If her district faded, there's something to name, and otherwise there's nothing.
  claim if country.cells().has(home) {
    day.districts_left(country).has(home) == (result.is_empty() and not day.crossed_out.has(home))
  }

  day.ticks().filter(tick => not could_see(country, home, tick.offset, tick.sight))
}

pub proof fn right_ticks_never_fade_home(day: Day, country: Country, home: Cell) {
  require country.cells().has(home)
  spec notebook = noted(walk(country, home, day.moves))
  claim every tick in false_ticks(day, country, home) { mark(tick, notebook) != :right }
  claim if not day.crossed_out.has(home) and every tick in day.ticks() { notebook.has(tick) } {
    day.districts_left(country).has(home)
  }
}

// So one right tick never replaces another, and all her sketches can be ticked at once.
pub proof fn sketches_are_never_rivals(country: Country, home: Cell, moves: [Bearing]) {
  require has_one_record_per_cell(country)
  spec notebook = noted(walk(country, home, moves))
  claim every a in notebook {
    every b in notebook { a.answers(b) == (a == b) }
  }
}

// With every sketch ticked rightly and no other mark, the map leaves what the review ends with.
pub proof fn full_ticks_match_the_review(day: Day, country: Country, home: Cell) {
  spec scenes = walk(country, home, day.moves)
  require day.crossed_out.is_empty()
  require every tick in day.ticks() { noted(scenes).has(tick) }
  require every clue in noted(scenes) { day.ticks().has(clue) }
  claim if review(country, scenes).last() is some(last) {
    every cell: Cell { day.districts_left(country).has(cell) == last.remaining.has(cell) }
  }
}
