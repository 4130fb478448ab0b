// One day, from waking to the guess: what's saved of it, and how each act changes that.
import json { Json }
import ./clues { Clue, candidates, noted, shows }
import ./customs { Custom }
import ./grid { Bearing, Cell, Offset }
import ./records { Country }
import ./roads { is_crossroads_or_border, keeps_to_roads, position, position_after, runs_two_miles }
import ./scenes { Scene, Spot, agrees_with_atlas, could_see, walk }
import ./starts { short_walk }

part day/walking, day/hurrying, day/ticks, day/scoring

pub const daylight = 12  // A mile takes an hour, since she stops to sketch.

// All that a player can do in a day.
pub type Act =
  | step(Bearing)
  | hurry(Bearing)
  | tick(Clue)
  | cross_out(Cell)
  | rub_out
  | pin(Cell)
  | declare(Cell)

// Her ticks and crosses are pencil marks, and may well be wrong.
//
// `old_ticks` only ever comes from a save that's older than the notebook's pages. It's kept, and
// Day has no new version, since a tab that's still open from then would read such days as blank,
// and save them that way. Use `ticks` and `set_ticks`, and neither field.
pub type Day {
  pub readonly moves: List<Bearing> = [],
  pub readonly hurried_past: List<Int> = [],  // The miles whose scenes never came into view.
  old_ticks: List<Custom> = [],
  page_ticks: List<Clue> = [],
  pub readonly crossed_out: List<Cell> = [],
  pub readonly pin: Cell? = none,
  pub readonly is_over: Bool = false,
}
  claim @moves.size <= daylight
  claim if @is_over { @pin is not none }

pub Day is Json { old_ticks as "ticked" }

pub fn Day.new() -> Day { Day {} }

pub fn Day.apply(edit self, act: Act, country: Country, home: Cell) {
  // Once the answer shows, she can neither move her pin nor add to what she saw.
  claim if old @is_over { identical(self, old self) }

  // A mile is added just when she sets off along a road by daylight, and none is taken back. If she
  // hurries from a crossroads or a border there are two, and only then does one go by unseen.
  claim if act is :step(bearing) | :hurry(bearing) and old @can_step(bearing, country, home) {
    if act is :hurry(_) and is_crossroads_or_border(position_after(old @moves)) {
      @moves == old @moves + [bearing, bearing]
        and @hurried_past == old @hurried_past + [@moves.size - 1]
    } else {
      @moves == old @moves + [bearing] and @hurried_past == old @hurried_past
    }
  } else {
    @moves == old @moves and @hurried_past == old @hurried_past
  }

  // The day ends just when she names a district, and that district is her guess.
  claim if act is :declare(cell) and country.cells().has(cell) and not old @is_over {
    @is_over and @pin == cell
  } else {
    @is_over == old @is_over
  }

  // Her pin moves only to a district that she picks.
  claim if act is :pin(cell) | :declare(cell) and country.cells().has(cell) and not old @is_over {
    @pin == cell
  } else {
    @pin == old @pin
  }

  // A mark goes only if she undoes it, ticks a rival or rubs them all out.
  claim every tick in old @ticks() {
    @ticks().has(tick) or act is :rub_out or (act is :tick(it) and it.answers(tick))
  }

  claim every cell in old @crossed_out {
    @crossed_out.has(cell) or act is :rub_out or act == :cross_out(cell)
  }

  // Pressing a tick puts it there or takes it away, and leaves no rival. No other tick appears.
  claim if act is :tick(pressed) and not old @is_over {
    @ticks().has(pressed) != old @ticks().has(pressed)
      and every tick in @ticks() { tick == pressed or not tick.answers(pressed) }
  }

  claim every tick in @ticks() { old @ticks().has(tick) or act == :tick(tick) }
  claim if act is :rub_out and not old @is_over { @ticks().is_empty() and @crossed_out.is_empty() }

  claim if old @could_be_played(country, home) { @could_be_played(country, home) }

  if @is_over { return }
  match act {
    :step(bearing) => if @can_step(bearing, country, home) { @moves.push(bearing) }
    :hurry(bearing) => @hurry(bearing, country, home)
    :tick(clue) => @set_ticks(after_pressing(clue, @ticks()))
    :cross_out(cell) if @crossed_out.has(cell) => @crossed_out.retain(other => other != cell)
    :cross_out(cell) => @crossed_out.push(cell)
    :rub_out => {
      @set_ticks([])
      @crossed_out = []
    }
    :pin(cell) => if country.cells().has(cell) { @pin = cell }
    :declare(cell) => if country.cells().has(cell) { (@pin, @is_over) = (cell, true) }
  }
}

// A saved day can say anything. One that was really played keeps to the roads, and pins no water.
// She only hurries past a lane, and goes straight on from it.
pub spec fn Day.could_be_played(self, country: Country, home: Cell) -> Bool {
  (@moves.is_empty() or keeps_to_roads(@moves, country, home))
    and (every mile in @hurried_past {
      0 < mile < @moves.size and mile % 2 == 1 and @moves[mile] == @moves[mile - 1]
    })
    and if @pin is some(pin) { country.cells().has(pin) }
}

pub fn Day.is_possible(self, country: Country, home: Cell) -> Bool {
  claim result == @could_be_played(country, home)

  if not @hurried_past.all(mile => is_on_a_lane(mile) and @goes_straight_on(mile)) { return false }
  if @pin is some(pin) and not country.cells().has(pin) { return false }
  @moves.is_empty() or walk(country, home, @moves).size > @moves.size
}

fn Day.goes_straight_on(self, mile: Int) -> Bool {
  0 < mile < @moves.size and @moves[mile] == @moves[mile - 1]
}
