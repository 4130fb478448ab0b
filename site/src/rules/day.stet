// One day, from waking to the guess.
import json { Json }
import ./customs { Custom }
import ./grid { Bearing, Cell }
import ./records { Country, District }
import ./roads { keeps_to_roads }
import ./scenes { walk }
import ./starts { short_walk }

pub const daylight = 12  // A mile takes an hour, since she stops to sketch.
pub const full_marks = 100
pub const points_per_extra_mile = 5
pub const next_door_points = 25

// All that a player can do in a day.
pub type Act = step(Bearing) | tick(Custom) | cross_out(Cell) | rub_out | pin(Cell) | declare(Cell)

// `ticked` and `crossed_out` are her pencil marks in the atlas, and may well be wrong.
pub type Day {
  pub readonly moves: List<Bearing> = [],
  pub readonly ticked: List<Custom> = [],
  pub readonly crossed_out: List<Cell> = [],
  pub readonly pin: Cell? = none,
  pub readonly is_over: Bool = false,
}
  claim @moves.size <= daylight
  claim if @is_over { @pin is not none }

pub Day is Json

pub fn Day.new() -> Day { Day {} }

// A saved day can say anything. One that was really played keeps to the roads, and pins no water.
pub fn Day.is_possible(self, country: Country, home: Cell) -> Bool {
  claim result
    == ((@moves.is_empty() or keeps_to_roads(@moves, country, home))
      and if @pin is some(pin) { country.cells().has(pin) })

  if @pin is some(pin) and not country.cells().has(pin) { return false }
  @moves.is_empty() or walk(country, home, @moves).size > @moves.size
}

pub fn Day.can_step(self, bearing: Bearing, country: Country, home: Cell) -> Bool {
  claim result
    == (not @is_over and @moves.size < 12 and keeps_to_roads(@moves + [bearing], country, home))

  if @is_over or @moves.size >= daylight { return false }
  moves = @moves + [bearing]
  walk(country, home, moves).size > moves.size
}

pub fn Day.apply(edit self, act: Act, country: Country, home: Cell) {
  // Once the answer shows, she can neither move her pin nor add to what she saw.
  claim if old @is_over { identical(self, old self) }

  // Nor can a mile be taken back.
  claim @moves.starts_with(old @moves)

  // A mile is added just when she steps along a road by daylight.
  claim if act is :step(bearing) and old @can_step(bearing, country, home) {
    @moves == old @moves + [bearing]
  } else {
    @moves == old @moves
  }

  // The day ends just when she names a district, and that district is her guess.
  claim if act is :declare(cell) and country.cells().has(cell) and not old @is_over {
    @is_over and @pin == cell
  } else {
    @is_over == old @is_over
  }

  // Her pin moves only to a district that she picks.
  claim if act is :pin(cell) | :declare(cell) and country.cells().has(cell) and not old @is_over {
    @pin == cell
  } else {
    @pin == old @pin
  }

  // A mark goes only if she undoes it, ticks a rival or rubs them all out.
  claim every custom in old @ticked {
    @ticked.has(custom) or act is :rub_out or (act is :tick(it) and it.topic() == custom.topic())
  }

  claim every cell in old @crossed_out {
    @crossed_out.has(cell) or act is :rub_out or act == :cross_out(cell)
  }

  claim if old @is_possible(country, home) { @is_possible(country, home) }

  if @is_over { return }
  match act {
    :step(bearing) => if @can_step(bearing, country, home) { @moves.push(bearing) }
    :tick(custom) => {
      was_ticked = @ticked.has(custom)
      @ticked.retain(other => other.topic() != custom.topic())
      if not was_ticked { @ticked.push(custom) }
    }
    :cross_out(cell) if @crossed_out.has(cell) => @crossed_out.retain(other => other != cell)
    :cross_out(cell) => @crossed_out.push(cell)
    :rub_out => (@ticked, @crossed_out) = ([], [])
    :pin(cell) => if country.cells().has(cell) { @pin = cell }
    :declare(cell) => if country.cells().has(cell) { (@pin, @is_over) = (cell, true) }
  }
}

pub fn Day.rules_out(self, district: District) -> Bool {
  @crossed_out.has(district.cell) or not @ticked.all(custom => district.keeps(custom))
}

pub type Verdict = found | next_door | lost

pub fn Day.verdict(self, home: Cell) -> Verdict {
  claim (result == :found) == (@pin == home)

  pin = @pin else return :lost
  if pin == home { :found } else if pin.is_beside(home) { :next_door } else { :lost }
}

pub fn Day.points(self, home: Cell) -> Int {
  // However long she takes, being right is worth more than any wrong guess.
  claim if @pin == home { 65 <= result <= 100 } else { 0 <= result <= 25 }

  claim result == match @pin {
    some(pin) if pin == home => min(100, 125 - 5 * @moves.size)
    some(pin) if pin.is_beside(home) => 25
    else => 0
  }

  match @verdict(home) {
    :found => full_marks - points_per_extra_mile * max(0, @moves.size - short_walk)
    :next_door => next_door_points
    :lost => 0
  }
}
