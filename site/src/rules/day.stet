// One day, from waking to the guess.
import json { Json }
import ./clues { Clue, candidates }
import ./customs { Custom }
import ./grid { Bearing, Cell, Offset }
import ./records { Country }
import ./roads { is_crossroads_or_border, keeps_to_roads, position, position_after, runs_two_miles }
import ./scenes { Scene, Spot, agrees_with_atlas, could_see, walk }
import ./starts { short_walk }

pub const daylight = 12  // A mile takes an hour, since she stops to sketch.
pub const full_marks = 100
pub const points_per_extra_mile = 5
pub const next_door_points = 25

// All that a player can do in a day.
pub type Act =
  | step(Bearing)
  | hurry(Bearing)
  | tick(Clue)
  | cross_out(Cell)
  | rub_out
  | pin(Cell)
  | declare(Cell)

// Her ticks and crosses are pencil marks, and may well be wrong.
//
// `old_ticks` only ever comes from a save that's older than the notebook's pages. It's kept, and
// Day has no new version, since a tab that's still open from then would read such days as blank,
// and save them that way. Use `ticks` and `set_ticks`, and neither field.
pub type Day {
  pub readonly moves: List<Bearing> = [],
  pub readonly hurried_past: List<Int> = [],  // The miles whose scenes never came into view.
  old_ticks: List<Custom> = [],
  page_ticks: List<Clue> = [],
  pub readonly crossed_out: List<Cell> = [],
  pub readonly pin: Cell? = none,
  pub readonly is_over: Bool = false,
}
  claim @moves.size <= daylight
  claim if @is_over { @pin is not none }

pub Day is Json { old_ticks as "ticked" }

pub fn Day.new() -> Day { Day {} }

// The ticks of every page. The old ones belong to where she woke.
pub fn Day.ticks(self) -> List<Clue> {
  claim result.size == @old_ticks.size + @page_ticks.size
    and result[@old_ticks.size..] == @page_ticks
  claim every i in 0..@old_ticks.size {
    result[i] == Clue { offset: Offset { east: 0, south: 0 }, sight: :custom(@old_ticks[i]) }
  }

  @old_ticks.map(custom => Clue { offset: Offset {}, sight: :custom(custom) }) + @page_ticks
}

fn Day.set_ticks(edit self, take ticks: List<Clue>) { (@old_ticks, @page_ticks) = ([], ticks) }

fn after_pressing(pressed: Clue, ticks: [Clue]) -> List<Clue> {
  others = ticks.filter(tick => not tick.answers(pressed))
  if ticks.has(pressed) { others } else { others + [pressed] }
}

// Where she was after each mile, whether or not she stopped there.
pub fn Day.route(self, country: Country, home: Cell) -> List<Spot> {
  spec walked = walk(country, home, @moves)
  claim result.size == walked.size
  claim every mile in 0..result.size { result[mile] == walked[mile].spot }

  walk(country, home, @moves).map(scene => scene.spot)
}

// A scene that came into view, and how many miles she had walked by then.
pub data Stop { key mile: Size, scene: Scene }

// She stops where she wakes, and then at each mile that she doesn't hurry past.
pub fn Day.stops(self, country: Country, home: Cell) -> List<Stop> {
  spec walked = walk(country, home, @moves)
  claim every stop in result {
    stop.mile < walked.size and not @hurried_past.has(stop.mile) and stop.scene == walked[stop.mile]
  }

  claim every mile in 0..walked.size {
    @hurried_past.has(mile) or any stop in result { stop.mile == mile }
  }

  claim every i in 1..result.size { result[i - 1].mile < result[i].mile }

  var stops = List<Stop>()
  for mile, scene in walk(country, home, @moves) {
    if not @hurried_past.has(mile) { stops.push(Stop { mile, scene }) }
  }

  stops
}

// All that came into view.
pub fn Day.scenes(self, country: Country, home: Cell) -> List<Scene> {
  spec walked = walk(country, home, @moves)
  spec stops = @stops(country, home)
  claim result.size == stops.size
  claim every i in 0..result.size { result[i] == walked[stops[i].mile] }
  claim every scene in result { agrees_with_atlas(scene, country, home) }

  @stops(country, home).map(stop => stop.scene)
}

fn Day.has_missed(self, spot: Spot, country: Country, home: Cell) -> Bool {
  spec walked = walk(country, home, @moves)

  // She came to that place, going either way, and was hurrying past it every time.
  claim result
    == ((any scene in walked { position(scene.spot) == position(spot) })
      and every mile in 0..walked.size {
        if position(walked[mile].spot) == position(spot) { @hurried_past.has(mile) }
      })

  var has_passed = false
  for mile, scene in walk(country, home, @moves) {
    invariant has_passed == any seen in walked[..mile] { position(seen.spot) == position(spot) }
    invariant every earlier in 0..mile {
      if position(walked[earlier].spot) == position(spot) { @hurried_past.has(earlier) }
    }

    if scene.spot.miles() != spot.miles() { continue }
    if not @hurried_past.has(mile) { return false }
    has_passed = true
  }

  has_passed
}

// The miles of another walk whose places she hurried past, and never stopped at.
pub fn Day.missed_miles(self, other: [Bearing], country: Country, home: Cell) -> List<Int> {
  spec along = walk(country, home, other)
  claim every mile: Int {
    result.has(mile) == (0 <= mile < along.size and @has_missed(along[mile].spot, country, home))
  }

  claim every i in 1..result.size { result[i - 1] < result[i] }

  // She's never told that she didn't see a place that she sketched.
  claim every mile in result {
    every scene in @scenes(country, home) { scene.spot != along[mile].spot }
  }

  var missed = List<Int>()
  for mile, scene in walk(country, home, other) {
    if @has_missed(scene.spot, country, home) { missed.push(mile) }
  }

  missed
}

// Crossroads and borders are two miles apart, so every odd mile is on a lane between them.
fn is_on_a_lane(mile: Int) -> Bool { mile % 2 == 1 }

fn Day.goes_straight_on(self, mile: Int) -> Bool {
  0 < mile < @moves.size and @moves[mile] == @moves[mile - 1]
}

// A saved day can say anything. One that was really played keeps to the roads, and pins no water.
// She only hurries past a lane, and goes straight on from it.
pub spec fn Day.could_be_played(self, country: Country, home: Cell) -> Bool {
  (@moves.is_empty() or keeps_to_roads(@moves, country, home))
    and (every mile in @hurried_past {
      0 < mile < @moves.size and mile % 2 == 1 and @moves[mile] == @moves[mile - 1]
    })
    and if @pin is some(pin) { country.cells().has(pin) }
}

pub fn Day.is_possible(self, country: Country, home: Cell) -> Bool {
  claim result == @could_be_played(country, home)

  if not @hurried_past.all(mile => is_on_a_lane(mile) and @goes_straight_on(mile)) { return false }
  if @pin is some(pin) and not country.cells().has(pin) { return false }
  @moves.is_empty() or walk(country, home, @moves).size > @moves.size
}

pub fn Day.can_step(self, bearing: Bearing, country: Country, home: Cell) -> Bool {
  claim result
    == (not @is_over and @moves.size < 12 and keeps_to_roads(@moves + [bearing], country, home))

  if @is_over or @moves.size >= daylight { return false }
  moves = @moves + [bearing]
  walk(country, home, moves).size > moves.size
}

pub fn Day.apply(edit self, act: Act, country: Country, home: Cell) {
  // Once the answer shows, she can neither move her pin nor add to what she saw.
  claim if old @is_over { identical(self, old self) }

  // A mile is added just when she sets off along a road by daylight, and none is taken back. If she
  // hurries from a crossroads or a border there are two, and only then does one go by unseen.
  claim if act is :step(bearing) | :hurry(bearing) and old @can_step(bearing, country, home) {
    if act is :hurry(_) and is_crossroads_or_border(position_after(old @moves)) {
      @moves == old @moves + [bearing, bearing]
        and @hurried_past == old @hurried_past + [@moves.size - 1]
    } else {
      @moves == old @moves + [bearing] and @hurried_past == old @hurried_past
    }
  } else {
    @moves == old @moves and @hurried_past == old @hurried_past
  }

  // The day ends just when she names a district, and that district is her guess.
  claim if act is :declare(cell) and country.cells().has(cell) and not old @is_over {
    @is_over and @pin == cell
  } else {
    @is_over == old @is_over
  }

  // Her pin moves only to a district that she picks.
  claim if act is :pin(cell) | :declare(cell) and country.cells().has(cell) and not old @is_over {
    @pin == cell
  } else {
    @pin == old @pin
  }

  // A mark goes only if she undoes it, ticks a rival or rubs them all out.
  claim every tick in old @ticks() {
    @ticks().has(tick) or act is :rub_out or (act is :tick(it) and it.answers(tick))
  }

  claim every cell in old @crossed_out {
    @crossed_out.has(cell) or act is :rub_out or act == :cross_out(cell)
  }

  // Pressing a tick puts it there or takes it away, and leaves no rival. No other tick appears.
  claim if act is :tick(pressed) and not old @is_over {
    @ticks().has(pressed) != old @ticks().has(pressed)
      and every tick in @ticks() { tick == pressed or not tick.answers(pressed) }
  }

  claim every tick in @ticks() { old @ticks().has(tick) or act == :tick(tick) }
  claim if act is :rub_out and not old @is_over { @ticks().is_empty() and @crossed_out.is_empty() }

  claim if old @could_be_played(country, home) { @could_be_played(country, home) }

  if @is_over { return }
  match act {
    :step(bearing) => if @can_step(bearing, country, home) { @moves.push(bearing) }
    :hurry(bearing) => @hurry(bearing, country, home)
    :tick(clue) => @set_ticks(after_pressing(clue, @ticks()))
    :cross_out(cell) if @crossed_out.has(cell) => @crossed_out.retain(other => other != cell)
    :cross_out(cell) => @crossed_out.push(cell)
    :rub_out => {
      @set_ticks([])
      @crossed_out = []
    }
    :pin(cell) => if country.cells().has(cell) { @pin = cell }
    :declare(cell) => if country.cells().has(cell) { (@pin, @is_over) = (cell, true) }
  }
}

// A lane always runs on to a crossroads or a border, and dusk never falls on one.
fn Day.hurry(edit self, bearing: Bearing, country: Country, home: Cell) {
  if not @can_step(bearing, country, home) { return }
  proof runs_two_miles(@moves, bearing, country, home)

  @moves.push(bearing)
  if is_on_a_lane(@moves.size) {
    @hurried_past.push(@moves.size)
    @moves.push(bearing)
  }
}

// The districts that don't fade. It isn't told where she woke.
pub fn Day.districts_left(self, country: Country) -> List<Cell> {
  // One fades just when it's crossed out, or some tick would be false had she woken there.
  claim every cell: Cell {
    result.has(cell)
      == (country.cells().has(cell)
        and not @crossed_out.has(cell)
        and every tick in @ticks() { could_see(country, cell, tick.offset, tick.sight) })
  }

  candidates(country, @ticks()).filter(cell => not @crossed_out.has(cell))
}

pub type Verdict = found | next_door | lost

pub fn Day.verdict(self, home: Cell) -> Verdict {
  claim (result == :found) == (@pin == home)

  pin = @pin else return :lost
  if pin == home { :found } else if pin.is_beside(home) { :next_door } else { :lost }
}

pub fn Day.points(self, home: Cell) -> Int {
  claim result == match @pin {
    some(pin) if pin == home => min(100, 125 - 5 * @moves.size)
    some(pin) if pin.is_beside(home) => 25
    else => 0
  }

  match @verdict(home) {
    :found => full_marks - points_per_extra_mile * max(0, @moves.size - short_walk)
    :next_door => next_door_points
    :lost => 0
  }
}
