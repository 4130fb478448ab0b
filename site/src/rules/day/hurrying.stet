// Hurrying: where it takes her, what it costs, and the miles that she misses by it.
part of day

// Crossroads and borders are two miles apart, so every odd mile is on a lane between them.
fn is_on_a_lane(mile: Int) -> Bool { mile % 2 == 1 }

// A lane always runs on to a crossroads or a border, and dusk never falls on one.
fn Day.hurry(edit self, bearing: Bearing, country: Country, home: Cell) {
  if not @can_step(bearing, country, home) { return }
  proof runs_two_miles(@moves, bearing, country, home)

  @moves.push(bearing)
  if is_on_a_lane(@moves.size) {
    @hurried_past.push(@moves.size)
    @moves.push(bearing)
  }
}

// This is an ordinary function, since a spec function can't assume that `apply` returns.
fn after(take day: Day, act: Act, country: Country, home: Cell) -> Day? {
  day.apply(act, country, home)
  day
}

// A hurry is the same as walking a mile, and then another unless she's at a crossroads or a border.
// She takes the same road, so it uses the same daylight, and her pin earns the same points.
pub proof fn costs_as_much_as_walking(day: Day, bearing: Bearing, country: Country, home: Cell) {
  claim if after(day, :hurry(bearing), country, home) is some(hurried)
      and after(day, :step(bearing), country, home) is some(once)
      and after(once, :step(bearing), country, home) is some(twice) {
    walked = if is_crossroads_or_border(position_after(once.moves)) { once } else { twice }
    hurried.moves == walked.moves and hurried.points(home) == walked.points(home)
  }

  if day.can_step(bearing, country, home) { runs_two_miles(day.moves, bearing, country, home) }
}

// Neither dusk nor the shore can leave her halfway.
pub proof fn always_arrives(day: Day, bearing: Bearing, country: Country, home: Cell) {
  require day.can_step(bearing, country, home)
  claim if after(day, :hurry(bearing), country, home) is some(hurried) {
    is_crossroads_or_border(position_after(hurried.moves))
  }
}

fn Day.has_missed(self, spot: Spot, country: Country, home: Cell) -> Bool {
  spec walked = walk(country, home, @moves)

  // She came to that place, going either way, and was hurrying past it every time.
  claim result
    == ((any scene in walked { position(scene.spot) == position(spot) })
      and every mile in 0..walked.size {
        if position(walked[mile].spot) == position(spot) { @hurried_past.has(mile) }
      })

  var has_passed = false
  for mile, scene in walk(country, home, @moves) {
    invariant has_passed == any seen in walked[..mile] { position(seen.spot) == position(spot) }
    invariant every earlier in 0..mile {
      if position(walked[earlier].spot) == position(spot) { @hurried_past.has(earlier) }
    }

    if scene.spot.miles() != spot.miles() { continue }
    if not @hurried_past.has(mile) { return false }
    has_passed = true
  }

  has_passed
}

// The miles of another walk whose places she hurried past, and never stopped at.
pub fn Day.missed_miles(self, other: [Bearing], country: Country, home: Cell) -> List<Int> {
  spec along = walk(country, home, other)
  claim every mile: Int {
    result.has(mile) == (0 <= mile < along.size and @has_missed(along[mile].spot, country, home))
  }

  claim every i in 1..result.size { result[i - 1] < result[i] }

  // She's never told that she didn't see a place that she sketched.
  claim every mile in result {
    every scene in @scenes(country, home) { scene.spot != along[mile].spot }
  }

  var missed = List<Int>()
  for mile, scene in walk(country, home, other) {
    if @has_missed(scene.spot, country, home) { missed.push(mile) }
  }

  missed
}
