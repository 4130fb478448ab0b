// What hurrying may and may not change. These are only proofs, and the code is in day.stet.
import ./clues { Clue, noted, shows }
import ./day { Act, Day }
import ./grid { Bearing, Cell }
import ./records { Country }
import ./roads { is_crossroads_or_border, position_after, runs_two_miles }
import ./scenes { walk }

// This is an ordinary function, since a spec function can't assume that `apply` returns.
fn after(take day: Day, act: Act, country: Country, home: Cell) -> Day? {
  day.apply(act, country, home)
  day
}

// A hurry is the same as walking a mile, and then another unless she's at a crossroads or a border.
// She takes the same road, so it uses the same daylight, and her pin earns the same points.
pub proof fn costs_as_much_as_walking(day: Day, bearing: Bearing, country: Country, home: Cell) {
  claim if after(day, :hurry(bearing), country, home) is some(hurried)
      and after(day, :step(bearing), country, home) is some(once)
      and after(once, :step(bearing), country, home) is some(twice) {
    walked = if is_crossroads_or_border(position_after(once.moves)) { once } else { twice }
    hurried.moves == walked.moves and hurried.points(home) == walked.points(home)
  }

  if day.can_step(bearing, country, home) { runs_two_miles(day.moves, bearing, country, home) }
}

// Neither dusk nor the shore can leave her halfway.
pub proof fn always_arrives(day: Day, bearing: Bearing, country: Country, home: Cell) {
  require day.can_step(bearing, country, home)
  claim if after(day, :hurry(bearing), country, home) is some(hurried) {
    is_crossroads_or_border(position_after(hurried.moves))
  }
}

// Her notebook, and so the review, has all that she saw where she stopped, and nothing else.
pub proof fn notes_only_what_came_into_view(day: Day, country: Country, home: Cell, clue: Clue) {
  spec walked = walk(country, home, day.moves)

  claim noted(day.scenes(country, home)).has(clue)
    == any mile in 0..walked.size { not day.hurried_past.has(mile) and shows(walked[mile], clue) }
}
