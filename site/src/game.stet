// The state of the game.
import router
import ./atlas/chart { survey }
import ./invention/country { invent }
import ./rules/clues { Clue, shows }
import ./rules/day { Act, Day }
import ./rules/grid { Bearing, Cell }
import ./rules/scenes { walk }
import ./rules/starts { choose_starts }

const step_time = 1200ms  // This matches --step-time in style.css.

live number = router.query("country")?.to_int() else 1

pub live country = invent(@number)
pub live chart = survey(@country)
live starts = choose_starts(@country)

pub var day = Day()

pub live start = @starts[0]
pub live scenes = walk(@country, @start.home, @day.moves)
pub live open_ways = Bearing.all.filter(bearing => @day.can_step(bearing, @country, @start.home))

// How many miles she had walked when a clue first came into view.
pub fn first_seen(clue: Clue) -> Size {
  @scenes.find_where(scene => shows(scene, clue)) else panic("a clue was noted without being seen")
}

pub fn play(act: Act) { @day.apply(act, @country, @start.home) }

// One mile has to end before the next begins, so that no scene goes by unseen.
pub action step(bearing: Bearing) {
  skip if running

  if not @open_ways.has(bearing) { return }
  play(:step(bearing))
  await sleep(step_time)
}
