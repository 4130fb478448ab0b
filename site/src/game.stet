// The state of the game. The address says which country it's in, and the journal how far it has
// got.
import router
import storage
import ./atlas/chart { survey }
import ./invention/country { invent }
import ./rules/clues { Clue, shows }
import ./rules/day { Act, Stop }
import ./rules/grid { Bearing }
import ./rules/starts { choose_starts }
import ./rules/tour { CountryNumber, Journal, largest_number, read_journal }

const step_time = 1200ms  // This matches --step-time in style.css.

live journal = storage.slot("journal", Journal(), from_text: read_journal)

// This is the country for an address that doesn't name one.
var usual_number = @journal.value.tours.last()?.country else any_number()

pub live number = CountryNumber.of(router.query("country")?.to_int() else 0) else @usual_number
pub live country = invent(@number)
pub live chart = survey(@country)
pub live starts = choose_starts(@country)

pub live tour = @journal.value.resume(@number, @country, @starts)
pub live morning = @tour.past.size
pub live day = @tour.today
pub live start = @starts[@morning]
pub live route = @day.route(@country, @start.home)
pub live stops = @day.stops(@country, @start.home)
pub live scenes = @day.scenes(@country, @start.home)
pub live open_ways = Bearing.all.filter(bearing => @day.can_step(bearing, @country, @start.home))

// Her notebook has a page for each district that she has sketched, the earliest first.
pub live pages = Set.of(@scenes.map(scene => scene.spot.offset)).keys()

// This changes with each new morning, review or country, so a var for one screen can restart on it.
pub live stage = (@number, @morning, @day.is_over)

pub var is_hurrying = false

task stop_hurrying {
  restart on @stage

  @is_hurrying = false
}

pub fn toggle_hurry() {
  if not @day.is_over { @is_hurrying = not @is_hurrying }
}

// So that the address can always be shared or bookmarked.
task name_the_country { router.replace("?country={@number}") }

fn any_number() -> CountryNumber { 1 + Random.below(largest_number) }

pub fn visit_new_country() { router.push("?country={any_number()}") }

// Trees and sheep are placed by the morning, and not by the district, so they give nothing away.
pub fn scenery_seed(on_morning: Int) -> Int { @number * @starts.size + on_morning }

// Where a clue first came into view.
pub fn first_seen(clue: Clue) -> Stop {
  @stops.first_where(stop => shows(stop.scene, clue)) else panic("a clue was noted but never seen")
}

// This works on the newest saved tour, which another tab may have changed.
pub fn play(act: Act) {
  (shown, visited, records, homes) = (@tour, @number, @country, @starts)
  @journal.change(it => it.play(act, shown, visited, records, homes))
}

pub fn next_morning() {
  (shown, visited, records, homes) = (@tour, @number, @country, @starts)
  @journal.change(it => it.sleep(shown, visited, records, homes))
}

// One move has to end before the next begins, so that each scene where she stops is seen.
pub action step(bearing: Bearing) {
  skip if running

  if not @open_ways.has(bearing) { return }
  play(if @is_hurrying { :hurry(bearing) } else { :step(bearing) })
  await sleep(step_time)
}
