// A tour is five mornings in one country. The journal has the latest tours, and is all that's
// saved, since a country can be invented again from its number.
import json { Json, RawJson }
import ./day { Act, Day }
import ./grid { Cell }
import ./records { Country }
import ./starts { Start }

pub const largest_number = 999_999
const tours_kept = 50

pub type CountryNumber = Int where 1 <= it <= largest_number

// Only this file can change a Tour or a Journal, so its claims cover every change to one.
pub type Tour {
  pub readonly country: CountryNumber,
  pub readonly past: List<Day> = [],
  pub readonly today: Day = Day(),
}

// The tour that was played most recently is last.
pub type Journal { pub readonly tours: List<Tour> = [] }

pub Tour is Json
pub Journal is Json

pub fn Tour.finished_days(self) -> List<Day> {
  claim result.starts_with(@past) and result.size == @past.size + Int(@today.is_over)
  claim if @today.is_over { result[@past.size] == @today }

  if @today.is_over { @past + [@today] } else { @past }
}

// Whether these days could have been played to their ends, on the first mornings of a tour.
spec fn were_played(days: [Day], country: Country, starts: [Start]) -> Bool {
  days.size <= starts.size and every morning in 0..days.size {
    days[morning].is_over and days[morning].could_be_played(country, starts[morning].home)
  }
}

spec fn Tour.is_possible(self, country: Country, starts: [Start]) -> Bool {
  @past.size < starts.size
    and were_played(@past, country, starts)
    and @today.could_be_played(country, starts[@past.size].home)
}

// Damage to one day doesn't reopen the guesses before it.
spec fn keeps_guesses(saved: Tour, kept: Tour, country: Country, starts: [Start]) -> Bool {
  every count in 0..=saved.past.size {
    days = saved.past[..count]
    if were_played(days, country, starts) { kept.finished_days().starts_with(days) }
  }
}

// What's saved may have been edited or damaged. This keeps as much as could have been played.
fn Tour.salvaged(self, country: Country, starts: [Start]) -> Tour {
  require starts.size > 0
  claim result.country == @country and result.is_possible(country, starts)
  claim if @is_possible(country, starts) { identical(result, self) }
  claim keeps_guesses(self, result, country, starts)

  var morning = 0
  while morning < min(@past.size, starts.size - 1) {
    // All the days before `morning` are kept.
    invariant 0 <= morning <= min(@past.size, starts.size - 1)
      and were_played(@past[..morning], country, starts)

    day = @past[morning]
    if not (day.is_over and day.is_possible(country, starts[morning].home)) { break }
    morning += 1
  }

  last = @past.get(morning) else @today
  today = if last.is_possible(country, starts[morning].home) { last } else { Day() }
  Tour { ..self, past: @past[..morning].list(), today }
}

// This does nothing before the guess, or on the last of the mornings.
fn Tour.sleep(edit self, mornings: Size) {
  claim @country == old @country and @finished_days() == old @finished_days()
  claim if old @today.is_over and old @past.size + 1 < mornings {
    @past == old @past + [old @today] and @today == Day()
  } else {
    identical(self, old self)
  }

  if @today.is_over and @past.size + 1 < mornings { @past.push(replace(edit @today, Day())) }
}

pub fn Journal.new() -> Journal { Journal {} }

// A Journal and a Tour whose parts are still unread, so that one bad part can't spoil the rest.
data SavedJournal is Json { tours: List<RawJson> = [] }
data SavedTour is Json { country: CountryNumber, past: List<RawJson> = [], today: RawJson? = none }

// A tour that can't be read is left out. A day that can't is blank, so `salvaged` starts it over.
pub fn read_journal(text: Str) -> Journal? {
  if json.try_decode<Journal>(text) is some(sound) { return sound }
  saved = try json.try_decode<SavedJournal>(text)
  Journal { tours: saved.tours.filter_map(read_tour) }
}

fn read_tour(raw: RawJson) -> Tour? {
  saved = try json.try_decode<SavedTour>(raw.text())
  today = saved.today.map(read_day) else Day()
  Tour { country: saved.country, past: saved.past.map(read_day), today }
}

fn read_day(raw: RawJson) -> Day { json.try_decode<Day>(raw.text()) else Day() }

fn Journal.tour(self, country: CountryNumber) -> Tour {
  claim result.country == country
  claim if @tours.any(tour => tour.country == country) {
    @tours.has(result)
  } else {
    result.past.is_empty() and result.today == Day()
  }

  @tours.first_where(tour => tour.country == country) else Tour { country }
}

// The tours of other countries are untouched and in order, but there's room for only the latest 49.
spec fn keeps_other_tours(before: Journal, after: Journal, country: Int) -> Bool {
  others = before.tours.filter(tour => tour.country != country)
  after.tours.size > 0 and after.tours[..after.tours.size - 1] == others[max(0, others.size - 49)..]
}

fn Journal.record(edit self, take tour: Tour) {
  claim @tours.last() == old tour and @tour(old tour.country) == old tour
  claim keeps_other_tours(old self, self, old tour.country)

  @tours.retain(other => other.country != tour.country)
  @tours.push(tour)
  if @tours.size > tours_kept { @tours.remove_range(0, @tours.size - tours_kept) }
}

// The tour to go on with, in the country that has this number, these records and these starts.
pub fn Journal.resume(self, number: CountryNumber, country: Country, starts: [Start]) -> Tour {
  require starts.size > 0
  claim result.country == number and result.is_possible(country, starts)
  claim if @tour(number).is_possible(country, starts) { identical(result, @tour(number)) }
  claim keeps_guesses(@tour(number), result, country, starts)

  @tour(number).salvaged(country, starts)
}

spec fn day_after(day: Day, act: Act, country: Country, home: Cell) -> Day {
  var changed = day
  changed.apply(act, country, home)
  changed
}

// `shown` is the tour on the player's screen, which another tab may have left behind.
pub fn Journal.play(
  edit self,
  act: Act,
  shown: Tour,
  number: CountryNumber,
  country: Country,
  starts: [Start],
) {
  require starts.size > 0
  spec before = old @resume(number, country, starts)
  claim @tour(number).past == before.past
  claim if before.today.is_over { @tour(number) == before }

  // An act is carried out if it still means what it did on the screen, and otherwise does nothing.
  // A pin or a guess names its district, so it means the same all morning.
  claim if shown.past.size == before.past.size
      and (shown.today == before.today or act is :pin(_) | :declare(_)) {
    @tour(number).today == day_after(before.today, act, country, starts[before.past.size].home)
  } else {
    @tour(number) == before
  }

  claim @tour(number).is_possible(country, starts) and keeps_other_tours(old self, self, number)

  var tour = @resume(number, country, starts)
  morning = tour.past.size
  means_the_same = shown.today == tour.today or act is :pin(_) | :declare(_)
  if shown.past.size == morning and means_the_same {
    tour.today.apply(act, country, starts[morning].home)
  }

  @record(tour)
}

pub fn Journal.sleep(
  edit self,
  shown: Tour,
  number: CountryNumber,
  country: Country,
  starts: [Start],
) {
  require starts.size > 0
  spec before = old @resume(number, country, starts)
  claim @tour(number).finished_days() == before.finished_days()

  // She leaves just the review that's on the screen, and only for a fresh morning.
  claim if shown.past.size == before.past.size
      and before.today.is_over
      and before.past.size + 1 < starts.size {
    @tour(number).past.size == shown.past.size + 1 and @tour(number).today == Day()
  } else {
    @tour(number) == before
  }

  claim @tour(number).is_possible(country, starts) and keeps_other_tours(old self, self, number)

  var tour = @resume(number, country, starts)
  if shown.past.size == tour.past.size { tour.sleep(starts.size) }
  @record(tour)
}
