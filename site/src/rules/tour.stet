// A tour is five mornings in one country. The journal has the latest tours, and is all that's
// saved, since a country can be invented again from its number.
import json { Json }
import ./day { Act, Day }
import ./grid { Cell }
import ./records { Country }

pub const largest_number = 999_999
const tours_kept = 50

pub type CountryNumber = Int where 1 <= it <= largest_number

// Only this file can change a Tour or a Journal, so its claims cover every change to one.
pub type Tour {
  pub readonly country: CountryNumber,
  pub readonly past: List<Day> = [],
  pub readonly today: Day = Day(),
}

// The tour that was played most recently is last.
pub type Journal { pub readonly tours: List<Tour> = [] }

pub Tour is Json
pub Journal is Json

pub fn Tour.finished_days(self) -> List<Day> {
  claim result.starts_with(@past) and result.size == @past.size + Int(@today.is_over)
  claim if @today.is_over { result[@past.size] == @today }

  if @today.is_over { @past + [@today] } else { @past }
}

pub fn Tour.play(edit self, act: Act, country: Country, home: Cell) {
  claim @country == old @country and identical(@past, old @past)
  claim if old @today.is_over { identical(self, old self) }

  @today.apply(act, country, home)
}

// This does nothing before the guess, or on the last of the mornings.
pub fn Tour.sleep(edit self, mornings: Size) {
  claim @country == old @country and @finished_days() == old @finished_days()
  claim if old @today.is_over and old @past.size + 1 < mornings {
    @past == old @past + [old @today] and @today == Day()
  } else {
    identical(self, old self)
  }

  if @today.is_over and @past.size + 1 < mornings { @past.push(replace(edit @today, Day())) }
}

pub fn Journal.new() -> Journal { Journal {} }

pub fn Journal.tour(self, country: CountryNumber) -> Tour {
  claim result.country == country
  claim if @tours.any(tour => tour.country == country) {
    @tours.has(result)
  } else {
    result.past.is_empty() and result.today == Day()
  }

  @tours.first_where(tour => tour.country == country) else Tour { country }
}

// The tours of other countries are untouched and in order, but there's room for only the latest 49.
spec fn keeps_other_tours(before: Journal, after: Journal, country: Int) -> Bool {
  others = before.tours.filter(tour => tour.country != country)
  after.tours.size > 0 and after.tours[..after.tours.size - 1] == others[max(0, others.size - 49)..]
}

pub fn Journal.record(edit self, take tour: Tour) {
  claim @tours.last() == old tour and @tour(old tour.country) == old tour
  claim keeps_other_tours(old self, self, old tour.country)

  @tours.retain(other => other.country != tour.country)
  @tours.push(tour)
  if @tours.size > tours_kept { @tours.remove_range(0, @tours.size - tours_kept) }
}
