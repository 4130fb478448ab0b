// A tour is five mornings in one country. The journal has the latest tours, and is all that's
// saved, since a country can be invented again from its number.
import json { Json }
import ./day { Day }

pub const largest_number = 999_999
const tours_kept = 50

pub type CountryNumber = Int where 1 <= it <= largest_number

pub data Tour { country: CountryNumber, past: List<Day> = [], today: Day = Day() }

// The tour that was played most recently is last.
pub data Journal { tours: List<Tour> = [] }

pub Tour is Json
pub Journal is Json

pub fn Tour.finished_days(self) -> List<Day> {
  if @today.is_over { @past + [@today] } else { @past }
}

// This does nothing before the guess, or on the last of the mornings.
pub fn Tour.sleep(edit self, mornings: Size) {
  if @today.is_over and @past.size + 1 < mornings { @past.push(replace(edit @today, Day())) }
}

pub fn Journal.tour(self, country: CountryNumber) -> Tour {
  @tours.first_where(tour => tour.country == country) else Tour { country }
}

pub fn Journal.record(edit self, take tour: Tour) {
  @tours.retain(other => other.country != tour.country)
  @tours.push(tour)
  if @tours.size > tours_kept { @tours.remove(0) }
}
