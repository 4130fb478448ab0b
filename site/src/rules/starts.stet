// Choosing where she wakes.
import random
import ./clues { candidates, noted }
import ./customs { Topic }
import ./grid { Bearing, Cell }
import ./records { Country, District }
import ./scenes { walk }

pub const short_walk = 5  // In miles.
pub const mornings = 5

// A district to wake in, and one of the shortest walks that give it away.
pub data Start { home: Cell, telling_walk: List<Bearing> }

pub spec fn is_fair(country: Country, start: Start) -> Bool {
  start.telling_walk.size <= 5
    and candidates(country, noted(walk(country, start.home, start.telling_walk))) == [start.home]
}

// Every walk that's a mile longer than one of these.
fn lengthened(country: Country, home: Cell, walks: [List<Bearing>]) -> List<List<Bearing>> {
  longer = walks.flat_map(moves => Bearing.all.map(bearing => moves + [bearing]))
  longer.filter(moves => walk(country, home, moves).size > moves.size)
}

// This is none if no short walk would tell `home` from every other district.
fn fair_start(country: Country, home: Cell) -> Start? {
  claim if result is some(start) { start.home == home and is_fair(country, start) }

  var walks: List<List<Bearing>> = [[]]
  for miles in 0..=short_walk {
    invariant every moves in walks { moves.size == miles }

    for moves in walks {
      if candidates(country, noted(walk(country, home, moves))) == [home] {
        return Start { home, telling_walk: moves }
      }
    }

    walks = lengthened(country, home, walks)
  }

  none
}

// How many other districts keep all the same customs. Only a border can tell such twins apart.
fn count_twins(country: Country, district: District) -> Int {
  country.districts.count(other => Topic.all.all(topic => other.keeps(district.custom(topic)))) - 1
}

// A start for each morning of a tour, from the easiest to the hardest.
pub fn choose_starts(country: Country) -> List<Start> {
  claim every start in result { is_fair(country, start) }

  var districts = country.districts, rng = random.new(country.number)
  rng.shuffle(edit districts)
  districts.sort_by(district => count_twins(country, district))

  fair = districts.filter_map(district => fair_start(country, district.cell))
  if fair.size <= mornings { return fair }
  List.filled_by(mornings, morning => fair[morning * (fair.size - 1) / (mornings - 1)])
}

// Someone who took the telling walk can't be marked wrong for a district that looks just the same.
pub proof fn has_no_double(country: Country, start: Start, other: Cell) {
  require is_fair(country, start) and country.cells().has(other) and other != start.home
  claim noted(walk(country, other, start.telling_walk))
    != noted(walk(country, start.home, start.telling_walk))
}
