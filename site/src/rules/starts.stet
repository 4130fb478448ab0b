// Choosing where she wakes.
import random
import ./clues { candidates, noted, stays_a_candidate }
import ./customs { Topic }
import ./grid { Bearing, Cell }
import ./records { Country, District, has_one_record_per_cell }
import ./roads { keeps_to_roads }
import ./scenes { walk }

pub const short_walk = 5  // In miles.
pub const mornings = 5

// A district to wake in, and one of the shortest walks that give it away.
pub data Start { home: Cell, telling_walk: List<Bearing> }

pub spec fn is_fair(country: Country, start: Start) -> Bool {
  start.telling_walk.size <= 5
    and candidates(country, noted(walk(country, start.home, start.telling_walk))) == [start.home]
}

// Whether she could take this walk, and would then know where she woke.
spec fn gives_away(country: Country, home: Cell, moves: [Bearing]) -> Bool {
  keeps_to_roads(moves, country, home)
    and candidates(country, noted(walk(country, home, moves))) == [home]
}

spec fn has_a_shortest_walk(country: Country, start: Start) -> Bool {
  gives_away(country, start.home, start.telling_walk) and every moves: List<Bearing> {
    if moves.size < start.telling_walk.size { not gives_away(country, start.home, moves) }
  }
}

// Every walk that's a mile longer than one of these.
fn lengthened(country: Country, home: Cell, walks: [List<Bearing>]) -> List<List<Bearing>> {
  claim every moves in result {
    any shorter in walks { moves.size == shorter.size + 1 }
  }

  claim every moves: List<Bearing> {
    if moves.size > 0
        and walks.has(moves[..moves.size - 1])
        and keeps_to_roads(moves, country, home) {
      result.has(moves)
    }
  }

  longer = walks.flat_map(moves => Bearing.all.map(bearing => moves + [bearing]))

  prove every moves: List<Bearing> {
    if moves.size > 0 and walks.has(moves[..moves.size - 1]) { longer.has(moves) }
  }

  longer.filter(moves => walk(country, home, moves).size > moves.size)
}

// This is none if no short walk would tell `home` from every other district.
fn fair_start(country: Country, home: Cell) -> Start? {
  claim if result is some(start) { start.home == home and is_fair(country, start) }
  claim if result is some(start) { has_a_shortest_walk(country, start) }
  claim every moves: List<Bearing> {
    if moves.size <= 5 and gives_away(country, home, moves) { result is not none }
  }

  var walks: List<List<Bearing>> = [[]]
  for miles in 0..=short_walk {
    invariant every moves in walks { moves.size == miles }
    invariant every moves in walks { miles == 0 or keeps_to_roads(moves, country, home) }
    invariant every moves: List<Bearing> {
      if moves.size == miles and keeps_to_roads(moves, country, home) { walks.has(moves) }
    }

    invariant every moves: List<Bearing> {
      if moves.size < miles { not gives_away(country, home, moves) }
    }

    for moves in walks {
      if candidates(country, noted(walk(country, home, moves))) == [home] {
        return Start { home, telling_walk: moves }
      }
    }

    walks = lengthened(country, home, walks)
  }

  none
}

// How many districts have these four customs, counting this one.
spec fn lookalikes(country: Country, district: District) -> Int {
  country.districts.count(
    other => other.roof == district.roof
      and other.crop == district.crop
      and other.fence == district.fence
      and other.ending == district.ending
  )
}

spec fn is_no_harder(country: Country, earlier: Cell, later: Cell) -> Bool {
  any a in country.districts {
    any b in country.districts {
      a.cell == earlier and b.cell == later and lookalikes(country, a) <= lookalikes(country, b)
    }
  }
}

// How many other districts keep all the same customs. Only a border can tell such twins apart.
fn count_twins(country: Country, district: District) -> Int {
  claim result == lookalikes(country, district) - 1

  country.districts.count(other => Topic.all.all(topic => other.keeps(district.custom(topic)))) - 1
}

// A start for each morning of a tour, from the easiest to the hardest.
pub fn choose_starts(country: Country) -> List<Start> {
  claim every start in result { is_fair(country, start) }
  claim every start in result { has_a_shortest_walk(country, start) }

  // There are five, unless fewer districts than that are fair.
  claim result.size
    == min(5, country.districts.count(it => fair_start(country, it.cell) is not none))

  // She never wakes in the same place twice, and no morning is easier than an earlier one.
  claim if has_one_record_per_cell(country) { result.all_distinct(start => start.home) }
  claim every later in 0..result.size {
    every earlier in 0..later {
      is_no_harder(country, result[earlier].home, result[later].home)
    }
  }

  // Of all the fair districts, the first is as easy as any, and the last as hard.
  claim every district in country.districts {
    if fair_start(country, district.cell) is not none {
      result.size > 0
        and is_no_harder(country, result[0].home, district.cell)
        and is_no_harder(country, district.cell, result[result.size - 1].home)
    }
  }

  var districts = country.districts, rng = random.new(country.number)
  rng.shuffle(edit districts)
  districts.sort_by(district => count_twins(country, district))

  fair = districts.filter_map(district => fair_start(country, district.cell))
  proof permutation_distinct(districts, country.districts, district => district.cell)
  proof stay_in_order(country, districts)
  prove every district in country.districts {
    if fair_start(country, district.cell) is not none {
      any start in fair { start.home == district.cell }
    }
  }

  prove every start in fair {
    is_no_harder(country, fair[0].home, start.home)
      and is_no_harder(country, start.home, fair[fair.size - 1].home)
  }

  if fair.size <= mornings { return fair }
  List.filled_by(mornings, morning => fair[morning * (fair.size - 1) / (mornings - 1)])
}

// Leaving out the unfair districts neither repeats nor reorders the rest.
proof fn stay_in_order(country: Country, districts: [District]) {
  require every district in districts { country.districts.has(district) }
  require every later in 0..districts.size {
    every earlier in 0..later {
      lookalikes(country, districts[earlier]) <= lookalikes(country, districts[later])
    }
  }

  spec fair = districts.filter_map(district => fair_start(country, district.cell))
  claim if districts.all_distinct(district => district.cell) {
    fair.all_distinct(start => start.home)
  }

  claim every later in 0..fair.size {
    every earlier in 0..=later { is_no_harder(country, fair[earlier].home, fair[later].home) }
  }

  if districts.size > 0 { stay_in_order(country, districts[..districts.size - 1]) }
}

// Someone who took the telling walk can't be marked wrong for a district that looks just the same.
pub proof fn has_no_double(country: Country, start: Start, other: Cell) {
  require is_fair(country, start) and country.cells().has(other) and other != start.home
  claim noted(walk(country, other, start.telling_walk))
    != noted(walk(country, start.home, start.telling_walk))

  stays_a_candidate(
    country,
    other,
    start.telling_walk,
    noted(walk(country, start.home, start.telling_walk)),
  )
}
