import ../rules/customs { Topic }
import ../rules/grid { Bearing }
import ../rules/starts { choose_starts }

expect invent(7) == invent(7) and invent(7).districts != invent(8).districts

// Some of the proofs take this for granted.
test "no two districts share a cell" (number: u32) {
  expect Set.of(invent(number).cells()).size == invent(number).districts.size
}

test "neighbors agree about the border between them" (number: u32) {
  country = invent(number)
  for district in country.districts {
    for side in Bearing.all {
      border = district.borders.toward(side)
      match country.district(district.cell.next(side)) {
        some(other) => expect border != :shore and border == other.borders.toward(side.opposite())
        none => expect border == :shore
      }
    }
  }
}

test "a custom's history lists just the districts that keep it" (number: u32) {
  country = invent(number)
  expect Topic.all.all(topic => country.histories.count(it => it.custom.topic() == topic) == 4)
  for history in country.histories {
    keepers = country.districts.filter(it => it.keeps(history.custom)).map(it => it.cell)
    expect history.years.keys() == keepers
    expect history.years.get(history.birthplace) == 0
  }
}

// This reads only the finished records, so the rivers and ranges are those that the atlas draws.
test "each custom came from next door, as soon as any rival could have" (number: u32) {
  country = invent(number)
  for history in country.histories {
    rivals = country.histories.filter(it => it.custom.topic() == history.custom.topic())
    for district in country.districts {
      years = history.years.get(district.cell) else continue
      if district.cell == history.birthplace { continue }

      var offers = List<(Custom, Int)>()
      for side in Bearing.all {
        delay = match district.borders.toward(side) {
          :open => 10
          :river => 30
          :mountains => 60
          :shore => continue
        }

        for rival in rivals {
          offers.push(
            (rival.custom, delay + (rival.years.get(district.cell.next(side)) else continue))
          )
        }
      }

      expect offers.has((history.custom, years)) and offers.all(offer => offer.1 >= years)
    }
  }
}

test "districts have different names, and none ends as a village's might" (number: u32) {
  district_names = invent(number).districts.map(district => district.name)
  expect Set.of(district_names).size == 44
  expect not district_names.any(name => Ending.all.any(ending => name.ends_with(ending.name)))
}

test "a country has five different places to wake in, and the last has more lookalikes" {
  country = invent(each(1..=40))
  starts = choose_starts(country)
  expect Set.of(starts.map(start => start.home)).size == 5

  lookalikes = starts.map(start => {
    kept = country.histories.filter(history => history.years.has(start.home))
    country.cells().count(cell => kept.all(history => history.years.has(cell)))
  })

  expect lookalikes.is_sorted() and lookalikes[0] < lookalikes[4]
}

fn itinerary(number: Int) -> Text {
  country = invent(number)
  "{country.name}: " + choose_starts(country).map(start => country.name_of(start.home)).join(" ")
}

// Links and saved tours hold only the number. If these change, so does what they mean.
test itinerary {
  1       => "Istroria: Calia Almar Garwen Fenia Veria"
  4321    => "Kestesia: Elia Melney Mara Halen Belney"
  999_999 => "Lorvaine: Elis Taren Belen Fenis Joris"
}
