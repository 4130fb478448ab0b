import ./samples { arn, cor, dun, tiny_country }

test "the telling walk is as short as it can be" {
  country = tiny_country()
  expect fair_start(country, dun) == Start { home: dun, telling_walk: [] }
  expect fair_start(country, cor) == Start { home: cor, telling_walk: [:east] }
  expect fair_start(country, arn) == Start { home: arn, telling_walk: [:east, :east] }
}

test "districts that have a twin come last" {
  homes = choose_starts(tiny_country()).map(start => start.home)
  expect homes.size == 4 and homes[..2].has(cor) and homes[..2].has(dun)
}

test "she never wakes where no walk could tell her where she is" {
  // A second island is the same as the first, apart from the roofs in its copy of Dun.
  var country = tiny_country()
  for district in tiny_country().districts {
    cell = Cell(district.cell.column, district.cell.row + 5)
    roof = if district.cell == dun { :mansard } else { district.roof }
    country.districts.push(District { ..district, cell, roof })
  }

  // Those roofs are three miles from Arn, but seven from Bel.
  homes = choose_starts(country).map(start => (start.home.column, start.home.row))
  expect homes.sorted() == [(0, 0), (0, 1), (0, 5), (0, 6)]
}
