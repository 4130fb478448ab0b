import ./samples { cor, tiny_country }

test "a district is found by its cell, and keeps only its own customs" {
  country = tiny_country()
  district = country.district(cor) else panic("Cor is missing")
  expect district.name == "Cor"
  expect Topic.all.map(topic => district.custom(topic).label())
    == ["Steep gables", "Hops", "Hedgerows", "Names in -wick"]
  expect district.keeps(:crop(:hops)) and not district.keeps(:crop(:wheat))
  expect district.borders.toward(:west) == :open
  expect country.district(Cell(1, 1)) is none
}
