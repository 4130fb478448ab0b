import test_tabs { open_tab }
import ./invention/country { invent }
import ./looking { drawn_customs }
import ./rules/starts { choose_starts }

with test_tabs

test "she wakes in sight of one custom, which the records give to her district" {
  number = each(1, 2, 3)
  country = invent(number)
  home = country.district(choose_starts(country)[0].home) else panic("she woke at sea")
  drawn = drawn_customs(open_tab("/?country={number}"), ".scene.here")
  expect drawn.size == 1 and home.keeps(drawn[0])
}
