import test_tabs { css, open_tab, role }
import ../invention/country { invent }
import ../looking { drawn_customs }
import ../rules/grid { Bearing }

with test_tabs

test "on every plate, each district is tinted as the legend shows its recorded custom" {
  tab = open_tab("/?country=7")
  for plate in Topic.all {
    tab.click(role(:tab, plate.title))
    for tint in 0..4 {
      label = tab.texts(css(".entry.tint-{tint} .caption"))[0]
      keepers = invent(7).districts.filter(it => it.custom(plate).label() == label)
      expect tab.count(css(".district.tint-{tint}")) == keepers.size > 0
      for district in keepers {
        expect tab.count(css(".district.tint-{tint}[aria-label={district.name}]")) == 1
      }
    }
  }
}

test "the map has each recorded river and range once" {
  tab = open_tab("/?country=7")
  both_sides = invent(7).districts.flat_map(it => Bearing.all.map(side => it.borders.toward(side)))
  expect tab.count(css(".map .river")) * 2 == both_sides.count(it => it == :river)
  expect tab.count(css(".map .peak")) / 2 == both_sides.count(it => it == :mountains)
}

test "the legend pictures the custom that it names" {
  tab = open_tab("/?country=7")
  for history in invent(7).histories {
    tab.click(role(:tab, history.custom.topic().title))
    expect drawn_customs(tab, ".entry.tint-{plates.tint(invent(7), history.custom)}")
      == [history.custom]
  }
}
