// Reading back what the page shows.
import test_tabs { BrowserTab, css }
import ../rules/customs { Crop, Custom, Ending, Fence, Roof }
import ../rules/grid { Bearing }
import ../rules/records { Border }
import ../rules/scenes { Sight }

// The customs that are pictured inside an element, in the order of the topics.
pub fn drawn_customs(tab: BrowserTab, within: Str) -> List<Custom> {
  signs = tab.texts(css("{within} .village-sign"))
  roofs = Roof.all.filter(it => tab.count(css("{within} .roof-{it.name}")) > 0)
  crops = Crop.all.filter(it => tab.count(css("{within} [fill='url(#crop-{Int(it)})']")) > 0)
  fences = Fence.all.filter(it => tab.count(css("{within} [fill='url(#fence-{Int(it)})']")) > 0)
  endings = Ending.all.filter(it => signs.any(sign => sign.ends_with(it.name)))
  roofs.map(it => Custom.roof(it))
    + crops.map(it => Custom.crop(it))
    + fences.map(it => Custom.fence(it))
    + endings.map(it => Custom.ending(it))
}

// The same, followed by any borders.
pub fn drawn_sights(tab: BrowserTab, within: Str) -> List<Sight> {
  var sights = drawn_customs(tab, within).map(it => Sight.custom(it))
  for border in Border.all {
    for side in Bearing.all {
      is_drawn = tab.count(css("{within} .border-{border.name}.side-{side.name}")) > 0
      if is_drawn { sights.push(:border(side, border)) }
    }
  }

  sights
}

// The districts that aren't faded on the map.
pub fn bright_districts(tab: BrowserTab) -> List<Text> {
  names = tab.texts(css(".lettering:not(.faded) .name"))
  expect tab.count(css(".district:not(.faded)")) == names.size
  for name in names {
    expect tab.count(css(".district:not(.faded)[aria-label={name}]")) == 1
  }

  names
}

pub fn outlined_districts(tab: BrowserTab) -> List<Text> {
  if tab.count(css(".outline")) == 0 { return [] }
  shape = tab.attribute(css(".outline"), "d") else panic("it has no shape")
  [tab.attribute(css(".district[d='{shape}']"), "aria-label") else panic("it's no district")]
}

// How many districts each card of the review leaves.
pub fn left_by_cards(tab: BrowserTab) -> List<Int> {
  tab.texts(css(".clue .count")).filter_map(count => count.cut_text(" → ").1?.to_int())
}
