// Walks that several files of tests begin with. They're in country 4242, whose mornings begin in
// Alwen, Lunen, Garis, Quenia and Calmar.
import test_tabs { BrowserTab }
import ./playing { stroll, wake }

// Two pages of her notebook, and the border that she sketches between them in `three_miles_south`.
pub const home = "Where she woke"
pub const south = "1 district south"
pub const open_country = "Open country to the south"

// She wakes in Calmar, and ends in Hesmar.
pub fn three_miles_south() -> BrowserTab {
  tab = wake(4242, 5)
  stroll(tab, [:south, :south, :south])
  tab
}

// She wakes in Garis, and comes round to the bridge into Baris, with four pages in her notebook.
pub fn round_to_the_bridge() -> BrowserTab {
  tab = wake(4242, 3)
  stroll(tab, [:east, :east, :east, :east, :south, :south, :south, :south, :west, :west])
  tab
}
