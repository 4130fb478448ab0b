// Putting a journal in the browser's storage. It's written here as text, and not by the game's own
// types, so that a day can be an old one or a damaged one.
import test_tabs { BrowserTab, open_blank_tab }

// Each day is in JSON. A part that's empty is left out of the save.
pub data SavedTour { country: Int, past: List<Text> = [], today: Text = "" }

// Every island grows from this cell, so it can be pinned in any country.
pub const pinned_day = `{"pin":{"column":4,"row":3},"is_over":false}`
pub const finished_day = `{"pin":{"column":4,"row":3},"is_over":true}`

// In country 7 she first wakes in Kireth, and this day guessed it.
pub const guessed_kireth = `{"pin":{"column":3,"row":1},"is_over":true}`

pub fn finished_days(count: Size) -> List<Text> { List.filled(count, Text(finished_day)) }

fn SavedTour.text(self) -> Text {
  var fields: List<Text> = [`"country":` + "{@country}"]
  if not @past.is_empty() { fields.push(`"past":[` + @past.join(",") + "]") }
  if not @today.is_empty() { fields.push(`"today":` + @today) }
  `{` + fields.join(",") + `}`
}

// This saves as another tab would.
pub fn save(tab: BrowserTab, tours: [SavedTour], is_heard: Bool = true) {
  journal = `{"tours":[` + tours.map(tour => tour.text()).join(",") + "]}"
  tab.store(:local, "journal", journal, is_heard: is_heard)
}

// Opens the page at the last of these tours.
pub fn open_saved(tours: [SavedTour]) -> BrowserTab {
  tab = open_blank_tab()
  save(tab, tours)
  tab.visit("/?country={tours[tours.size - 1].country}")
  tab
}
