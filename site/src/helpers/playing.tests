// Playing the game, as a player would.
import test_tabs { BrowserTab, css, role, wait }
import ../rules/grid { Bearing }
import ./journals { SavedTour, finished_days, open_saved }

pub fn wake(number: Int, morning: Size) -> BrowserTab {
  open_saved([SavedTour { country: number, past: finished_days(morning - 1) }])
}

// This is a little longer than a step takes on the screen.
fn wait_until_she_arrives() { wait(1300ms) }

pub fn stroll(tab: BrowserTab, moves: [Bearing]) {
  for bearing in moves {
    tab.click("Walk {bearing.name}")
    wait_until_she_arrives()
  }
}

// Each letter is a key, so "hn" hurries north.
pub fn press_keys(tab: BrowserTab, keys: Str) {
  for key in keys.chars {
    tab.press("{key}")
    wait_until_she_arrives()
  }
}

pub fn tick(tab: BrowserTab, page: Str, plate: Str, custom: Str) {
  tab.click(role(:button, page))
  tab.click(role(:tab, plate))
  tab.click(css(".entry[aria-label='{custom}']"))
}

pub fn guess(tab: BrowserTab, district: Str) {
  tab.click(district)
  tab.click("She woke in {district}")
  wait(1s)
}
