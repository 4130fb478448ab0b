// Playing the game, as a player would.
import test_tabs { BrowserTab, css, open_blank_tab, role, wait }
import ../rules/grid { Bearing }

pub fn wake(number: Int, morning: Size) -> BrowserTab {
  // Every island grows from this cell.
  past = List.filled(morning - 1, Text(`{"pin":{"column":4,"row":3},"is_over":true}`)).join(",")
  tab = open_blank_tab()
  tab.store(:local, "journal", `{"tours":[{"country":` + "{number}" + `,"past":[` + past + "]}]}")
  tab.visit("/?country={number}")
  tab
}

// This is a little longer than a step takes on the screen.
fn wait_until_she_arrives() { wait(1300ms) }

pub fn stroll(tab: BrowserTab, moves: [Bearing]) {
  for bearing in moves {
    tab.click("Walk {bearing.name}")
    wait_until_she_arrives()
  }
}

// Each letter is a key, so "hn" hurries north.
pub fn press_keys(tab: BrowserTab, keys: Str) {
  for key in keys.chars {
    tab.press("{key}")
    wait_until_she_arrives()
  }
}

pub fn tick(tab: BrowserTab, page: Str, plate: Str, custom: Str) {
  tab.click(role(:button, page))
  tab.click(role(:tab, plate))
  tab.click(css(".entry[aria-label='{custom}']"))
}

pub fn guess(tab: BrowserTab, district: Str) {
  tab.click(district)
  tab.click("She woke in {district}")
  wait(1s)
}
