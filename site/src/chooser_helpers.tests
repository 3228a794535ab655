// Steps and questions that the page tests share for the chooser and its list of mornings.
import test_tabs { BrowserTab, css }
import ./helpers { open_muted, risk_sunrise, sound, swap }

// Its label names the morning that's open.
pub const chooser_button = css(".which")

pub fn open_chooser(tab: BrowserTab) { tab.click(chooser_button) }

const nothing_played = "No morning has been played yet."

pub fn rows(tab: BrowserTab) -> List<Text> {
  open_chooser(tab)
  found = tab.texts(css(".played button"))
  expect tab.is_visible(nothing_played) == found.is_empty()
  expect tab.texts(css(".played [aria-current=true]"))
    == found.filter(row => row.contains("Open now"))
  tab.click("Close")
  found
}

pub fn win_first_lesson() -> BrowserTab {
  tab = open_muted("/?lesson=first&morning=1")
  sound(tab, 1)
  swap(tab, "mouth", "sun", "moon")
  risk_sunrise(tab)
  tab
}

pub fn play_three_mornings() -> BrowserTab {
  tab = win_first_lesson()
  tab.visit("/?lesson=twins&morning=1")
  for pair in 1..=2 { sound(tab, pair) }
  tab.visit("/?lesson=festival&morning=1")
  for pair in [1, 2, 3, 3] { sound(tab, pair) }
  tab
}

// The rows that `play_three_mornings` leaves.
pub const first_row = "First lesson, morning 1 won, 1 trial, its pair matches"
pub const twins_row = "Two pairs, morning 1 unfinished, 2 trials, 0 of 2 pairs match"
pub const festival_row = "The festival, morning 1 unfinished, 3 trials, 1 of 3 pairs match"

// The row, as it reads while its morning is open.
pub fn marked(row: Str) -> Text { row.replace("morning 1 ", "morning 1 Open now ") }

pub fn lose_a_hundred_festivals(tab: BrowserTab) {
  tab.visit("/?lesson=festival&morning=1")
  for number in 1..=100 {
    risk_sunrise(tab)
    if number < 100 { tab.click("Another morning") }
  }
}
