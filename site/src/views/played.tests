import json
import test_tabs { BrowserTab, css, role, wait }
import ../chooser_helpers {
  chooser_button, festival_row, first_row, lose_a_hundred_festivals, marked, open_chooser,
  play_three_mornings, rows, twins_row, win_first_lesson,
}
import ../helpers {
  charms_on, lay_what_four_trials_prove, open_muted, risk_sunrise, saved_diary, sound, swap,
}
import ../rules/diary { Diary, Entry, MorningId }

with test_tabs

fn press_row(tab: BrowserTab, place: Int) {
  open_chooser(tab)
  tab.click(css(".played li:nth-child({place}) button"))
  expect tab.count(css("dialog")) == 0
}

test "a morning that was only opened has no row" {
  tab = open_muted("/?lesson=twins&morning=5")
  expect rows(tab).is_empty()
}

test "a won morning has its row, which is marked" {
  expect rows(win_first_lesson()) == [marked(first_row)]
}

test "the morning that was played last is at the top, and a repeated trial isn't counted" {
  expect rows(play_three_mornings()) == [marked(festival_row), twins_row, first_row]
}

test "a row opens its morning as it was left, and moves up only once that's played" {
  set_time_limit(120s)
  tab = play_three_mornings()
  press_row(tab, 2)
  expect tab.address() == "/?lesson=twins&morning=1"
  expect tab.texts(css(".panel .count, .warmth")) == ["5 rings", "1 ring", "Warm for 6 trials"]
  expect rows(tab) == [festival_row, marked(twins_row), first_row]
  tab.click("Chalk for the sun mouth: none")
  expect rows(tab) == [marked(twins_row), festival_row, first_row]

  lay_what_four_trials_prove(tab)
  for pair in 1..=2 { sound(tab, pair) }
  expect rows(tab)[0] == "Two pairs, morning 1 Open now unfinished, 4 trials, 2 of 2 pairs match"
  tab.click("Greet the sunrise")
  wait(10s)
  won = "Two pairs, morning 1 Open now won, 4 trials, 2 of 2 pairs match"
  expect rows(tab) == [won, festival_row, first_row]
  tab.reload()
  expect rows(tab) == [won, festival_row, first_row]
}

test "a lost morning counts a pair that the monks never reached, and opens at its verdict" {
  tab = open_muted("/?lesson=festival&morning=1")
  risk_sunrise(tab)
  lost = "The festival, morning 1 lost, 0 trials, 1 of 3 pairs match"
  expect rows(tab) == [marked(lost)]
  look_back = tab.texts(css(".look-back"))
  open_chooser(tab)
  tab.click(css(".lesson:nth-child(1)"))
  expect rows(tab) == [lost]
  press_row(tab, 1)
  expect tab.texts(css(".words h2")) == ["Not this morning."]
  expect look_back.size == 1 and tab.texts(css(".look-back")) == look_back
}

test "reading the list and opening each morning from it changes nothing" {
  tab = play_three_mornings()
  swap(tab, "bell", "sun", "leaf")
  tab.click("Chalk for the sun mouth: none")
  (before, screen) = (saved_diary(tab), tab.texts(css(".cloth, .mat, .warmth")))
  for (place, lesson) in [(3, "first"), (2, "twins"), (2, "twins"), (1, "festival")] {
    press_row(tab, place)
    expect tab.address() == "/?lesson={lesson}&morning=1"
    expect saved_diary(tab) == before
  }

  expect tab.texts(css(".cloth, .mat, .warmth")) == screen
  expect charms_on(tab, 1) == "sun sun leaf moon moon moon"
}

test "an open list follows play in another tab" {
  tab = win_first_lesson()
  other = open_muted("/?lesson=twins&morning=1")
  open_chooser(tab)
  for pair in 1..=2 { sound(other, pair) }
  expect tab.texts(css(".played button")) == [twins_row, marked(first_row)]
}

test "the keyboard reaches the rows after Close, and a screen reader gets a named list of them" {
  tab = play_three_mornings()
  tab.press_in(chooser_button, "enter")
  expect tab.count(role(:list, "Your mornings")) == 1
  tab.focus("Close")
  for row in [marked(festival_row), twins_row] {
    tab.press("tab")
    expect tab.is_focused(role(:button, row))
  }

  tab.press("enter")
  expect tab.address() == "/?lesson=twins&morning=1" and tab.is_focused(chooser_button)
}

test "a hundred mornings push out the first, but not its win, and begun again it has a new row" {
  set_time_limit(300s)
  tab = win_first_lesson()
  lose_a_hundred_festivals(tab)
  listed = rows(tab)
  expect listed.size == 100
  for place, row in listed {
    mark = if place == 0 { " Open now" } else { "" }
    expect row.starts_with("The festival, morning {100 - place}{mark} lost, 0 trials, ")
  }

  open_chooser(tab)
  expect tab.texts(css(".lesson:nth-child(1) .wins")) == ["1 matched"]

  tab.visit("/?lesson=first&morning=1")
  sound(tab, 1)
  again = rows(tab)
  expect again[0] == "First lesson, morning 1 Open now unfinished, 1 trial, its pair doesn’t match"
  expect again.size == 100 and again[2..] == listed[1..99]
}

test "a hundred rows fit a phone, with the lessons in sight, and a finger can reach the last" {
  set_time_limit(120s)
  entries = List.filled_by(100, place => Entry {
    id: MorningId {
      lesson: :festival,
      number: if place == 50 { Int.max_value() } else { place + 1 },
    },
    moves: [:greet_sunrise],
  })

  tab = open_muted("/?lesson=festival&morning=100")
  tab.store(:local, "diary", json.encode(Diary { entries }))
  tab.resize(390, 800)
  tab.tap(chooser_button)
  expect tab.count(css(".played button")) == 100
  expect tab.bounding_boxes(css(".lesson"))
    .all(card => card.y >= 0.0 and card.y + card.height <= 800.0)
  expect not tab.overflows_horizontally(css("html, dialog, .played button"))

  last = css(".played li:last-child button")
  tab.scroll_by(css(".lessons"), 0.0, 10000.0)
  row = tab.bounding_box(last)
  expect row.y >= 0.0 and row.y + row.height <= 800.0
  expect row.x >= 0.0 and row.x + row.width <= 390.0
  tab.tap(last)
  expect tab.address() == "/?lesson=festival&morning=1"
  expect tab.texts(css(".words h2")) == ["Not this morning."]
}
