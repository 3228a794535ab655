import test_tabs { BrowserTab, css, wait }
import ./helpers {
  charms_on, lay_winning_twins, make_four_trials, open_muted, open_twins, said, sound, swap,
}

with test_tabs

test "hints come one at a time, stay through a swap, cost no tea, and go at the next trial" {
  tab = open_twins()
  sound(tab, 1)
  tab.click("Ask for a hint")
  expect said(tab).contains("3 from the bells, plus 2 from the middles")
  tab.click("Tell me more")
  swap(tab, "bell", "sun", "leaf")
  expect said(tab).contains("The sun and moon mouths are the same length.")
  expect tab.count(css(".pointed")) == 0
  tab.click("Tell me more")
  expect tab.count(css(".pointed")) == 6
  expect tab.texts(css(".warmth")) == ["Warm for 7 trials"]
  sound(tab, 1)
  expect tab.count(css(".pointed")) == 0 and said(tab).starts_with("“2 rings")
}

fn take_plainest_hint(tab: BrowserTab) {
  tab.click("Ask for a hint")
  while tab.is_visible("Tell me more") { tab.click("Tell me more") }
  if tab.is_enabled("Lay them out") { tab.click("Lay them out") }
  expect said(tab).ends_with("The horns lie ready.")
}

test "a novice who does just what the teacher says wins each lesson" {
  set_time_limit(120s)
  tab = open_muted("/?lesson={each("first", "twins", "festival", "heirlooms")}&morning=2")
  take_plainest_hint(tab)
  while not said(tab).contains("without another trial") {
    pair = [1, 2, 3].first_where(n => tab.count(css(".mat:nth-child({n}) .pointed")) == 6)
    sound(tab, pair else panic("he points at no mat"))
    take_plainest_hint(tab)
  }

  tab.click("Greet the sunrise")
  if tab.is_visible("Blow the horns") { tab.click("Blow the horns") }
  wait(10s)
  expect tab.has_text(css(".words h2"), "Matched in")
}

test "his last hint keeps horns that are certain to match, whenever they were laid out" {
  set_time_limit(120s)
  tab = open_twins()
  make_four_trials(tab)
  buttons = ["Ask for a hint", "Tell me more", "Tell me more"]
  heard_before = each(0..=3)
  for button in buttons[..heard_before] { tab.click(button) }
  lay_winning_twins(tab)
  for button in buttons[heard_before..] { tab.click(button) }
  expect said(tab).ends_with("without another trial.” The horns lie ready.")
  tab.press_in("Lay them out", "enter")
  expect charms_on(tab, 1) == "sun sun sun moon leaf drop"
  expect charms_on(tab, 2) == "leaf moon moon drop drop leaf"

  // Once they're spoiled, he goes back to horns of his own.
  swap(tab, "bell", "sun", "moon")
  tab.click("Lay them out")
  expect said(tab).ends_with("The horns lie ready.")
  expect charms_on(tab, 2) == "leaf moon leaf drop drop moon"
}

test "his last hint doesn't keep horns that would win only by luck" {
  tab = open_twins()
  for pair in 1..=2 { sound(tab, pair) }
  lay_winning_twins(tab)
  take_plainest_hint(tab)
  expect [1, 2].any(pair => charms_on(tab, pair) == "sun sun sun leaf moon leaf")
}

test "the player can step back through his hints and forward again, after laying the horns out" {
  tab = open_twins()
  for pair in 1..=2 { sound(tab, pair) }
  take_plainest_hint(tab)
  saved = tab.stored(:local, "diary")
  meaning =
    "“The last medallion can mean only one thing: 3 from the bells, less 2 from the middles.”"
  certain = "“This much is certain. The sun and moon mouths are the same length. Why? The sun and moon middles are 2 fingers apart. Why? The sun and moon bells are 3 fingers apart.” Why?"
  advice = "“Try sun-sun-sun with leaf-moon-leaf. Those two would tell us a good deal.” The horns lie ready."
  for (button, expected, is_end) in [
    ("Earlier hint", certain, false),
    ("Earlier hint", meaning, true),
    ("Earlier hint", meaning, true),
    ("Later hint", certain, false),
    ("Later hint", advice, true),
    ("Later hint", advice, true),
  ] {
    tab.press_in(button, "enter")
    expect said(tab) == expected
    expect tab.is_focused(button) and tab.is_disabled(button) == is_end
    expect [1, 2].any(pair => charms_on(tab, pair) == "sun sun sun leaf moon leaf")
    expect tab.texts(css(".panel .count, .warmth")) == ["5 rings", "1 ring", "Warm for 6 trials"]
    expect tab.stored(:local, "diary") == saved
  }
}

test "the steps reach just the hints that he has given since the last trial" {
  tab = open_twins()
  sound(tab, 1)
  tab.click("Ask for a hint")
  expect not tab.is_visible("Earlier hint")
  tab.click("Tell me more")
  second = said(tab)
  tab.press_in("Later hint", "enter")
  expect said(tab) == second and tab.is_visible("Hint 2")

  // Asking for more goes on from the hint that's on show.
  tab.click("Earlier hint")
  expect tab.is_visible("Hint 1")
  tab.click("Tell me more")
  expect said(tab) == second

  tab.click("Earlier hint")
  sound(tab, 2)
  tab.click("Ask for a hint")
  expect said(tab).contains("3 from the bells, less 2 from the middles")
  expect not tab.is_visible("Earlier hint") and not tab.is_visible("Later hint")
}

test "on a phone the steps fit, and stay under the finger" {
  set_time_limit(120s)
  tab = open_twins()
  tab.resize(each(320, 640), 700)
  sound(tab, 1)
  take_plainest_hint(tab)
  box = tab.bounding_box(css(".steps"))
  for (button, place) in [("Earlier hint", 2), ("Earlier hint", 1), ("Later hint", 2)] {
    tab.tap(button)
    expect tab.is_visible("Hint {place}") and tab.bounding_box(css(".steps")) == box
    expect not tab.overflows_horizontally(css("html"))
  }
}
