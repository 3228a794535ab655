import test_tabs { BrowserTab, css, wait }
import ./helpers {
  charms_on, click_hint, lay_what_four_trials_prove, make_four_trials, make_seven_trials,
  open_muted, open_twins, risk_sunrise, said, sound, swap, take_plainest_hint,
}

with test_tabs

test "hints come one at a time, stay through a swap, cost no tea, and go at the next trial" {
  tab = open_twins()
  sound(tab, 1)
  click_hint(tab, "Ask for a hint")
  expect said(tab).contains("3 from the bells, plus 2 from the middles")
  click_hint(tab, "Tell me more")
  swap(tab, "bell", "sun", "leaf")
  expect said(tab).contains("The sun and moon mouths are the same length.")
  expect tab.count(css(".pointed")) == 0
  click_hint(tab, "Tell me more")
  expect tab.count(css(".pointed")) == 6
  expect tab.texts(css(".warmth")) == ["Warm for 7 trials"]
  sound(tab, 1)
  expect tab.count(css(".pointed")) == 0 and said(tab).starts_with("“2 rings")
}

test "a novice who does just what the teacher says wins each lesson" {
  set_time_limit(120s)
  tab = open_muted("/?lesson={each("first", "twins", "festival", "heirlooms")}&morning=2")
  take_plainest_hint(tab)
  while not said(tab).contains("without another trial") {
    pair = [1, 2, 3].first_where(n => tab.count(css(".mat:nth-child({n}) .pointed")) == 6)
    sound(tab, pair else panic("he points at no mat"))
    take_plainest_hint(tab)
  }

  tab.click("Greet the sunrise")
  if tab.is_visible("Blow the horns") { tab.click("Blow the horns") }
  wait(10s)
  expect tab.has_text(css(".words h2"), "Matched in")
}

test "his last hint keeps horns that are certain to match, whenever they were laid out" {
  set_time_limit(120s)
  tab = open_twins()
  make_four_trials(tab)
  buttons = ["Ask for a hint", "Tell me more", "Tell me more"]
  heard_before = each(0..=3)
  for button in buttons[..heard_before] { click_hint(tab, button) }
  lay_what_four_trials_prove(tab)
  for button in buttons[heard_before..] { click_hint(tab, button) }
  expect said(tab).ends_with("without another trial.” The horns lie ready.")
  tab.press_in("Lay them out", "enter")
  expect charms_on(tab, 1) == "sun sun sun moon leaf drop"
  expect charms_on(tab, 2) == "leaf moon moon drop drop leaf"

  // Once they're spoiled, he goes back to horns of his own.
  swap(tab, "bell", "sun", "moon")
  click_hint(tab, "Lay them out")
  expect said(tab).ends_with("The horns lie ready.")
  expect charms_on(tab, 2) == "leaf moon leaf drop drop moon"
}

test "his last hint doesn't keep horns that would win only by luck" {
  tab = open_twins()
  for pair in 1..=2 { sound(tab, pair) }
  lay_what_four_trials_prove(tab)
  take_plainest_hint(tab)
  expect [1, 2].any(pair => charms_on(tab, pair) == "sun sun sun leaf moon leaf")
}

const sure_win = "“The cloth alone leaves room for doubt. But no morning begins matched, so I can show you a way that’s sure to win.” The horns lie ready."

test "over cold tea, his last hint keeps horns that are a sure win, or else lays some out" {
  set_time_limit(120s)
  tab = make_seven_trials()
  sound(tab, 2)
  expect tab.texts(css(".panel .count")) == ["2 rings", "2 rings"] + List<Text>.filled(6, "1 ring")
  is_sure_already = each(true, false)
  if is_sure_already {
    swap(tab, "mouth", "moon", "leaf")
    expect charms_on(tab, 1) == "drop moon sun leaf leaf moon"
    expect charms_on(tab, 2) == "moon sun leaf sun drop drop"
  }

  before = [charms_on(tab, 1), charms_on(tab, 2)]
  take_plainest_hint(tab)
  (words, after) = (said(tab), [charms_on(tab, 1), charms_on(tab, 2)])
  risk_sunrise(tab)
  expect tab.texts(css(".words h2")) == ["Matched in 8 trials: a sure win."]
  expect (after == before) == is_sure_already
  expect words == sure_win
}

test "while the tea is warm, he still asks for a trial" {
  tab = make_seven_trials()
  take_plainest_hint(tab)
  expect said(tab).starts_with("“Try leaf-sun-sun with sun-moon-drop.")
}

test "the player can step back through his hints and forward again, after laying the horns out" {
  tab = open_twins()
  for pair in 1..=2 { sound(tab, pair) }
  take_plainest_hint(tab)
  saved = tab.stored(:local, "diary")
  meaning =
    "“The last medallion can mean only one thing: 3 from the bells, less 2 from the middles.”"
  certain = "“This much is certain. The sun and moon mouths are the same length. Why? The sun and moon middles are 2 fingers apart. Why? The sun and moon bells are 3 fingers apart.” Why?"
  advice = "“Try sun-sun-sun with leaf-moon-leaf. Those two would tell us a good deal.” The horns lie ready."
  for (button, expected, is_end) in [
    ("Earlier hint", certain, false),
    ("Earlier hint", meaning, true),
    ("Earlier hint", meaning, true),
    ("Later hint", certain, false),
    ("Later hint", advice, true),
    ("Later hint", advice, true),
  ] {
    tab.press_in(button, "enter")
    expect said(tab) == expected
    expect tab.is_focused(button) and tab.is_disabled(button) == is_end
    expect [1, 2].any(pair => charms_on(tab, pair) == "sun sun sun leaf moon leaf")
    expect tab.texts(css(".panel .count, .warmth")) == ["5 rings", "1 ring", "Warm for 6 trials"]
    expect tab.stored(:local, "diary") == saved
  }
}

test "the steps reach just the hints that he has given since the last trial" {
  tab = open_twins()
  sound(tab, 1)
  click_hint(tab, "Ask for a hint")
  expect not tab.is_visible("Earlier hint")
  click_hint(tab, "Tell me more")
  second = said(tab)
  tab.press_in("Later hint", "enter")
  expect said(tab) == second and tab.is_visible("Hint 2")

  // Asking for more goes on from the hint that's on show.
  tab.click("Earlier hint")
  expect tab.is_visible("Hint 1")
  click_hint(tab, "Tell me more")
  expect said(tab) == second

  tab.click("Earlier hint")
  sound(tab, 2)
  click_hint(tab, "Ask for a hint")
  expect said(tab).contains("3 from the bells, less 2 from the middles")
  expect not tab.is_visible("Earlier hint") and not tab.is_visible("Later hint")
}

test "on a phone the steps fit, and stay under the finger" {
  set_time_limit(120s)
  tab = open_twins()
  tab.resize(each(320, 640), 700)
  sound(tab, 1)
  take_plainest_hint(tab)
  box = tab.bounding_box(css(".steps"))
  for (button, place) in [("Earlier hint", 2), ("Earlier hint", 1), ("Later hint", 2)] {
    tab.tap(button)
    expect tab.is_visible("Hint {place}") and tab.bounding_box(css(".steps")) == box
    expect not tab.overflows_horizontally(css("html"))
  }
}

fn mats(tab: BrowserTab) -> List<Text> {
  List.filled_by(tab.count(css(".mat")), mat => charms_on(tab, mat + 1))
}

test "a double click on “Tell me more” leaves the horns alone, and a later click lays them out" {
  set_time_limit(120s)
  tab = open_muted("/?lesson=festival&morning=1")
  for pair in 1..=3 { sound(tab, pair) }
  expect tab.texts(css(".panel .count")) == ["3 rings", "3 rings", "still"]
  swap(tab, "mouth", "sun", "leaf")
  before = mats(tab)
  tab.click("Ask for a hint")
  wait(1s)
  tab.double_click("Tell me more")
  expect said(tab).starts_with("“Try sun-sun-sun with star-peak-star.")
  expect mats(tab) == before
  wait(1s)
  tab.click("Lay them out")
  expect mats(tab).has("sun sun sun star peak star")
}

const hint_button = css(".answers > button:first-child")

// Presses where the hint button is now, once and then after each gap, whatever has come there.
fn press_on_the_spot(tab: BrowserTab, by_finger: Bool, gaps: [Duration]) {
  tab.hover(hint_button)
  box = tab.bounding_box(hint_button)
  for gap in [1s] + gaps {
    wait(gap)
    page = tab.bounding_box(css("main"))
    (x, y) = (box.x + box.width / 2.0 - page.x, box.y + box.height / 2.0 - page.y)
    if by_finger {
      tab.finger_down(css("main"), x, y)
      tab.finger_up()
    } else {
      tab.point_at(css("main"), x, y)
      tab.pointer_down()
      tab.pointer_up()
    }
  }
}

test "however the hint button is pressed, and whatever it says, it does what one key would" {
  set_time_limit(300s)
  (width, by_finger) = each((1280, false), (1280, true), (390, true))
  gaps: List<Duration> = each([], [50ms], [400ms])
  (tab, typist) = (open_twins(), open_twins(browser: "typist"))
  for player in [tab, typist] {
    player.resize(width, 800)
    sound(player, 1)
  }

  for label in ["Ask for a hint", "Tell me more", "Tell me more", "Lay them out"] {
    press_on_the_spot(tab, by_finger, gaps)
    typist.press_in(label, "enter")
    expect tab.screen() == typist.screen()
  }

  expect said(tab).ends_with("The horns lie ready.")
}

test "a click counts after a pause of half a second, and a key always does" {
  tab = open_twins()
  sound(tab, 1)
  for pause in [0ms, 450ms, 450ms] {
    wait(pause)
    tab.click(hint_button)
    expect said(tab).starts_with("“The last medallion")
  }

  wait(500ms)
  tab.click(hint_button)
  expect tab.is_visible("Hint 2")
  for key in ["enter", "space"] { tab.press_in(hint_button, key) }
  expect said(tab).ends_with("The horns lie ready.")
}
