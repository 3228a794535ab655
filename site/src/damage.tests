// What the page does with a damaged diary. rules/salvage.tests tries many more kinds of damage.
import test_tabs { BrowserTab, css, role }
import ./chooser_helpers {
  chooser_button, festival_row, first_row, lose_a_hundred_festivals, marked, open_chooser,
  play_three_mornings, rows, win_first_lesson,
}
import ./helpers { open_muted, open_twins, risk_sunrise, saved_diary, sound, swap, warnings }

with test_tabs

const warning = "Some of your saved play couldn’t be read, and has been left out."

fn cloth_and_tea(tab: BrowserTab) -> List<Text> { tab.texts(css(".panel .count, .warmth")) }

test "a damaged morning begins again alone, and the page says so until the next move" {
  tab = open_muted("/")
  swap(tab, "mouth", "sun", "moon")
  risk_sunrise(tab)
  for number in 1..=2 {
    tab.visit("/?lesson=twins&morning={number}")
    sound(tab, 1)
  }

  expect cloth_and_tea(tab) == ["4 rings", "Warm for 7 trials"]
  damaged = saved_diary(tab).replace(`2},"moves":[{"sound":0}`, `2},"moves":[{"juggle":0}`)
  tab.store(:local, "diary", damaged, is_heard: false)
  tab.reload()
  expect cloth_and_tea(tab) == ["Warm for 8 trials"]
  tab.visit("/?lesson=twins&morning=1")
  expect cloth_and_tea(tab) == ["5 rings", "Warm for 7 trials"]
  expect warnings(tab) == [warning]
  open_chooser(tab)
  expect tab.texts(css(".lesson:nth-child(1) .wins")) == ["1 matched"]
  tab.click("Close")

  sound(tab, 2)
  expect warnings(tab).is_empty()
  tab.reload()
  expect warnings(tab).is_empty()
  expect cloth_and_tea(tab) == ["5 rings", "1 ring", "Warm for 6 trials"]
  open_chooser(tab)
  expect tab.texts(css(".lesson:nth-child(1) .wins")) == ["1 matched"]
}

test "a morning whose record is damaged has no row, and if it's begun again the row is new" {
  tab = play_three_mornings()
  damaged = saved_diary(tab).replace(`[{"sound":0},{"sound":1}]`, `[{"sound":0},{"juggle":1}]`)
  tab.store(:local, "diary", damaged, is_heard: false)
  tab.reload()
  expect rows(tab) == [marked(festival_row), first_row]

  tab.visit("/?lesson=twins&morning=1")
  sound(tab, 1)
  again = "Two pairs, morning 1 Open now unfinished, 1 trial, 0 of 2 pairs match"
  expect rows(tab) == [again, festival_row, first_row]
}

test "a diary that can't be read at all begins empty, with a warning that a newcomer doesn't get" {
  tab = open_twins()
  expect warnings(tab).is_empty()
  tab.store(:local, "diary", `{oops`, is_heard: false)
  tab.visit("/")
  expect tab.texts(chooser_button) == ["First lesson · morning 1"]
  expect warnings(tab) == [warning]
  sound(tab, 1)
  expect cloth_and_tea(tab) == ["2 rings", "Warm for 2 trials"]
  expect warnings(tab).is_empty()
}

// The page saved this before it could salvage a diary.
const three_old_mornings = `{"entries":[{"id":{"lesson":"first","number":1},"moves":[{"swap":["mouth","sun","moon"]},"greet_sunrise"],"chalk":{"marks":[]}},{"id":{"lesson":"twins","number":1},"moves":[{"sound":0},{"lay_out":{"upper":{"mouth":"sun","middle":"sun","bell":"sun"},"lower":{"mouth":"moon","middle":"moon","bell":"moon"}}}],"chalk":{"marks":[{"section":{"kind":"bell","charm":"sun"},"fingers":0}]}},{"id":{"lesson":"twins","number":3},"moves":[],"chalk":{"marks":[{"section":{"kind":"bell","charm":"sun"},"fingers":0}]}}],"won":[{"lesson":"first","number":1}]}`

// This is no longer JSON.
const torn_diary = three_old_mornings.replace(`"greet_sunrise"]`, `"greet_su`)

test "an old diary opens whole, and a tear in the morning that was won costs nothing else" {
  is_torn = each(false, true)
  tab = open_twins()
  tab.store(:local, "diary", if is_torn { torn_diary } else { three_old_mornings }, is_heard: false)
  tab.reload()
  expect warnings(tab).has(warning) == is_torn
  expect cloth_and_tea(tab) == ["5 rings", "Warm for 7 trials"]
  expect tab.is_visible("Chalk for the sun bell: +0")
  open_chooser(tab)
  expect tab.texts(css(".wins")) == ["1 matched"]
}

test "a move that's the first to meet the damage doesn't hush it up" {
  tab = open_twins()
  tab.store(:local, "diary", three_old_mornings)
  tab.store(:local, "diary", torn_diary, is_heard: false)
  sound(tab, 2)
  expect cloth_and_tea(tab) == ["5 rings", "1 ring", "Warm for 6 trials"]
  expect warnings(tab) == [warning]
  tab.click("Chalk for the sun bell: +0")
  expect warnings(tab).is_empty()
}

test "a win that's the first to meet the damage is kept, and doesn't end the warning" {
  tab = open_twins()
  sound(tab, 1)
  tab.visit("/?lesson=first&morning=1")
  swap(tab, "mouth", "sun", "moon")
  tab.store(:local, "diary", saved_diary(tab).replace(`"sound"`, `"sovnd"`), is_heard: false)
  risk_sunrise(tab)
  expect warnings(tab) == [warning]
  open_chooser(tab)
  expect tab.texts(css(".wins")) == ["1 matched"]
  expect tab.texts(css(".played button"))
    == ["First lesson, morning 1 Open now won, 0 trials, its pair matches"]

  tab.reload()
  expect warnings(tab).is_empty()
  open_chooser(tab)
  expect tab.texts(css(".wins")) == ["1 matched"]
}

test "two tabs both warn of damage, and both play on from what's left" {
  first = open_muted("/")
  first.store(:local, "diary", torn_diary)
  second = open_twins()
  expect warnings(first) + warnings(second) == [warning, warning]
  first.click("Sound pair 1")
  expect warnings(second).is_empty()
  sound(second, 2)
  expect cloth_and_tea(first) == ["2 rings", "Warm for 2 trials"]
  expect cloth_and_tea(second) == ["5 rings", "1 ring", "Warm for 6 trials"]
}

fn damage_label(tab: BrowserTab, damaged: Str) {
  tab.store(:local, "diary", saved_diary(tab).replace(`"won"`, damaged), is_heard: false)
  tab.reload()
  expect tab.has_text(role(:alert), "couldn’t be read")
}

fn cards_with_wins(tab: BrowserTab) -> List<Text> {
  open_chooser(tab)
  found = tab.texts(css(".lesson:has(.wins) :is(strong, .wins)"))
  tab.click("Close")
  found
}

test "a damaged letter in the name of the wins costs no win and no row, then or later" {
  set_time_limit(120s)
  tab = open_muted("/")
  for kind in ["mouth", "bell", "mouth"] {
    swap(tab, kind, "sun", "moon")
    risk_sunrise(tab)
    tab.click("Another morning")
  }

  risk_sunrise(tab)
  tab.click("Another morning")
  sound(tab, 1)
  damage_label(tab, each(`"wom"`, `won"`, `"on"`, `"wn"`, `"wo"`, `"won`))
  open_chooser(tab)
  expect tab.texts(css(".played .outcome")) == ["unfinished", "lost", "won", "won", "won"]
  tab.click("Close")
  expect cards_with_wins(tab) == ["First lesson", "3 matched"]

  tab.visit("/?lesson=twins&morning=1")
  sound(tab, 1)
  tab.reload()
  expect tab.count(role(:alert)) == 0
  expect cards_with_wins(tab) == ["First lesson", "3 matched"]
}

test "a damaged name of the wins costs no forgotten morning's win, and makes no loss a win" {
  set_time_limit(300s)
  tab = win_first_lesson()
  lose_a_hundred_festivals(tab)
  damage_label(tab, `"wom"`)
  listed = rows(tab)
  expect listed.size == 100 and listed.all(row => row.starts_with("The festival"))
  expect cards_with_wins(tab) == ["First lesson", "1 matched"]
}
