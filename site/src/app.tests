import test_tabs { BrowserTab, css, role, wait }
import ./chooser_helpers { chooser_button, open_chooser }
import ./helpers {
  charms_on, match_in_two_swaps, open_muted, open_twins, risk_sunrise, said, saved_diary, sound,
  swap,
}

with test_tabs

test "the sky pales with each trial" {
  tab = open_twins()
  expect tab.attribute(css("main"), "style") == "--dawn: 0%;"
  sound(tab, 1)
  sound(tab, 2)
  expect tab.attribute(css("main"), "style") == "--dawn: 15%;"
}

test "a newcomer gets the first lesson, and so does an address that names no morning" {
  tab = open_muted(
    each("/", "/?lesson=drums&morning=2", "/?lesson=twins&morning=0", "/?lesson=twins&morning=x")
  )
  expect tab.texts(chooser_button) == ["First lesson · morning 1"]
  expect tab.address() == "/?lesson=first&morning=1"
}

test "a morning is kept, and leaving in the middle of a note doesn't take the trial back" {
  tab = open_twins()
  swap(tab, "bell", "sun", "leaf")
  tab.click("Sound pair 1")
  tab.visit("/")
  expect charms_on(tab, 1) == "sun sun leaf moon moon moon"
  expect tab.texts(css(".panel .count")) == ["2 rings"]
  expect tab.texts(css(".warmth")) == ["Warm for 7 trials"]
}

test "a win is kept and counted, and leads on to other mornings" {
  tab = open_twins()
  match_in_two_swaps(tab)
  risk_sunrise(tab)
  tab.reload()
  expect tab.count(css(".grin")) == 1
  tab.click("Another morning")
  expect tab.texts(chooser_button) == ["Two pairs · morning 2"]
  expect tab.count(css(".grin")) == 0
  tab.back()
  tab.click("Next: The festival")
  expect tab.count(css(".mat")) == 3
  open_chooser(tab)
  expect tab.texts(css(".wins")) == ["1 matched"]
  expect tab.count(css(".lesson:nth-child(2) .wins")) == 1
}

test "changing mornings in the middle of a note carries nothing over" {
  tab = open_twins()
  tab.click("Sound pair 2")
  tab.press_in("drop bell", "enter")
  open_chooser(tab)
  tab.click(css(".lesson:nth-child(1)"))
  wait(1s)
  expect tab.count(css(".ripple, .panel, .fits, .player.blowing")) == 0
  sound(tab, 1)
  expect tab.texts(css(".panel .count")) == ["2 rings"]
}

test "the question about one morning's sunrise doesn't follow the player to another" {
  tab = open_twins()
  open_chooser(tab)
  tab.type("Morning number", "77")
  tab.click("Go")
  expect tab.address() == "/?lesson=twins&morning=77"
  tab.click("Greet the sunrise")
  expect tab.is_visible("Blow the horns")
  tab.back()
  expect not tab.is_visible("Blow the horns")
  expect tab.is_enabled("Sound pair 1")
}

test "the chooser's number follows the browser's Back" {
  tab = open_twins()
  open_chooser(tab)
  tab.type("Morning number", "77")
  tab.click("Go")
  open_chooser(tab)
  tab.back()
  tab.click("Go")
  expect tab.address() == "/?lesson=twins&morning=1"
}

test "two tabs on one morning share one bowl of tea" {
  (first, second) = (open_twins(), open_twins())
  first.click("Sound pair 1")
  second.click("Sound pair 2")
  wait(3s)
  for tab in [first, second] {
    expect tab.texts(css(".panel .count")) == ["5 rings", "1 ring"]
  }
}

test "two tabs on different mornings keep to their own" {
  (first, second) = (open_muted("/"), open_twins())
  first.click("Sound pair 1")
  sound(second, 1)
  expect first.texts(css(".panel .count")) == ["2 rings"]
  expect second.texts(css(".panel .count")) == ["5 rings"]
}

test "chalk on another morning doesn't take the section out of the hand" {
  (tab, other) = (open_twins(), open_muted("/?lesson=first&morning=1"))
  tab.press_in("sun bell", "enter")
  other.click(css(".horn:nth-child(1) > :nth-child(1) .mark"))
  tab.press_in("leaf bell", "enter")
  expect charms_on(tab, 1) == "sun sun leaf moon moon moon"
}

test "the game can be played when the diary is damaged and nothing can be saved" {
  tab = open_twins()
  tab.store(:local, "diary", "not a diary")
  tab.set_storage_full(true)
  match_in_two_swaps(tab)
  sound(tab, 1)
  expect tab.texts(css(".panel .count")) == ["still"]
}

test "moves that couldn't be saved aren't taken for another tab's" {
  tab = open_twins()
  sound(tab, 1)
  tab.set_storage_full(true)
  match_in_two_swaps(tab)
  sound(tab, 1)
  expect tab.texts(css(".panel .count")) == ["5 rings", "still"]
}

test "a digit sounds its pair, unless there's no such pair or the monks are busy" {
  tab = open_twins()
  for digit in ["3", "2", "1"] { tab.press(digit) }
  wait(6s)
  expect tab.texts(css(".panel .count")) == ["1 ring"]
}

test "the largest morning fits a phone, and the tea stays in sight from the last mat" {
  tab = open_muted("/?lesson=festival&morning=1")
  tab.resize(360, 700)
  sound(tab, 3)
  expect not tab.overflows_horizontally(css("html"))
  bowl = tab.bounding_box(css(".bowl"))
  expect bowl.y >= 0.0 and bowl.y + bowl.height < tab.bounding_box("Sound pair 3").y
}

test "pressing things at random breaks nothing" {
  set_time_limit(120s)
  tab = open_twins()
  tab.run_random_steps(60)
  tab.reload()
  expect warnings(tab).is_empty()
}

test "a tab that missed the sunrise can't win the morning back" {
  (lost, asleep) = (open_twins(), open_twins(browser: "asleep"))
  risk_sunrise(lost)
  match_in_two_swaps(asleep)
  asleep.store(:local, "diary", lost.stored(:local, "diary"), is_heard: false)
  risk_sunrise(asleep)
  expect asleep.texts(css(".words h2")) == ["Not this morning."]
  open_chooser(asleep)
  expect (asleep.count(css(".lesson")), asleep.count(css(".wins"))) == (4, 0)
}

test "a tab that missed a swap doesn't lose the morning with horns that it never showed" {
  (asleep, awake) = (open_twins(), open_twins(browser: "awake"))
  for tab in [asleep, awake] {
    match_in_two_swaps(tab)
    for pair in 1..=2 { sound(tab, pair) }
  }

  swap(awake, "bell", "sun", "moon")
  asleep.store(:local, "diary", awake.stored(:local, "diary"), is_heard: false)
  expect said(asleep).contains("Now we can greet the sunrise")
  asleep.click("Greet the sunrise")
  wait(10s)
  expect asleep.texts(css(".words h2")).is_empty()
  expect charms_on(asleep, 1) == charms_on(awake, 1)
}

type Deed = swap | lay_out | sound | greet_sunrise

fn act(tab: BrowserTab, deed: Deed) {
  match deed {
    :swap => swap(tab, "mouth", "sun", "drop")
    :lay_out => tab.click(css(".panel"))
    :sound => sound(tab, 2)
    :greet_sunrise => risk_sunrise(tab)
  }
}

fn roof_and_cloth(tab: BrowserTab) -> List<Text> {
  [charms_on(tab, 1), charms_on(tab, 2)] + tab.texts(css(".panel .count, .warmth, .words h2"))
}

test "a tab that missed any move catches up, in place of making one of its own" {
  set_time_limit(120s)
  (asleep, awake) = (open_twins(), open_twins(browser: "awake"))
  for tab in [asleep, awake] {
    sound(tab, 1)
    swap(tab, "bell", "sun", "leaf")
  }

  act(awake, each(Deed.all))
  asleep.store(:local, "diary", awake.stored(:local, "diary"), is_heard: false)
  act(asleep, each(Deed.all))
  expect asleep.stored(:local, "diary") == awake.stored(:local, "diary")
  expect roof_and_cloth(asleep) == roof_and_cloth(awake)
}

test "another tab's move interrupts this one just when it's on the same morning" {
  set_time_limit(120s)
  number = each(1, 2)
  (tab, other) = (open_twins(), open_muted("/?lesson=twins&morning={number}"))
  for player in [other, tab, tab] { sound(player, 1) }
  tab.press_in("sun bell", "enter")
  act(other, each(Deed.all))
  is_left_alone = number != 1
  expect (tab.count(css(".piece[aria-pressed=true]")) == 1) == is_left_alone
  expect said(tab).contains("The same two horns") == is_left_alone
}

test "the largest morning number is dealt and kept exactly" {
  tab = open_muted("/?lesson=twins&morning=9223372036854775807")
  risk_sunrise(tab)
  tab.visit("/")
  expect tab.texts(chooser_button) == ["Two pairs · morning 9223372036854775807"]
  expect tab.texts(css(".mark")).join(" ") == "+0 +2 +3 +1 +0 +0 +0 +0 +0 +1 +2 +3"
}

const warning = "Some of your saved play couldn’t be read, and has been left out."

fn warnings(tab: BrowserTab) -> List<Text> { tab.texts(role(:alert)) }

fn cloth_and_tea(tab: BrowserTab) -> List<Text> { tab.texts(css(".panel .count, .warmth")) }

test "a damaged morning begins again alone, and the page says so until the next move" {
  tab = open_muted("/")
  swap(tab, "mouth", "sun", "moon")
  risk_sunrise(tab)
  for number in 1..=2 {
    tab.visit("/?lesson=twins&morning={number}")
    sound(tab, 1)
  }

  expect cloth_and_tea(tab) == ["4 rings", "Warm for 7 trials"]
  damaged = saved_diary(tab).replace(`2},"moves":[{"sound":0}`, `2},"moves":[{"juggle":0}`)
  tab.store(:local, "diary", damaged, is_heard: false)
  tab.reload()
  expect cloth_and_tea(tab) == ["Warm for 8 trials"]
  tab.visit("/?lesson=twins&morning=1")
  expect cloth_and_tea(tab) == ["5 rings", "Warm for 7 trials"]
  expect warnings(tab) == [warning]
  open_chooser(tab)
  expect tab.texts(css(".lesson:nth-child(1) .wins")) == ["1 matched"]
  tab.click("Close")

  sound(tab, 2)
  expect warnings(tab).is_empty()
  tab.reload()
  expect warnings(tab).is_empty()
  expect cloth_and_tea(tab) == ["5 rings", "1 ring", "Warm for 6 trials"]
  open_chooser(tab)
  expect tab.texts(css(".lesson:nth-child(1) .wins")) == ["1 matched"]
}

test "a diary that can't be read at all begins empty, with a warning that a newcomer doesn't get" {
  tab = open_twins()
  expect warnings(tab).is_empty()
  tab.store(:local, "diary", `{oops`, is_heard: false)
  tab.visit("/")
  expect tab.texts(chooser_button) == ["First lesson · morning 1"]
  expect warnings(tab) == [warning]
  sound(tab, 1)
  expect cloth_and_tea(tab) == ["2 rings", "Warm for 2 trials"]
  expect warnings(tab).is_empty()
}

// The page saved this before it could salvage a diary.
const three_old_mornings = `{"entries":[{"id":{"lesson":"first","number":1},"moves":[{"swap":["mouth","sun","moon"]},"greet_sunrise"],"chalk":{"marks":[]}},{"id":{"lesson":"twins","number":1},"moves":[{"sound":0},{"lay_out":{"upper":{"mouth":"sun","middle":"sun","bell":"sun"},"lower":{"mouth":"moon","middle":"moon","bell":"moon"}}}],"chalk":{"marks":[{"section":{"kind":"bell","charm":"sun"},"fingers":0}]}},{"id":{"lesson":"twins","number":3},"moves":[],"chalk":{"marks":[{"section":{"kind":"bell","charm":"sun"},"fingers":0}]}}],"won":[{"lesson":"first","number":1}]}`

// This is no longer JSON.
const torn_diary = three_old_mornings.replace(`"greet_sunrise"]`, `"greet_su`)

test "an old diary opens whole, and a tear in the morning that was won costs nothing else" {
  is_torn = each(false, true)
  tab = open_twins()
  tab.store(:local, "diary", if is_torn { torn_diary } else { three_old_mornings }, is_heard: false)
  tab.reload()
  expect warnings(tab).has(warning) == is_torn
  expect cloth_and_tea(tab) == ["5 rings", "Warm for 7 trials"]
  expect tab.is_visible("Chalk for the sun bell: +0")
  open_chooser(tab)
  expect tab.texts(css(".wins")) == ["1 matched"]
}

test "a move that's the first to meet the damage doesn't hush it up" {
  tab = open_twins()
  tab.store(:local, "diary", three_old_mornings)
  tab.store(:local, "diary", torn_diary, is_heard: false)
  sound(tab, 2)
  expect cloth_and_tea(tab) == ["5 rings", "1 ring", "Warm for 6 trials"]
  expect warnings(tab) == [warning]
  tab.click("Chalk for the sun bell: +0")
  expect warnings(tab).is_empty()
}

test "two tabs both warn of damage, and both play on from what's left" {
  first = open_muted("/")
  first.store(:local, "diary", torn_diary)
  second = open_twins()
  expect warnings(first) + warnings(second) == [warning, warning]
  first.click("Sound pair 1")
  expect warnings(second).is_empty()
  sound(second, 2)
  expect cloth_and_tea(first) == ["2 rings", "Warm for 2 trials"]
  expect cloth_and_tea(second) == ["5 rings", "1 ring", "Warm for 6 trials"]
}

test "a win that's the first to meet the damage is kept, and doesn't end the warning" {
  tab = open_twins()
  sound(tab, 1)
  tab.visit("/?lesson=first&morning=1")
  swap(tab, "mouth", "sun", "moon")
  tab.store(:local, "diary", saved_diary(tab).replace(`"sound"`, `"sovnd"`), is_heard: false)
  risk_sunrise(tab)
  expect warnings(tab) == [warning]
  open_chooser(tab)
  expect tab.texts(css(".wins")) == ["1 matched"]
  expect tab.texts(css(".played button"))
    == ["First lesson, morning 1 Open now won, 0 trials, its pair matches"]

  tab.reload()
  expect warnings(tab).is_empty()
  open_chooser(tab)
  expect tab.texts(css(".wins")) == ["1 matched"]
}
