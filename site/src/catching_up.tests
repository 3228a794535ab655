// Changing mornings, and playing in two tabs at once.
import test_tabs { BrowserTab, css, wait }
import ./chooser_helpers { open_chooser }
import ./helpers {
  charms_on, match_in_two_swaps, open_muted, open_twins, risk_sunrise, said, sound, swap,
}

with test_tabs

test "changing mornings in the middle of a note carries nothing over" {
  tab = open_twins()
  tab.click("Sound pair 2")
  tab.press_in("drop bell", "enter")
  open_chooser(tab)
  tab.click(css(".lesson:nth-child(1)"))
  wait(1s)
  expect tab.count(css(".ripple, .panel, .fits, .player.blowing")) == 0
  sound(tab, 1)
  expect tab.texts(css(".panel .count")) == ["2 rings"]
}

test "two tabs on one morning share one bowl of tea" {
  (first, second) = (open_twins(), open_twins())
  first.click("Sound pair 1")
  second.click("Sound pair 2")
  wait(3s)
  for tab in [first, second] {
    expect tab.texts(css(".panel .count")) == ["5 rings", "1 ring"]
  }
}

test "two tabs on different mornings keep to their own" {
  (first, second) = (open_muted("/"), open_twins())
  first.click("Sound pair 1")
  sound(second, 1)
  expect first.texts(css(".panel .count")) == ["2 rings"]
  expect second.texts(css(".panel .count")) == ["5 rings"]
}

test "chalk on another morning doesn't take the section out of the hand" {
  (tab, other) = (open_twins(), open_muted("/?lesson=first&morning=1"))
  tab.press_in("sun bell", "enter")
  other.click(css(".horn:nth-child(1) > :nth-child(1) .mark"))
  tab.press_in("leaf bell", "enter")
  expect charms_on(tab, 1) == "sun sun leaf moon moon moon"
}

test "a tab that missed the sunrise can't win the morning back" {
  (lost, asleep) = (open_twins(), open_twins(browser: "asleep"))
  risk_sunrise(lost)
  match_in_two_swaps(asleep)
  asleep.store(:local, "diary", lost.stored(:local, "diary"), is_heard: false)
  risk_sunrise(asleep)
  expect asleep.texts(css(".words h2")) == ["Not this morning."]
  open_chooser(asleep)
  expect (asleep.count(css(".lesson")), asleep.count(css(".wins"))) == (4, 0)
}

test "a tab that missed a swap doesn't lose the morning with horns that it never showed" {
  (asleep, awake) = (open_twins(), open_twins(browser: "awake"))
  for tab in [asleep, awake] {
    match_in_two_swaps(tab)
    for pair in 1..=2 { sound(tab, pair) }
  }

  swap(awake, "bell", "sun", "moon")
  asleep.store(:local, "diary", awake.stored(:local, "diary"), is_heard: false)
  expect said(asleep).contains("Now we can greet the sunrise")
  asleep.click("Greet the sunrise")
  wait(10s)
  expect asleep.texts(css(".words h2")).is_empty()
  expect charms_on(asleep, 1) == charms_on(awake, 1)
}

type Deed = swap | lay_out | sound | greet_sunrise

fn act(tab: BrowserTab, deed: Deed) {
  match deed {
    :swap => swap(tab, "mouth", "sun", "drop")
    :lay_out => tab.click(css(".panel"))
    :sound => sound(tab, 2)
    :greet_sunrise => risk_sunrise(tab)
  }
}

fn roof_and_cloth(tab: BrowserTab) -> List<Text> {
  [charms_on(tab, 1), charms_on(tab, 2)] + tab.texts(css(".panel .count, .warmth, .words h2"))
}

test "a tab that missed any move catches up, in place of making one of its own" {
  set_time_limit(120s)
  (asleep, awake) = (open_twins(), open_twins(browser: "awake"))
  for tab in [asleep, awake] {
    sound(tab, 1)
    swap(tab, "bell", "sun", "leaf")
  }

  act(awake, each(Deed.all))
  asleep.store(:local, "diary", awake.stored(:local, "diary"), is_heard: false)
  act(asleep, each(Deed.all))
  expect asleep.stored(:local, "diary") == awake.stored(:local, "diary")
  expect roof_and_cloth(asleep) == roof_and_cloth(awake)
}

test "another tab's move interrupts this one just when it's on the same morning" {
  set_time_limit(120s)
  number = each(1, 2)
  (tab, other) = (open_twins(), open_muted("/?lesson=twins&morning={number}"))
  for player in [other, tab, tab] { sound(player, 1) }
  tab.press_in("sun bell", "enter")
  act(other, each(Deed.all))
  is_left_alone = number != 1
  expect (tab.count(css(".piece[aria-pressed=true]")) == 1) == is_left_alone
  expect said(tab).contains("The same two horns") == is_left_alone
}
