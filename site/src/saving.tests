// What's kept through a reload, and play when nothing can be. damage.tests has damaged diaries.
import test_tabs { css }
import ./chooser_helpers { chooser_button, open_chooser }
import ./helpers {
  charms_on, match_in_two_swaps, open_muted, open_twins, risk_sunrise, sound, swap,
}

with test_tabs

test "a morning is kept, and leaving in the middle of a note doesn't take the trial back" {
  tab = open_twins()
  swap(tab, "bell", "sun", "leaf")
  tab.click("Sound pair 1")
  tab.visit("/")
  expect charms_on(tab, 1) == "sun sun leaf moon moon moon"
  expect tab.texts(css(".panel .count")) == ["2 rings"]
  expect tab.texts(css(".warmth")) == ["Warm for 7 trials"]
}

test "a win is kept and counted, and leads on to other mornings" {
  tab = open_twins()
  match_in_two_swaps(tab)
  risk_sunrise(tab)
  tab.reload()
  expect tab.count(css(".grin")) == 1
  tab.click("Another morning")
  expect tab.texts(chooser_button) == ["Two pairs · morning 2"]
  expect tab.count(css(".grin")) == 0
  tab.back()
  tab.click("Next: The festival")
  expect tab.count(css(".mat")) == 3
  open_chooser(tab)
  expect tab.texts(css(".wins")) == ["1 matched"]
  expect tab.count(css(".lesson:nth-child(2) .wins")) == 1
}

test "the largest morning number is dealt and kept exactly" {
  tab = open_muted("/?lesson=twins&morning=9223372036854775807")
  risk_sunrise(tab)
  tab.visit("/")
  expect tab.texts(chooser_button) == ["Two pairs · morning 9223372036854775807"]
  expect tab.texts(css(".mark")).join(" ") == "+0 +2 +3 +1 +0 +0 +0 +0 +0 +1 +2 +3"
}

test "the game can be played when the diary is damaged and nothing can be saved" {
  tab = open_twins()
  tab.store(:local, "diary", "not a diary")
  tab.set_storage_full(true)
  match_in_two_swaps(tab)
  sound(tab, 1)
  expect tab.texts(css(".panel .count")) == ["still"]
}

test "moves that couldn't be saved aren't taken for another tab's" {
  tab = open_twins()
  sound(tab, 1)
  tab.set_storage_full(true)
  match_in_two_swaps(tab)
  sound(tab, 1)
  expect tab.texts(css(".panel .count")) == ["5 rings", "still"]
}
