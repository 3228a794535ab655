import test_tabs { css, wait }
import ../chooser_helpers { open_chooser }
import ../helpers {
  match_in_two_swaps, open_muted, open_twins, risk_sunrise, said, sound, swap, take_plainest_hint,
}
import ../rules/lessons { Lesson }
import ../rules/roof { Roof }

with test_tabs

test "when every pair has been heard to agree, the sunrise is won without a question" {
  tab = open_twins()
  match_in_two_swaps(tab)
  sound(tab, 1)
  expect said(tab).contains("so must the horns that are left")
  sound(tab, 2)
  expect said(tab).contains("Now we can greet the sunrise")
  tab.click("Greet the sunrise")
  wait(3s)
  expect tab.count(css(".words h2")) == 0
  wait(2s)
  expect tab.texts(css(".words h2")) == ["Matched in 2 trials: a sure win."]
  expect tab.count(css(".grin")) == 1 and tab.count(css(".sun.risen")) == 1
  expect tab.is_disabled("sun mouth") and tab.count(css(".cloth.finished")) == 1
}

test "when the only two horns agreed and were taken apart, he says how to get them back" {
  tab = open_muted("/")
  swap(tab, "mouth", "sun", "moon")
  sound(tab, 1)
  swap(tab, "bell", "sun", "moon")
  expect said(tab)
    == "“Those two agreed before you took them apart. Press their medallion to lay them out again.”"
}

test "in every lesson, what he says after still tea is true of the mats" {
  set_time_limit(120s)
  lesson = each(Lesson.all)
  var roof = Roof(1)
  roof.swap(:mouth, :sun, :moon)
  var number = 1
  while lesson.deal(number).rings(roof.pair(0)) > 0 { number += 1 }
  tab = open_muted("/?lesson={lesson.name}&morning={number}")
  swap(tab, "mouth", "sun", "moon")
  sound(tab, 1)

  // These swaps go through all eight ways to share the first mat's sections.
  for kind in ["mouth", "middle", "mouth", "bell", "mouth", "middle", "mouth", "bell"] {
    swap(tab, kind, "sun", "moon")
    (mats, agreed) = (tab.count(css(".mat")), tab.count(css(".mat.agreed")))
    expect said(tab).contains("Now we can greet the sunrise") == (agreed == mats)
    expect said(tab).contains("the horns that are left") == (mats > 1)
    expect not said(tab).contains("took them apart") or agreed == 0
  }
}

test "any matched arrangement wins, though it was never sounded and has no twins in it" {
  tab = open_twins()

  // In each pair, a long mouth and a long middle stand against a long bell.
  swap(tab, "mouth", "moon", "drop")
  swap(tab, "middle", "sun", "moon")
  risk_sunrise(tab)
  expect tab.texts(css(".words h2")) == ["Matched in 0 trials: a lucky win."]
}

test "one matched pair out of two isn't enough" {
  tab = open_twins()
  swap(tab, "mouth", "moon", "leaf")
  swap(tab, "middle", "sun", "moon")
  risk_sunrise(tab)
  expect tab.texts(css(".words h2")) == ["Not this morning."]
  expect tab.count(css(".cloth.finished")) == 0
  expect tab.texts(css(".heard")) == ["still", "2 rings"]
  expect (tab.count(css(".ripple")), tab.count(css(".grin"))) == (2, 0)
  expect tab.name_of(css(".mat.agreed")) == "Pair 1"
  open_chooser(tab)
  expect (tab.count(css(".lesson")), tab.count(css(".wins"))) == (4, 0)
}

test "the player can think better of the sunrise" {
  tab = open_twins()
  tab.click("Greet the sunrise")
  tab.click("Not yet")
  sound(tab, 1)
  expect said(tab).starts_with("“5 rings, so one horn is 5 fingers longer.")
  sound(tab, 1)
  expect said(tab).contains("the same answer: 5 rings")
  expect tab.texts(css(".warmth")) == ["Warm for 7 trials"]
}

test "the smith's measures are on show" {
  expect open_twins().texts(css(".kind"))
    == ["mouths +0 +0 +1 +1", "middles +0 +0 +2 +2", "bells +0 +0 +3 +3"]
}

test "a morning can still be won after the tea has gone cold" {
  tab = open_muted("/")
  for kind in ["bell", "mouth", "bell"] {
    sound(tab, 1)
    swap(tab, kind, "sun", "moon")
  }

  expect tab.texts(css(".panel .count")) == ["2 rings", "4 rings", "6 rings"]
  expect said(tab).contains("the tea will say no more")
  risk_sunrise(tab)
  expect tab.texts(css(".words h2")) == ["Matched in 3 trials: a sure win."]
  expect said(tab).ends_with("cold as it is.")
}

// These buttons keep the focus while they're dimmed, so the browser still passes on a press.
test "a dimmed button does nothing" {
  tab = open_twins()
  tab.click("Sound pair 1")
  tab.press_in("Greet the sunrise", "enter")
  expect tab.count(css("dialog")) == 0
  tab.press_in("Ask for a hint", "enter")
  expect tab.is_disabled("Ask for a hint")

  wait(3s)
  take_plainest_hint(tab)
  saved = tab.stored(:local, "diary")
  tab.press_in("Lay them out", "enter")
  expect tab.stored(:local, "diary") == saved
}
