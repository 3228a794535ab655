// Mornings that are played from the first trial to the way onward, one for each kind of ending.
import test_tabs { BrowserTab, css }
import ./chooser_helpers { chooser_button }
import ./helpers {
  charms_on, horns_shown, make_seven_trials, open_muted, open_twins, risk_sunrise, said, sound,
  swap, take_plainest_hint,
}

with test_tabs

fn rings(tab: BrowserTab) -> List<Text> { tab.texts(css(".panel .count")) }

fn ways_onward(tab: BrowserTab) -> List<Text> { tab.texts(css(".answers a")) }

test "a first lesson is won in one trial, and leads to another morning or the next lesson" {
  tab = open_muted("/?lesson=first&morning=2")
  sound(tab, 1)
  expect rings(tab) == ["6 rings"]
  swap(tab, "bell", "sun", "moon")
  risk_sunrise(tab)
  expect tab.texts(css(".words h2")) == ["Matched in 1 trial: a sure win."]
  expect said(tab).ends_with("drinks his tea while it’s still warm.")

  (link, lesson) = each(("Another morning", "First lesson"), ("Next: Two pairs", "Two pairs"))
  tab.click(link)
  expect tab.texts(chooser_button) == ["{lesson} · morning 1"]
}

test "his hints win the old horns in four trials, and no lesson comes after those" {
  set_time_limit(120s)
  tab = open_muted("/?lesson=heirlooms&morning=1")
  for horns in [
    "sun-sun-sun with moon-moon-moon",
    "moon-sun-sun with leaf-leaf-moon",
    "drop-moon-sun with moon-drop-moon",
    "sun-sun-sun with leaf-moon-leaf",
  ] {
    take_plainest_hint(tab)
    expect said(tab).starts_with("“Try {horns}.")
    sound(tab, if tab.count(css(".mat:nth-child(1) .pointed")) == 6 { 1 } else { 2 })
  }

  expect rings(tab) == ["4 rings", "4 rings", "1 ring", "1 ring"]
  take_plainest_hint(tab)
  expect said(tab).starts_with("“The cloth already holds all that you need.")
  expect [charms_on(tab, 1), charms_on(tab, 2)]
    == ["leaf leaf moon drop drop drop", "sun sun sun moon moon leaf"]
  risk_sunrise(tab)
  expect tab.texts(css(".words h2")) == ["Matched in 4 trials: a sure win."]
  for (before, after) in [("1,728", "272"), ("272", "32"), ("32", "8"), ("8", "2")] {
    expect tab.has_text(css(".page p"), ". {before} muddles fitted before it, and {after} after.")
    tab.press_in("Later medallion", "enter")
  }

  expect ways_onward(tab) == ["Another morning"]
}

test "a win is lucky if the cloth made only other horns certain" {
  tab = open_twins()
  sound(tab, 1)
  swap(tab, "middle", "moon", "leaf")
  sound(tab, 1)
  swap(tab, "middle", "sun", "moon")
  sound(tab, 2)
  expect rings(tab) == ["5 rings", "3 rings", "1 ring"]
  swap(tab, "mouth", "moon", "drop")
  risk_sunrise(tab)
  expect tab.texts(css(".words h2")) == ["Matched in 3 trials: a lucky win."]
  expect tab.has_text(
    css(".review"),
    "The cloth first held all that you needed after medallion 3. It made other horns certain.",
  )
}

test "after a loss he shows the sure win that was to be had" {
  tab = make_seven_trials()
  sound(tab, 2)
  risk_sunrise(tab)
  expect tab.texts(css(".words h2")) == ["Not this morning."]
  expect horns_shown(tab) == ["sun-leaf-moon", "moon-moon-sun", "leaf-drop-drop", "drop-sun-leaf"]
  expect tab.has_text(
    css(".winner p"),
    "would have been a sure win, since no morning begins matched",
  )
}

test "where no horns are a sure win he guesses, and if that loses he shows what would have won" {
  set_time_limit(120s)
  tab = open_twins()
  sound(tab, 1)
  for (first, second) in [
    ("sun", "moon"), ("sun", "leaf"), ("moon", "leaf"), ("moon", "drop"), ("leaf", "drop"),
    ("sun", "leaf"), ("sun", "drop"),
  ] {
    swap(tab, "mouth", first, second)
    sound(tab, 1)
  }

  expect rings(tab) == [5, 5, 4, 6, 5, 5, 6, 4].map(count => "{count} rings")
  take_plainest_hint(tab)
  expect said(tab).contains("only a guess")
  expect [charms_on(tab, 1), charms_on(tab, 2)]
    == ["sun sun sun moon leaf leaf", "leaf moon moon drop drop drop"]
  risk_sunrise(tab)
  expect tab.texts(css(".words h2")) == ["Not this morning."]
  expect said(tab).contains("Tashi lips it into tune")
  expect horns_shown(tab) == ["sun-sun-sun", "moon-leaf-drop", "leaf-moon-leaf", "drop-drop-moon"]
  expect tab.has_text(css(".winner p"), "though nobody could have been sure of it")
  expect ways_onward(tab) == ["Another morning"]
}
