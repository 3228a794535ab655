import test_tabs { BrowserTab, css, wait }
import ./chooser_helpers { open_chooser }
import ./helpers {
  ask_about_pair, begin_sunrise, charms_on, horns_shown, lay_horns, lay_what_four_trials_prove,
  make_four_trials, open_full_festival, open_muted, open_twins, risk_sunrise, sound, swap,
  try_horns,
}

with test_tabs

fn verdict(tab: BrowserTab) -> List<Text> { tab.texts(css(".words h2, .review")) }

// Reads each medallion from the one on show to the last.
fn read_on(tab: BrowserTab) -> List<Text> {
  var pages = tab.texts(css(".page p"))
  while tab.is_enabled("Later medallion") {
    tab.press_in("Later medallion", "enter")
    pages += tab.texts(css(".page p"))
  }

  pages
}

test "one medallion is enough for a sure win in the first lesson" {
  tab = open_muted("/")
  sound(tab, 1)
  swap(tab, "mouth", "sun", "moon")
  begin_sunrise(tab)
  expect tab.count(css(".look-back, .framed")) == 0
  wait(3s)
  expect verdict(tab) == [
    "Matched in 1 trial: a sure win.",
    "“The cloth first held all that you needed after medallion 1. Your horns match in every muddle that fits it.”",
  ]
  expect read_on(tab) == ["Medallion 1: 2 rings. 8 muddles fitted before it, and 2 after."]
}

test "each medallion shows its lengths and what it ruled out, before a reload and after" {
  tab = open_twins()
  make_four_trials(tab)
  lay_what_four_trials_prove(tab)
  risk_sunrise(tab)
  saved = tab.stored(:local, "diary")
  if each(false, true) { tab.reload() }
  expect verdict(tab)[0] == "Matched in 4 trials: a sure win."
  expect verdict(tab)[1].contains("all that you needed after medallion 4.")
  expect read_on(tab) == [
    "Medallion 1: 5 rings. 216 muddles fitted before it, and 16 after.",
    "Medallion 2: 1 ring. 16 muddles fitted before it, and 8 after.",
    "Medallion 3: 5 rings. 8 muddles fitted before it, and 8 after. It only confirmed what was known.",
    "Medallion 4: 4 rings. 8 muddles fitted before it, and 2 after.",
  ]
  tab.press_in("Later medallion", "enter")
  expect tab.texts(css(".page .length, .page .total")).join(" ")
    == "+1 +0 +0 total +1 +0 +2 +3 total +5"
  expect tab.name_of(css(".page .measured-horn:nth-child(2)"))
    == "leaf mouth +0, moon middle +2, leaf bell +3, total +5"

  for number in ["3", "2", "1", "1"] {
    tab.press_in("Earlier medallion", "enter")
    expect tab.texts(css(".framed .numeral")) == [number] and tab.is_focused("Earlier medallion")
  }

  expect tab.stored(:local, "diary") == saved
}

const lucky = "“By itself, the cloth never held all that you needed. Your horns match in only some of the muddles that fit it, and happily today’s was one.”"

test "a lucky win counts, even with no medallion to go through" {
  trials = each(2, 0)
  tab = open_twins()
  for pair in 1..=trials { sound(tab, pair) }
  lay_what_four_trials_prove(tab)
  risk_sunrise(tab)
  expect verdict(tab) == ["Matched in {trials} trials: a lucky win.", lucky]
  expect tab.is_visible("Later medallion") == (trials > 0)
  open_chooser(tab)
  expect tab.texts(css(".wins")) == ["1 matched"]
}

test "a win that relies on no morning beginning matched is sure, and he says why" {
  tab = open_twins()
  try_horns(tab, "sun-sun-sun", "moon-drop-leaf")
  try_horns(tab, "sun-moon-moon", "leaf-leaf-drop")
  lay_what_four_trials_prove(tab)
  for pair in 1..=2 {
    expect ask_about_pair(tab, pair)[0].ends_with(" could be still, or make 5 rings.”")
  }

  risk_sunrise(tab)
  expect verdict(tab) == [
    "Matched in 2 trials: a sure win.",
    "“By itself, the cloth never held all that you needed. Your horns would lose only in muddles that begin with every pair matched. I count those, since the cloth doesn’t rule them out. But no morning begins that way, so your win was sure.”",
  ]
  expect read_on(tab) == [
    "Medallion 1: 5 rings. 216 muddles fitted before it, and 16 after.",
    "Medallion 2: 6 rings. 16 muddles fitted before it, and 4 after.",
  ]
}

test "looking back at another morning begins at its first medallion" {
  tab = open_twins()
  for _ in 0..2 {
    if tab.is_visible("Another morning") { tab.click("Another morning") }
    for pair in 1..=2 { sound(tab, pair) }
    risk_sunrise(tab)
  }

  tab.click("Later medallion")
  tab.back()
  expect read_on(tab)[0].starts_with("Medallion 1: 5 rings.")
}

test "after a loss he shows horns that would have won, and the player's stay as they lay" {
  set_time_limit(120s)
  tab = open_full_festival()
  risk_sunrise(tab)
  saved = tab.stored(:local, "diary")
  pages = read_on(tab)
  counts = "8,000 1,344 256 112 48 32 6 6 4 4 2 2 2 2 2".split(' ').list()
  expect pages.size == 14
  for i, page in pages {
    expect page.contains(". {counts[i]} muddles fitted before it, and {counts[i + 1]} after.")
    expect page.ends_with("only confirmed what was known.") == [7, 9, 11, 12, 13, 14].has(i + 1)
  }

  expect verdict(tab)
    == ["Not this morning.", "“The cloth first held all that you needed after medallion 6.”"]
  expect tab.has_text(css(".winner p"), "would have won, and the cloth made them certain.")
  expect charms_on(tab, 1) == "star moon peak leaf sun leaf"
  expect tab.stored(:local, "diary") == saved

  // Someone else lays out the horns that he shows.
  horns = horns_shown(tab)
  other = open_muted("/?lesson=festival&morning=1", browser: "other")
  lay_horns(other, horns.map(horn => horn[..]))
  risk_sunrise(other)
  expect verdict(other)[0] == "Matched in 0 trials: a lucky win."
    and other.count(css(".winner")) == 0
}

test "after a loss with no trials, he doesn't pretend that the cloth had the answer" {
  tab = open_twins()
  risk_sunrise(tab)
  expect verdict(tab)[1] == "“By itself, the cloth never held all that you needed.”"
  expect tab.has_text(css(".winner p"), "though nobody could have been sure of it.")
  totals = tab.texts(css(".winner .total"))
  expect totals.size == 4 and totals[0] == totals[1] and totals[2] == totals[3]
}

// This is in the form that the page saved before it could look back.
const old_lost_morning = `{"entries":[{"id":{"lesson":"twins","number":1},"moves":[{"sound":0},{"sound":1},"greet_sunrise"],"chalk":{"marks":[]}}],"won":[]}`

test "a morning that was already saved can be looked back over, with a finger on a phone" {
  set_time_limit(120s)
  tab = open_twins()
  tab.store(:local, "diary", old_lost_morning, is_heard: false)
  tab.resize(each(320, 390), 800)
  tab.reload()
  tab.tap("Later medallion")
  expect read_on(tab) == ["Medallion 2: 1 ring. 16 muddles fitted before it, and 8 after."]
  box = tab.bounding_box(css(".steps"))
  tab.tap("Earlier medallion")
  expect tab.is_visible("1 of 2") and tab.bounding_box(css(".steps")) == box
  expect not tab.overflows_horizontally(css("html"))
}
