import json
import test_tabs { BrowserTab, css, role, wait }
import ../chooser_helpers { chooser_button, open_chooser }
import ../helpers { begin_sunrise, lay_horns, open_muted, open_twins }
import ../rules/diary { Diary }
import ../rules/reasoning { winning_roof }
import ../rules/roof { Roof }

with test_tabs

const refusal = "Mornings have whole numbers, from 1."

test "the chooser says what a morning's number has to be" {
  tab = open_twins()
  open_chooser(tab)
  for typed in ["0", "-3", "1.5", "abc"] {
    tab.type("Morning number", typed)
    tab.click("Go")
    expect tab.is_visible(refusal) and tab.is_focused("Morning number")
    expect tab.address() == "/?lesson=twins&morning=1"
  }

  tab.type("Morning number", "2")
  tab.click("Go")
  expect tab.texts(chooser_button) == ["Two pairs · morning 2"]
  expect tab.count(css("dialog")) == 0
}

test "whatever is typed either opens that morning, or is told what a number has to be" {
  (typed, opened) = each(
    (" 7 ", some(7)),
    ("+007", some(7)),
    ("1,000", some(1000)),
    ("７", some(7)),
    ("9223372036854775807", some(Int.max_value())),
    ("9223372036854775808", none),
    ("", none),
    (" ", none),
    ("-0", none),
    ("1e3", none),
    ("2nd", none),
  )
  tab = open_twins()
  open_chooser(tab)
  tab.type("Morning number", typed)
  expect tab.texts(role(:alert)).is_empty()
  tab.press("enter")
  expect tab.address() == "/?lesson=twins&morning={opened else 1}"
  expect tab.texts(role(:alert)).has(refusal) == (opened is none)
}

test "only the current lesson stands out when the chooser opens, by pointer or by keyboard" {
  lesson = each(Lesson.all)
  tab = open_muted("/?lesson={lesson.name}&morning=5")
  if each(false, true) { open_chooser(tab) } else { tab.press_in(chooser_button, "enter") }
  expect tab.texts(css(".lesson[aria-current=true] strong")) == [lesson.title]
  expect tab.is_focused(css(".lesson[aria-current=true]"))
}

// Wins whose mornings have been forgotten, so that they can be played again.
fn remember_wins(tab: BrowserTab, lesson: Lesson, numbers: [MorningNumber]) {
  won = numbers.map(number => MorningId { lesson, number })
  tab.store(:local, "diary", json.encode(Diary { won }))
}

test "while the monks play at sunrise, the chooser reads as it did before, win or lose" {
  set_time_limit(300s)
  lesson = each(Lesson.all)
  tab = open_muted("/?lesson={lesson.name}&morning=1")
  earlier: List<MorningNumber> = each([], [2, 3], [1], [1, 2])
  remember_wins(tab, lesson, earlier)
  tab.click("Chalk for the sun mouth: none")
  is_won = each(true, false)
  if is_won {
    winner = winning_roof(Roof(lesson.pair_count), [lesson.deal(1)]) else panic("it can't be won")
    names = winner.horns.map(horn => horn.name())
    lay_horns(tab, names.map(name => name[..]))
  }

  open_chooser(tab)
  before = tab.texts(css("dialog"))
  tab.click("Close")
  begin_sunrise(tab)
  open_chooser(tab)
  expect tab.count(css(".player.drawing_out")) == 2
  while tab.count(css(".player.resting")) == 0 {
    expect tab.texts(css("dialog")) == before
    wait(350ms)
  }

  wins = earlier.size + if is_won and not earlier.has(1) { 1 } else { 0 }
  expect tab.texts(css(".wins")).join("") == if wins == 0 { "" } else { "{wins} matched" }
  expect tab.texts(css(".played .outcome")) == [if is_won { "won" } else { "lost" }]
}
