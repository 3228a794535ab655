// The chooser waits for the monks. views/scene.tests has the cloth's waiting.
import json
import test_tabs { BrowserTab, css, wait }
import ./chooser_helpers { open_chooser, rows }
import ./helpers { begin_sunrise, lay_horns, open_muted, swap }
import ./rules/diary { Diary, MorningNumber }
import ./rules/reasoning { winning_roof }
import ./rules/roof { Roof }

with test_tabs

test "a row waits for the monks, as the cloth and the verdict do" {
  tab = open_muted("/?lesson=first&morning=1")
  tab.click("Sound pair 1")
  begins = "First lesson, morning 1 Open now"
  expect rows(tab) == ["{begins} unfinished, 0 trials, its pair isn’t known to match"]
  wait(3s)
  expect rows(tab) == ["{begins} unfinished, 1 trial, its pair doesn’t match"]

  begin_sunrise(tab)
  open_chooser(tab)
  expect tab.texts(css(".played .outcome")) == ["unfinished"]
  wait(3s)
  expect tab.texts(css(".played button")) == ["{begins} lost, 1 trial, its pair doesn’t match"]
}

test "a lesson's card waits for the monks, but the win is kept if the player doesn't wait" {
  tab = open_muted("/?lesson=first&morning=1")
  swap(tab, "mouth", "sun", "moon")
  begin_sunrise(tab)
  open_chooser(tab)
  expect tab.texts(css(".wins, .played .outcome")) == ["unfinished"]
  match each("wait", "reload", "leave") {
    "wait" => wait(3s)
    "reload" => {
      tab.reload()
      open_chooser(tab)
    }
    else => {
      tab.click(css(".lesson:nth-child(2)"))
      tab.click("Sound pair 1")
      open_chooser(tab)
    }
  }

  expect tab.texts(css(".wins")) == ["1 matched"]
  expect tab.texts(css(".played li:last-child .outcome")) == ["won"]
}

// Wins whose mornings have been forgotten, so that they can be played again.
fn remember_wins(tab: BrowserTab, lesson: Lesson, numbers: [MorningNumber]) {
  won = numbers.map(number => MorningId { lesson, number })
  tab.store(:local, "diary", json.encode(Diary { won }))
}

test "while the monks play at sunrise, the chooser reads as it did before, win or lose" {
  set_time_limit(300s)
  lesson = each(Lesson.all)
  tab = open_muted("/?lesson={lesson.name}&morning=1")
  earlier: List<MorningNumber> = each([], [2, 3], [1], [1, 2])
  remember_wins(tab, lesson, earlier)
  tab.click("Chalk for the sun mouth: none")
  is_won = each(true, false)
  if is_won {
    winner = winning_roof(Roof(lesson.pair_count), [lesson.deal(1)]) else panic("it can't be won")
    names = winner.horns.map(horn => horn.name())
    lay_horns(tab, names.map(name => name[..]))
  }

  open_chooser(tab)
  before = tab.texts(css("dialog"))
  tab.click("Close")
  begin_sunrise(tab)
  open_chooser(tab)
  expect tab.count(css(".player.drawing_out")) == 2
  while tab.count(css(".player.resting")) == 0 {
    expect tab.texts(css("dialog")) == before
    wait(350ms)
  }

  wins = earlier.size + if is_won and not earlier.has(1) { 1 } else { 0 }
  expect tab.texts(css(".wins")).join("") == if wins == 0 { "" } else { "{wins} matched" }
  expect tab.texts(css(".played .outcome")) == [if is_won { "won" } else { "lost" }]
}
