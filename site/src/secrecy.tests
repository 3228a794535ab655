// Two players make the same moves in mornings that have different muddles but give the same clues.
// Until sunrise, nothing but the morning's number may tell their pages apart.
import test_tabs { BrowserTab, css, wait }
import ./chooser_helpers { open_chooser }
import ./helpers {
  ask_about, ask_about_pair, click_hint, go_through_hints, match_in_two_swaps, open_muted, swap,
}
import ./rules/horns { Kind }
import ./rules/lessons { Lesson }
import ./rules/roof { Roof }

with test_tabs

data Players { tabs: List<BrowserTab>, other_number: Int }

// One player has the lesson's first morning.
fn open_both(lesson: Lesson, other_number: Int) -> Players {
  tabs = [1, other_number].map(
    number => open_muted("/?lesson={lesson.name}&morning={number}", browser: "player{number}")
  )
  Players { tabs, other_number }
}

// Long and short have changed places, so in any two horns that differ, the other is the longer.
table opposite_of_first_morning(lesson: Lesson) -> Int {
  :first     => 4
  :twins     => 131
  :festival  => 1034
  :heirlooms => 2096
}

fn open_opposites(lesson: Lesson) -> Players {
  number = opposite_of_first_morning(lesson)
  (one, other) = (lesson.deal(1), lesson.deal(number))
  for section in Roof(lesson.pair_count).pairs().flat_map(pair => pair.sections()) {
    longest = lesson.measures(section.kind).max() else panic("a lesson has measures")
    expect Int(one.fingers(section)) + other.fingers(section) == longest
  }

  open_both(lesson, number)
}

fn Players.expect_same_words(self) {
  renumbered = @tabs[1].screen()
    .replace("morning {@other_number}", "morning 1")
    .replace("morning={@other_number}", "morning=1")
    .replace("Morning number: \"{@other_number}\"", "Morning number: \"1\"")
  expect @tabs[0].screen() == renumbered
}

fn Players.both(self, step: fn(BrowserTab)) {
  for tab in @tabs { step(tab) }
  @expect_same_words()
}

// This compares them as the monks draw the horns out, as they blow, and once they rest.
fn Players.sound(self, pair: Int) {
  @both(tab => tab.click("Sound pair {pair}"))
  for pause in [1s, 2s] {
    wait(pause)
    @expect_same_words()
  }
}

fn Players.hear_every_hint(self) {
  go_through_hints(@tabs[0], label => @both(tab => click_hint(tab, label)))
}

fn Players.ask(self, kind: Kind) {
  @both(tab => { _ = ask_about(tab, kind.name, "sun", "moon") })
  @both(tab => { _ = ask_about_pair(tab, 1) })
}

fn Players.read_list(self) {
  @both(tab => open_chooser(tab))
  expect @tabs[0].count(css(".played button")) == 1
  @both(tab => tab.click("Close"))
}

// Guesses that the sun horn is the longer, which is true in just one of two opposite mornings.
fn Players.chalk_first_pair(self) {
  for charm in ["sun", "moon"] {
    for kind in Kind.all {
      @both(tab => tab.click("Chalk for the {charm} {kind.name}: none"))
    }
  }

  for kind in ["middle", "bell"] { @both(tab => tab.click("Chalk for the sun {kind}: +0")) }
}

// A tab can't list an element's attributes, so these are the ones that are compared. Reading
// `style` moves a test to Chromium.
const attributes: List<Text> = [
  "class", "style", "transform", "viewBox", "d", "points", "x", "y", "width", "height", "cx", "cy",
  "r", "rx", "ry", "fill", "stroke", "stroke-width", "opacity", "title", "aria-label",
  "aria-description", "data-tip", "data-charm",
]

// Compares every element inside the one at `path`.
fn Players.expect_same_drawing(self, path: Str) {
  for selector in attributes.map(name => "[{name}]") + ["*"] {
    expect @tabs[0].count(css("{path} {selector}")) == @tabs[1].count(css("{path} {selector}"))
  }

  @expect_same_children(path, attributes)
}

// Each question takes a while, so this asks only about those of `names` that occur inside `path`.
fn Players.expect_same_children(self, path: Str, names: [Text]) {
  (one, other) = (@tabs[0], @tabs[1])
  children = one.count(css("{path} > *"))
  if children == 0 { return }
  used = names.filter(name => one.count(css("{path} [{name}]")) > 0)
  for place in 1..=children {
    child = "{path} > :nth-child({place})"
    for name in used {
      value = one.attribute(css(child), name) else continue
      expect (child, name, other.attribute(css(child), name)) == (child, name, some(value))
    }

    @expect_same_children(child, used)
  }
}

test "nothing that's said or labeled tells which horn is longer" {
  set_time_limit(120s)
  lesson = each(Lesson.first, Lesson.twins, Lesson.festival, Lesson.heirlooms)
  players = open_opposites(lesson)
  players.expect_same_words()
  players.hear_every_hint()
  players.chalk_first_pair()
  for kind in Kind.all {
    for pair in 1..=lesson.pair_count { players.sound(pair) }
    players.hear_every_hint()
    players.both(tab => swap(tab, kind.name, "sun", "moon"))
    players.ask(kind)
  }
}

test "nothing that's drawn tells which horn is longer" {
  set_time_limit(300s)
  players = open_opposites(:twins)
  players.sound(1)
  players.chalk_first_pair()
  players.hear_every_hint()
  players.both(tab => tab.press_in("sun bell", "enter"))
  players.expect_same_drawing("main")

  players.ask(:bell)
  for part in [".reply", ".cloth"] { players.expect_same_drawing(part) }

  players.both(tab => tab.click("Sound pair 2"))
  wait(1s)
  expect players.tabs[0].count(css(".player.blowing")) == 2
  players.expect_same_drawing(".scene > figure")
}

test "horns that would win look just like horns that would lose, until they're blown" {
  set_time_limit(300s)

  // These mornings begin with the same clue, but need different swaps.
  players = open_both(:twins, 17)
  players.sound(1)
  players.both(tab => match_in_two_swaps(tab))
  players.hear_every_hint()
  players.expect_same_drawing("main")
  players.ask(:mouth)
  players.read_list()
  players.both(tab => tab.reload())
  players.both(tab => tab.click("Greet the sunrise"))

  for tab in players.tabs { tab.click("Blow the horns") }
  wait(10s)
  expect players.tabs.flat_map(tab => tab.texts(css(".words h2")))
    == ["Matched in 1 trial: a lucky win.", "Not this morning."]
}

test "the list doesn't tell winning horns from losing ones, once their morning has been left" {
  set_time_limit(120s)
  players = open_both(:twins, 17)
  players.sound(1)
  players.both(tab => match_in_two_swaps(tab))
  for tab in players.tabs {
    tab.visit("/?lesson=first&morning=1")
    open_chooser(tab)
    expect tab.texts(css(".played small")) == ["unfinished, 1 trial, 0 of 2 pairs known to match"]
  }
}
