import test_tabs { css, open_tab }
import ../helpers { open_twins, sound }

with test_tabs

test "the horns play aloud until they're muted, and then stay muted" {
  tab = open_tab("/")
  expect tab.attribute("Mute the horns", "aria-pressed") == "false"
  sound(tab, 1)
  expect tab.texts(css(".panel .count")) == ["2 rings"]
  tab.click("Mute the horns")
  tab.reload()
  expect tab.attribute("Mute the horns", "aria-pressed") == "true"
}

test "the help's bowls have the rings that their captions say, and keys there sound nothing" {
  tab = open_twins()
  tab.click("How to play")
  expect tab.texts(css(".bowls figcaption")) == ["They agree", "1 finger apart", "4 fingers apart"]
  expect [1, 2, 3].map(n => tab.count(css(".bowls > :nth-child({n}) .ripple"))) == [0, 1, 4]
  tab.press("1")
  tab.click("Back to the roof")
  expect tab.count(css("dialog")) == 0 and tab.count(css(".player.resting")) == 2
}

test "the help says that no morning begins matched" {
  tab = open_twins()
  tab.click("How to play")
  expect tab.has_text(css("dialog"), "No morning begins with every pair matched.")
}

test "the help tells of asking, of sure and lucky wins, and of looking back" {
  tab = open_twins()
  tab.click("How to play")
  for phrase in ["“Ask about sections”", "“Why?”", "is sure if", "it’s lucky", "Look back."] {
    expect tab.has_text(css("dialog"), phrase)
  }
}

test "the help tells of the list of mornings, and what an unfinished one's row can say" {
  tab = open_twins()
  tab.click("How to play")
  for phrase in ["“Your mornings”", "known to match"] { expect tab.has_text(css("dialog"), phrase) }
}
