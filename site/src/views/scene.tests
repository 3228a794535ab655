import test_tabs { css, wait }
import ../helpers { open_twins, swap }

with test_tabs

test "the monks draw the horns out, then blow, and only then is the trial stamped" {
  tab = open_twins()
  tab.click("Sound pair 2")
  expect tab.count(css(".player.drawing_out")) == 2
  wait(1s)
  expect tab.count(css(".player.blowing")) == 2
  expect tab.count(css(".panel")) == 0
  wait(2s)
  expect tab.count(css(".player.resting")) == 2
  expect tab.texts(css(".panel .count")) == ["1 ring"]
}

test "pressing and swapping while the monks play doesn't change what they're playing" {
  tab = open_twins()
  tab.click("Sound pair 2")
  expect tab.is_disabled("Sound pair 1")
  swap(tab, "bell", "sun", "leaf")
  wait(3s)
  expect tab.texts(css(".panel .count")) == ["1 ring"]
  expect tab.count(css(".player [data-charm=leaf]")) == 3
  expect tab.count(css(".player [data-charm=drop]")) == 3
}
