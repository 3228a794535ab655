import test_tabs { css, wait }
import ../helpers { begin_sunrise, open_muted, open_twins, sound, swap }

with test_tabs

test "the monks draw the horns out, then blow, and only then is the trial stamped" {
  tab = open_twins()
  tab.click("Sound pair 2")
  expect tab.count(css(".player.drawing_out")) == 2
  wait(1s)
  expect tab.count(css(".player.blowing")) == 2
  expect tab.count(css(".panel")) == 0
  expect tab.texts(css(".heard")) == ["not yet heard", "not yet heard"]
  wait(2s)
  expect tab.count(css(".player.resting")) == 2
  expect tab.texts(css(".panel .count")) == ["1 ring"]
}

test "pressing and swapping while the monks play doesn't change what they're playing" {
  tab = open_twins()
  tab.click("Sound pair 2")
  expect tab.is_disabled("Sound pair 1")
  swap(tab, "bell", "sun", "leaf")
  wait(3s)
  expect tab.texts(css(".panel .count")) == ["1 ring"]
  expect tab.count(css(".player [data-charm=leaf]")) == 3
  expect tab.count(css(".player [data-charm=drop]")) == 3
}

test "the bowl has a ring for each finger, and the teacher smiles only when it's still" {
  tab = open_twins()
  expect (tab.count(css(".ripple")), tab.count(css(".grin"))) == (0, 0)
  sound(tab, 1)
  expect (tab.count(css(".ripple")), tab.count(css(".grin"))) == (5, 0)
  expect tab.name_of(css(".bowl")) == "The tea: 5 rings"
  swap(tab, "bell", "sun", "leaf")
  swap(tab, "middle", "sun", "drop")
  sound(tab, 1)
  expect (tab.count(css(".ripple")), tab.count(css(".grin"))) == (0, 1)
  expect tab.name_of(css(".bowl")) == "The tea: still"
}

test "tea that's waiting for the horns doesn't look like tea that lies still" {
  tab = open_muted("/")
  expect (tab.count(css(".bowl .froth")), tab.count(css(".bowl .moon"))) == (1, 0)
  swap(tab, "mouth", "sun", "moon")
  tab.click("Sound pair 1")
  expect (tab.count(css(".bowl .froth")), tab.count(css(".bowl .moon"))) == (1, 0)
  wait(3s)
  expect (tab.count(css(".bowl .froth")), tab.count(css(".bowl .moon"))) == (0, 1)
}

test "the tea cools with each trial, and not while the player thinks" {
  tab = open_twins()
  wait(1h)
  expect tab.texts(css(".warmth")) == ["Warm for 8 trials"]
  sound(tab, 1)
  for kind in ["mouth", "middle", "bell"] {
    sound(tab, 2)
    swap(tab, kind, "sun", "leaf")
    sound(tab, 1)
  }

  expect tab.texts(css(".warmth")) == ["Warm for 1 trial"]
  expect tab.attribute(css(".bowl > g[opacity]"), "opacity") == "0.125"
  sound(tab, 2)
  expect tab.texts(css(".warmth")) == ["The tea is cold"]
  expect tab.is_disabled("Sound pair 1")
}

test "at sunrise the bowl shows each pair in turn, up to the first that disagrees" {
  tab = open_muted("/?lesson=festival&morning=1")

  // The horns begin as 6, 3, 6, 3, 0 and 0. These make them 6 and 6, 0 and 2, and 4 and 0.
  for kind in ["mouth", "middle"] { swap(tab, kind, "moon", "leaf") }
  swap(tab, "bell", "leaf", "star")
  swap(tab, "mouth", "drop", "star")
  begin_sunrise(tab)
  wait(1s)
  for reading in ["still", "2 rings", "2 rings"] {
    expect tab.name_of(css(".bowl")) == "The tea: {reading}"
    wait(2200ms)
  }

  tab.reload()
  expect (tab.count(css(".ripple")), tab.count(css(".grin"))) == (2, 0)
  expect tab.texts(css(".heard")) == ["still", "2 rings", "4 rings"]
}
