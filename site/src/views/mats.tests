import test_tabs { css }
import ../helpers { charms_on, open_twins, sound, swap }

with test_tabs

test "two sections of a kind change places" {
  tab = open_twins()
  swap(tab, "bell", "moon", "drop")
  expect charms_on(tab, 1) == "sun sun sun moon moon drop"
  expect charms_on(tab, 2) == "leaf leaf leaf drop drop moon"
}

test "picking another kind changes what's held, and picking it again puts it down" {
  tab = open_twins()
  tab.click("sun mouth")
  tab.click("moon bell")
  expect tab.name_of(css(".piece[aria-pressed=true]")) == "moon bell"
  tab.click("moon bell")
  expect tab.count(css(".piece[aria-pressed=true]")) == 0
  expect charms_on(tab, 1) == "sun sun sun moon moon moon"
}

test "a mat remembers the rings of just the horns that are on it" {
  tab = open_twins()
  sound(tab, 1)
  sound(tab, 2)
  expect tab.texts(css(".heard")) == ["5 rings", "1 ring"]
  swap(tab, "bell", "sun", "moon")
  expect tab.texts(css(".heard")) == ["not yet heard", "1 ring"]
  swap(tab, "bell", "sun", "moon")
  expect tab.texts(css(".heard")) == ["5 rings", "1 ring"]
}
