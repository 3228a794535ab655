import test_tabs { css, wait }
import ../helpers { charms_on, open_twins, sound, swap }

with test_tabs

test "two sections of a kind change places" {
  tab = open_twins()
  tab.click("moon bell")
  tab.tap("drop bell")
  expect charms_on(tab, 1) == "sun sun sun moon moon drop"
  expect charms_on(tab, 2) == "leaf leaf leaf drop drop moon"
}

test "picking another kind changes what's held, and picking it again puts it down" {
  tab = open_twins()
  tab.click("sun mouth")
  tab.click("moon bell")
  expect tab.name_of(css(".piece[aria-pressed=true]")) == "moon bell"
  tab.click("moon bell")
  expect tab.count(css(".piece[aria-pressed=true]")) == 0
  expect charms_on(tab, 1) == "sun sun sun moon moon moon"
}

test "a mat remembers the rings of just the horns that are on it" {
  tab = open_twins()
  sound(tab, 1)
  sound(tab, 2)
  expect tab.texts(css(".heard")) == ["5 rings", "1 ring"]
  swap(tab, "bell", "sun", "moon")
  expect tab.texts(css(".heard")) == ["not yet heard", "1 ring"]
  swap(tab, "bell", "sun", "moon")
  expect tab.texts(css(".heard")) == ["5 rings", "1 ring"]
}

test "a section can be dragged onto another of its kind, and goes back if it's dropped elsewhere" {
  tab = open_twins()
  tab.drag("sun bell", "drop bell")
  expect charms_on(tab, 1) == "sun sun drop moon moon moon"
  tab.drag("sun mouth", "leaf middle")
  tab.drag("moon bell", css("h1"))
  expect charms_on(tab, 1) == "sun sun drop moon moon moon"
  expect tab.count(css(".fits, .carried")) == 0
}

test "Escape gives up a drag" {
  tab = open_twins()
  tab.point_at("sun bell", 20.0, 20.0)
  tab.pointer_down()
  tab.point_at("drop bell", 20.0, 20.0)
  expect tab.count(css(".carried")) == 1
  tab.press("escape")
  tab.pointer_up()
  expect tab.count(css(".fits, .carried")) == 0
  expect charms_on(tab, 1) == "sun sun sun moon moon moon"
}

test "a slow tap on the second section still swaps the two" {
  tab = open_twins()
  tab.tap("sun bell")
  tab.finger_down("moon bell", 20.0, 20.0)
  wait(400ms)
  tab.finger_up()
  expect charms_on(tab, 1) == "sun sun moon moon moon sun"
}
