import test_tabs { css }
import ../helpers { charms_on, open_twins, sound, swap }

with test_tabs

test "each trial fills a blank with a medallion that has its rings and its charms" {
  tab = open_twins()
  expect (tab.count(css(".panel")), tab.count(css(".blank"))) == (0, 8)
  sound(tab, 1)
  swap(tab, "bell", "sun", "leaf")
  sound(tab, 1)
  swap(tab, "middle", "sun", "drop")
  sound(tab, 1)
  expect tab.texts(css(".panel .count")) == ["5 rings", "2 rings", "still"]
  expect [1, 2, 3].map(n => tab.count(css(".cloth li:nth-child({n}) .ring"))) == [5, 2, 0]
  expect tab.count(css(".blank")) == 5
  expect tab.texts(css(".panel .numeral")) == ["1", "2", "3"]

  var drawn = List<Text>()
  for row in 3..=4 {
    for place in 1..=3 {
      drawn.push(
        tab.name_of(
          css(".cloth li:nth-child(3) .charms:nth-child({row}) > :nth-child({place}) svg")
        )
      )
    }
  }

  expect drawn.join(" ") == "sun drop leaf moon moon moon"
}

test "the same two horns the other way round are no new clue, and would print the same medallion" {
  tab = open_twins()
  sound(tab, 1)
  other = open_twins(browser: "other")
  for kind in ["mouth", "middle", "bell"] {
    swap(tab, kind, "sun", "moon")
    swap(other, kind, "sun", "moon")
  }

  sound(tab, 1)
  sound(other, 1)
  expect tab.texts(css(".panel .count")) == ["5 rings"]
  expect other.texts(css(".panel .count")) == ["5 rings"]
  expect tab.attribute(css(".dark-crackle"), "d") == other.attribute(css(".dark-crackle"), "d")
}

test "a medallion lays its horns out again" {
  tab = open_twins()
  sound(tab, 2)
  swap(tab, "bell", "sun", "leaf")
  swap(tab, "mouth", "drop", "leaf")
  tab.click("Medallion 1, leaf-leaf-leaf with drop-drop-drop: 1 ring")
  expect charms_on(tab, 2) == "leaf leaf leaf drop drop drop"
}

test "the section in hand is marked in each trial that it was in" {
  tab = open_twins()
  sound(tab, 1)
  sound(tab, 2)
  tab.press_in("drop bell", "enter")
  expect tab.name_of(css(".held svg")) == "drop"
  expect tab.count(css(".cloth li:nth-child(2) .held:nth-child(3)")) == 1
}

test "on a phone, the last row lines up with the one above" {
  set_time_limit(120s)
  tab = open_twins()
  for kind in ["mouth", "middle", "bell"] {
    for pair in 1..=2 { sound(tab, pair) }
    swap(tab, kind, "sun", "leaf")
  }

  for width in [320, 375, 390, 430] {
    tab.resize(width, 800)
    boxes = List.filled_by(6, i => tab.bounding_box(css(".cloth li:nth-child({i + 1})")))
    expect boxes[3].y == boxes[0].y and boxes[4].y > boxes[0].y
    expect (boxes[4].x, boxes[5].x) == (boxes[0].x, boxes[1].x)
    expect not tab.overflows_horizontally(css("html"))
  }
}
