import test_tabs { css, wait }
import ./chooser_helpers { chooser_button, open_chooser }
import ./helpers { open_muted, open_twins, sound, warnings }

with test_tabs

test "the sky pales with each trial" {
  tab = open_twins()
  expect tab.attribute(css("main"), "style") == "--dawn: 0%;"
  sound(tab, 1)
  sound(tab, 2)
  expect tab.attribute(css("main"), "style") == "--dawn: 15%;"
}

test "a newcomer gets the first lesson, and so does an address that names no morning" {
  tab = open_muted(
    each("/", "/?lesson=drums&morning=2", "/?lesson=twins&morning=0", "/?lesson=twins&morning=x")
  )
  expect tab.texts(chooser_button) == ["First lesson · morning 1"]
  expect tab.address() == "/?lesson=first&morning=1"
}

test "the question about one morning's sunrise doesn't follow the player to another" {
  tab = open_twins()
  open_chooser(tab)
  tab.type("Morning number", "77")
  tab.click("Go")
  expect tab.address() == "/?lesson=twins&morning=77"
  tab.click("Greet the sunrise")
  expect tab.is_visible("Blow the horns")
  tab.back()
  expect not tab.is_visible("Blow the horns")
  expect tab.is_enabled("Sound pair 1")
}

test "a digit sounds its pair, unless there's no such pair or the monks are busy" {
  tab = open_twins()
  for digit in ["3", "2", "1"] { tab.press(digit) }
  wait(6s)
  expect tab.texts(css(".panel .count")) == ["1 ring"]
}

test "the largest morning fits a phone, and the tea stays in sight from the last mat" {
  tab = open_muted("/?lesson=festival&morning=1")
  tab.resize(360, 700)
  sound(tab, 3)
  expect not tab.overflows_horizontally(css("html"))
  bowl = tab.bounding_box(css(".bowl"))
  expect bowl.y >= 0.0 and bowl.y + bowl.height < tab.bounding_box("Sound pair 3").y
}

test "pressing things at random breaks nothing" {
  set_time_limit(120s)
  tab = open_twins()
  tab.run_random_steps(60)
  tab.reload()
  expect warnings(tab).is_empty()
}
