import test_tabs { css }
import ./helpers { open_twins, sound }

with test_tabs

test "the sky pales with each trial" {
  tab = open_twins()
  expect tab.attribute(css("main"), "style") == "--dawn: 0%;"
  sound(tab, 1)
  sound(tab, 2)
  expect tab.attribute(css("main"), "style") == "--dawn: 15%;"
}
