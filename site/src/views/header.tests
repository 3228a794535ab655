import test_tabs { css, open_tab }
import ../helpers { sound }

with test_tabs

test "the horns play aloud until they're muted, and then stay muted" {
  tab = open_tab("/")
  expect tab.attribute("Mute the horns", "aria-pressed") == "false"
  sound(tab, 1)
  expect tab.texts(css(".panel .count")) == ["2 rings"]
  tab.click("Mute the horns")
  tab.reload()
  expect tab.attribute("Mute the horns", "aria-pressed") == "true"
}
