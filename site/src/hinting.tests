import test_tabs { BrowserTab, css, wait }
import ./helpers { open_muted, open_twins, said, sound, swap }

with test_tabs

test "hints come one at a time, stay through a swap, cost no tea, and go at the next trial" {
  tab = open_twins()
  sound(tab, 1)
  tab.click("Ask for a hint")
  expect said(tab).contains("3 from the bells, plus 2 from the middles")
  tab.click("Tell me more")
  swap(tab, "bell", "sun", "leaf")
  expect said(tab).contains("The sun and moon mouths are the same length.")
  expect tab.count(css(".pointed")) == 0
  tab.click("Tell me more")
  expect tab.count(css(".pointed")) == 6
  expect tab.texts(css(".warmth")) == ["Warm for 7 trials"]
  sound(tab, 1)
  expect tab.count(css(".pointed")) == 0 and said(tab).starts_with("“2 rings")
}

fn take_plainest_hint(tab: BrowserTab) {
  tab.click("Ask for a hint")
  while tab.is_visible("Tell me more") { tab.click("Tell me more") }
  if tab.is_enabled("Lay them out") { tab.click("Lay them out") }
  expect said(tab).ends_with("The horns lie ready.")
}

test "a novice who does just what the teacher says wins each lesson" {
  set_time_limit(120s)
  tab = open_muted("/?lesson={each("first", "twins", "festival", "heirlooms")}&morning=2")
  take_plainest_hint(tab)
  while not said(tab).contains("without another trial") {
    pair = [1, 2, 3].first_where(n => tab.count(css(".mat:nth-child({n}) .pointed")) == 6)
    sound(tab, pair else panic("he points at no mat"))
    take_plainest_hint(tab)
  }

  tab.click("Greet the sunrise")
  if tab.is_visible("Blow the horns") { tab.click("Blow the horns") }
  wait(10s)
  expect tab.has_text(css(".words h2"), "Matched in")
}
