import test_tabs { css, role }
import ../chooser_helpers { chooser_button, open_chooser }
import ../helpers { open_muted, open_twins }

with test_tabs

const refusal = "Mornings have whole numbers, from 1."

test "the chooser says what a morning's number has to be" {
  tab = open_twins()
  open_chooser(tab)
  for typed in ["0", "-3", "1.5", "abc"] {
    tab.type("Morning number", typed)
    tab.click("Go")
    expect tab.is_visible(refusal) and tab.is_focused("Morning number")
    expect tab.address() == "/?lesson=twins&morning=1"
  }

  tab.type("Morning number", "2")
  tab.click("Go")
  expect tab.texts(chooser_button) == ["Two pairs · morning 2"]
  expect tab.count(css("dialog")) == 0
}

test "whatever is typed either opens that morning, or is told what a number has to be" {
  (typed, opened) = each(
    (" 7 ", some(7)),
    ("+007", some(7)),
    ("1,000", some(1000)),
    ("７", some(7)),
    ("9223372036854775807", some(Int.max_value())),
    ("9223372036854775808", none),
    ("", none),
    (" ", none),
    ("-0", none),
    ("1e3", none),
    ("2nd", none),
  )
  tab = open_twins()
  open_chooser(tab)
  tab.type("Morning number", typed)
  expect tab.texts(role(:alert)).is_empty()
  tab.press("enter")
  expect tab.address() == "/?lesson=twins&morning={opened else 1}"
  expect tab.texts(role(:alert)).has(refusal) == (opened is none)
}

test "only the current lesson stands out when the chooser opens, by pointer or by keyboard" {
  lesson = each(Lesson.all)
  tab = open_muted("/?lesson={lesson.name}&morning=5")
  if each(false, true) { open_chooser(tab) } else { tab.press_in(chooser_button, "enter") }
  expect tab.texts(css(".lesson[aria-current=true] strong")) == [lesson.title]
  expect tab.is_focused(css(".lesson[aria-current=true]"))
}

test "the chooser's number follows the browser's Back" {
  tab = open_twins()
  open_chooser(tab)
  tab.type("Morning number", "77")
  tab.click("Go")
  open_chooser(tab)
  tab.back()
  tab.click("Go")
  expect tab.address() == "/?lesson=twins&morning=1"
}
