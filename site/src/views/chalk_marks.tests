import test_tabs { css }
import ../helpers { open_twins, risk_sunrise, sound, swap }

with test_tabs

test "a mark goes through the smith's measures, follows its section, and outlasts a reload" {
  tab = open_twins()
  tab.click("Chalk for the sun bell: none")
  tab.click("Chalk for the sun bell: +0")
  swap(tab, "bell", "sun", "drop")
  tab.reload()
  expect tab.texts(css(".mark")).join(" ") == "? ? ? ? ? ? ? ? ? ? ? +3"
  tab.click("Chalk for the sun bell: +3")
  expect tab.count(css(".chalked")) == 0
}

test "the chalk is judged by the medallions, and not by the truth" {
  tab = open_twins()
  sound(tab, 1)
  for charm in ["sun", "moon"] {
    expect tab.count(css(".tick, .totals")) == 0
    for kind in ["mouth", "middle", "bell"] { tab.click("Chalk for the {charm} {kind}: none") }
  }

  tab.click("Chalk for the sun middle: +0")
  expect tab.texts(css(".tick")) == ["✗"]

  // It's really the moon horn that's five fingers longer.
  tab.click("Chalk for the sun bell: +0")
  expect tab.texts(css(".tick")) == ["✓"]
  expect tab.texts(css(".totals")) == ["Your chalk: +5 and +0"]
  expect tab.texts(css(".charms small")).join(" ") == "0 2 3 0 0 0"
}

test "the true lengths are shown after sunrise" {
  tab = open_twins()
  risk_sunrise(tab)
  expect tab.texts(css(".mark")).join(" ") == "+1 +0 +0 +1 +2 +3 +0 +0 +3 +0 +2 +0"
  expect tab.texts(css(".totals")) == ["Measured: +1 and +6", "Measured: +3 and +2"]
}
