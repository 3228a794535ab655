import test_tabs { css }
import ../helpers { open_twins }

with test_tabs

const refusal = "Mornings have whole numbers, from 1."

test "the chooser says what a morning's number has to be" {
  tab = open_twins()
  tab.click(css(".which"))
  for typed in ["0", "-3", "1.5", "abc"] {
    tab.type("Morning number", typed)
    tab.click("Go")
    expect tab.is_visible(refusal)
    expect tab.address() == "/?lesson=twins&morning=1"
  }

  tab.type("Morning number", "2")
  tab.click("Go")
  expect tab.texts(css(".which")) == ["Two pairs · morning 2"]
  expect tab.count(css("dialog")) == 0
}
