import test_tabs { BrowserTab, css, wait }
import ./helpers {
  ask_about_pair, lay_horns, lay_winning_twins, make_four_trials, open_muted, open_twins, reply,
  risk_sunrise, said, sound, swap,
}

with test_tabs

fn framed(tab: BrowserTab) -> List<Text> { tab.texts(css(".framed .numeral")) }

test "he lists the rings that a pair could make, until a medallion settles it" {
  tab = open_muted("/")
  expect ask_about_pair(tab, 1)
    == ["“The horns sun-sun-sun and moon-moon-moon could be still, or make 2, 4 or 6 rings.”"]
  sound(tab, 1)
  swap(tab, "mouth", "sun", "moon")
  saved = tab.stored(:local, "diary")
  expect ask_about_pair(tab, 1) == [
    "“The horns moon-sun-sun and sun-moon-moon are certain to be still, by medallion 1.”",
    "Medallion 1: 2 rings. It can mean only one thing: 3 from the bells, plus 1 from the mouths, less 2 from the middles.",
  ]
  expect tab.name_of(css(".reply li > [role=img]")) == "sun-sun-sun with moon-moon-moon"
  expect (tab.count(css(".reply .ring")), tab.count(css(".reply .charm"))) == (2, 6)
  expect tab.name_of(css(".framed"))
    == "Medallion 1, sun-sun-sun with moon-moon-moon: 2 rings. It’s part of his reason"
  expect tab.texts(css(".panel .count, .warmth")) == ["2 rings", "Warm for 2 trials"]
  expect tab.stored(:local, "diary") == saved
}

test "each mat's pair gets its own answer, and only the reason's medallions are framed" {
  tab = open_twins()
  make_four_trials(tab)
  lay_winning_twins(tab)
  for i, horns in ["sun-sun-sun and moon-leaf-drop", "leaf-moon-moon and drop-drop-leaf"] {
    expect ask_about_pair(tab, i + 1)[0]
      == "“The horns {horns} are certain to be still, by medallions 1, 2 and 4.”"
    expect framed(tab) == ["1", "2", "4"]
    expect (tab.count(css(".pointed")), tab.count(css(".mat:nth-child({i + 1}) .pointed")))
      == (6, 6)
  }
}

test "the focus goes to the answer, and back to the button that asked" {
  tab = open_twins()
  tab.press_in("Ask about pair 2", "enter")
  expect tab.is_focused(css(".reply > p"))
  if each(true, false) { tab.press("escape") } else { tab.press_in("Close his answer", "enter") }
  expect reply(tab).is_empty() and tab.is_focused("Ask about pair 2")
}

type Ending = closed | trial | repeated_trial | other_tabs_trial | sunrise | another_morning

test "an answer stays through a swap and a chalk mark, and goes when it's out of date" {
  set_time_limit(120s)
  tab = open_twins()
  sound(tab, 1)
  given = ask_about_pair(tab, 1)
  tab.click("Chalk for the sun bell: none")
  for _ in 0..2 {
    swap(tab, "bell", "sun", "leaf")
    expect reply(tab) == given and framed(tab) == ["1"]
  }

  match each(Ending.all) {
    :closed => tab.click("Close his answer")
    :trial => sound(tab, 2)
    :repeated_trial => sound(tab, 1)
    :other_tabs_trial => sound(open_twins(), 2)
    :sunrise => risk_sunrise(tab)
    :another_morning => {
      tab.click(css(".which"))
      tab.type("Morning number", "17")
      tab.click("Go")
    }
  }

  expect tab.count(css(".reply, .pointed")) == 0 and framed(tab).is_empty()
}

test "he takes no question while the monks are playing" {
  tab = open_twins()
  tab.click("Sound pair 1")
  tab.press_in("Ask about pair 1", "enter")
  expect tab.is_disabled("Ask about pair 1") and reply(tab).is_empty()
}
