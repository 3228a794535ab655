import test_tabs { BrowserTab, css }
import ./chooser_helpers { open_chooser }
import ./helpers {
  ask_about, ask_about_pair, click_hint, lay_horns, lay_what_four_trials_prove, make_four_trials,
  open_full_festival, open_muted, open_twins, reply, risk_sunrise, said, sound, swap,
}

with test_tabs

fn framed(tab: BrowserTab) -> List<Text> { tab.texts(css(".framed .numeral")) }

test "he lists the rings that a pair could make, until a medallion settles it" {
  tab = open_muted("/")
  expect ask_about_pair(tab, 1)
    == ["“The horns sun-sun-sun and moon-moon-moon could be still, or make 2, 4 or 6 rings.”"]
  sound(tab, 1)
  swap(tab, "mouth", "sun", "moon")
  saved = tab.stored(:local, "diary")
  expect ask_about_pair(tab, 1) == [
    "“The horns moon-sun-sun and sun-moon-moon are certain to be still, by medallion 1.”",
    "Medallion 1: 2 rings. It can mean only one thing: 3 from the bells, plus 1 from the mouths, less 2 from the middles.",
  ]
  expect tab.name_of(css(".reply li > [role=img]")) == "sun-sun-sun with moon-moon-moon"
  expect (tab.count(css(".reply .ring")), tab.count(css(".reply .charm"))) == (2, 6)
  expect tab.name_of(css(".framed"))
    == "Medallion 1, sun-sun-sun with moon-moon-moon: 2 rings. It’s part of his reason"
  expect tab.texts(css(".panel .count, .warmth")) == ["2 rings", "Warm for 2 trials"]
  expect tab.stored(:local, "diary") == saved
}

test "each mat's pair gets its own answer, and only the reason's medallions are framed" {
  tab = open_twins()
  make_four_trials(tab)
  lay_what_four_trials_prove(tab)
  for i, horns in ["sun-sun-sun and moon-leaf-drop", "leaf-moon-moon and drop-drop-leaf"] {
    expect ask_about_pair(tab, i + 1)[0]
      == "“The horns {horns} are certain to be still, by medallions 1, 2 and 4.”"
    expect framed(tab) == ["1", "2", "4"]
    expect (tab.count(css(".pointed")), tab.count(css(".mat:nth-child({i + 1}) .pointed")))
      == (6, 6)
  }
}

test "the focus goes to the answer, and back to the button that asked" {
  tab = open_twins()
  tab.press_in("Ask about pair 2", "enter")
  expect tab.is_focused(css(".reply > p"))
  if each(true, false) { tab.press("escape") } else { tab.press_in("Close his answer", "enter") }
  expect reply(tab).is_empty() and tab.is_focused("Ask about pair 2")
}

type Ending = closed | trial | repeated_trial | other_tabs_trial | sunrise | another_morning

test "an answer stays through a swap and a chalk mark, and goes when it's out of date" {
  set_time_limit(120s)
  tab = open_twins()
  sound(tab, 1)
  given = ask_about_pair(tab, 1)
  tab.click("Chalk for the sun bell: none")
  for _ in 0..2 {
    swap(tab, "bell", "sun", "leaf")
    expect reply(tab) == given and framed(tab) == ["1"]
  }

  ending = each(Ending.all)
  match ending {
    :closed => tab.click("Close his answer")
    :trial => sound(tab, 2)
    :repeated_trial => sound(tab, 1)
    :other_tabs_trial => sound(open_twins(), 2)
    :sunrise => risk_sunrise(tab)
    :another_morning => {
      open_chooser(tab)
      tab.type("Morning number", "17")
      tab.click("Go")
    }
  }

  expect tab.count(css(".reply, .pointed")) == 0
  expect tab.count(css(".panel[aria-label$='part of his reason']")) == 0

  // After sunrise, the frame shows which medallion is being looked back at.
  expect framed(tab).size == if ending == :sunrise { 1 } else { 0 }
}

test "he takes no question while the monks are playing" {
  tab = open_twins()
  tab.click("Sound pair 1")
  tab.press_in("Ask about pair 1", "enter")
  expect tab.is_disabled("Ask about pair 1") and reply(tab).is_empty()
  tab.press_in("Ask about sections", "enter")
  expect tab.count(css("dialog")) == 0
}

test "he says so when the smith's measures are enough" {
  expect ask_about(open_muted("/"), "bell", "sun", "moon") == [
    "“The sun and moon bells are certain to be 3 fingers apart, by the smith’s measures alone.”",
  ]
}

test "he answers from the cloth, whatever is chalked" {
  tab = open_twins()
  for pair in 1..=2 { sound(tab, pair) }
  if each(false, true) {
    for charm in ["sun", "moon", "leaf", "drop"] {
      for kind in ["mouth", "middle", "bell"] { tab.click("Chalk for the {charm} {kind}: none") }
    }

    tab.click("Chalk for the leaf mouth: +0")
  }

  expect ask_about(tab, "bell", "sun", "leaf")
    == ["“The sun and leaf bells could be the same length, or be 3 fingers apart.”"]
  expect ask_about(tab, "mouth", "leaf", "drop") == [
    "“The leaf and drop mouths are certain to be the same length, by medallion 1.”",
    "Medallion 1: 5 rings. It can mean only one thing: 3 from the bells, plus 2 from the middles.",
  ]
  lay_horns(tab, ["sun-sun-sun", "leaf-moon-leaf"])
  expect ask_about_pair(tab, 1)
    == ["“The horns sun-sun-sun and leaf-moon-leaf could make 1, 3, 4 or 6 rings.”"]
}

test "a certain fact's Why gives its reason, and closing that returns to the hint" {
  tab = open_twins()
  make_four_trials(tab)
  click_hint(tab, "Ask for a hint")
  click_hint(tab, "Tell me more")
  hint = said(tab)
  expect hint.contains("The sun and leaf middles are the same length. Why?")
  expect tab.count(css(".why")) == 3
  tab.press_in("Why? The middles", "enter")
  expect reply(tab) == [
    "“The sun and leaf middles are certain to be the same length, by medallions 1, 2 and 4.”",
    "Medallion 1: 5 rings. It can mean only one thing: 3 from the bells, plus 2 from the middles.",
    "Medallion 2: 1 ring. It can mean only one thing: 3 from the bells, less 2 from the middles.",
    "Medallion 4: 4 rings. It can mean only one thing: 3 from the bells, plus 2 from the middles, less 1 from the mouths.",
  ]
  expect tab.is_focused(css(".reply > p"))
  tab.click("Close his answer")
  expect said(tab) == hint and tab.is_visible("Hint 2") and tab.is_focused("Why? The middles")

  // Without the medallions before it, the fourth has a second way.
  expect ask_about(tab, "bell", "sun", "leaf") == [
    "“The sun and leaf bells are certain to be 3 fingers apart, by medallion 4.”",
    "Medallion 4: 4 rings. It could mean 3 from the bells, plus 1 from the mouths; or 3 from the bells, plus 2 from the middles, less 1 from the mouths.",
  ]
  tab.click("Close his answer")
  expect said(tab) == hint
}

test "it takes two different sections of one kind to ask, and choosing them moves nothing" {
  tab = open_muted("/?lesson=heirlooms&morning=1")
  tab.press_in("Ask about sections", "enter")
  expect tab.count(css(".choices button")) == 12
  for section in ["sun bell", "sun bell", "moon bell", "drop middle"] {
    tab.press_in("The {section}", "enter")
  }

  expect tab.texts(css("dialog p")) == ["The drop middle, and which other middle?"]
  tab.press_in("The sun middle", "enter")
  expect reply(tab) == ["“The drop and sun middles could be 1, 2 or 3 fingers apart.”"]
  expect tab.is_focused(css(".reply > p")) and tab.count(css(".pointed")) == 2
  tab.press("escape")
  expect tab.is_focused("Ask about sections") and tab.stored(:local, "diary") is none
}

test "he gives every way, where his first hint stops at three" {
  tab = open_muted("/?lesson=heirlooms&morning=1")
  lay_horns(tab, ["sun-sun-sun", "leaf-leaf-leaf"])
  sound(tab, 1)

  // One ring can be made in four ways with equal bells, and in four with unequal ones.
  ways = ask_about_pair(tab, 1)[1]
  expect ways.starts_with("Medallion 1: 1 ring. It could mean 1 from the middles; or ")
  expect ways.split_text("; or ").list().size == 8
}

test "over cold tea he gives the earliest reason, and on a phone it's all in sight" {
  set_time_limit(120s)
  tab = open_full_festival()
  expect tab.texts(css(".panel .count")).map(count => Text(count.cut(' ').0)).join(" ")
    == "3 3 still 2 2 4 2 1 1 1 4 2 still 6"
  expect tab.texts(css(".warmth")) == ["The tea is cold"]
  tab.resize(390, 800)
  for (kind, first, second, gap, reason) in [
    ("mouth", "sun", "moon", "1 finger", "1 and 14"),
    ("middle", "drop", "star", "2 fingers", "5 and 6"),
    ("mouth", "sun", "star", "1 finger", "10 and 12"),
  ] {
    tab.tap("Ask about sections")
    for charm in [first, second] { tab.tap("The {charm} {kind}") }
    expect reply(tab)[0]
      == "“The {first} and {second} {kind}s are certain to be {gap} apart, by medallions {reason}.”"
    expect framed(tab).join(" and ") == reason and tab.count(css(".reply .medallion")) == 2
    expect_reply_in_sight(tab)
  }

  tab.tap("Ask about pair 3")
  expect_reply_in_sight(tab)
}

fn expect_reply_in_sight(tab: BrowserTab) {
  (scene, card) = (tab.bounding_box(css(".scene")), tab.bounding_box(css(".reply")))
  expect 0.0 <= scene.y + scene.height <= card.y and card.y + card.height <= 800.0
  expect not tab.overflows_horizontally(css("html"))
}

test "an answer that's too long for the screen is shown from its beginning" {
  set_time_limit(120s)
  tab = open_twins()
  make_four_trials(tab)
  lay_what_four_trials_prove(tab)
  tab.resize(320, 360)
  tab.tap("Ask about pair 2")
  words = tab.bounding_box(css(".reply > p"))
  expect tab.bounding_box(css(".reply")).height > 360.0
  expect 0.0 <= words.y and words.y + words.height <= 360.0
  expect not tab.overflows_horizontally(css("html"))
}
