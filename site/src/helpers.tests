// Steps and questions that the page tests share.
import test_tabs { BrowserTab, css, open_blank_tab, role, wait }

// Sound moves a test to Chromium, which is slow, so only views/header.tests has it on.
pub fn open_muted(address: Str, browser: Str = "tab") -> BrowserTab {
  tab = open_blank_tab(browser: browser)
  tab.store(:local, "muted", "true")
  tab.visit(address)
  tab
}

// The long sections here are the sun and moon mouths (+1), the moon and drop middles (+2), and the
// moon and leaf bells (+3). So the horns begin as sun 1, moon 6, leaf 3 and drop 2.
pub fn open_twins(browser: Str = "tab") -> BrowserTab {
  open_muted("/?lesson=twins&morning=1", browser: browser)
}

// This uses the keyboard, because a pointer on a section moves a test to Chromium, which is slow.
// views/mats.tests tries the mouse and the finger.
pub fn swap(tab: BrowserTab, kind: Str, first: Str, second: Str) {
  tab.press_in("{first} {kind}", "enter")
  tab.press_in("{second} {kind}", "enter")
}

pub fn sound(tab: BrowserTab, pair: Int) {
  tab.click("Sound pair {pair}")
  wait(3s)
}

// The charms on a mat, from the upper horn's mouth to the lower horn's bell.
pub fn charms_on(tab: BrowserTab, pair: Int) -> Text {
  var charms = List<Text>()
  for horn in 1..=2 {
    for place in 1..=3 {
      name = tab.name_of(
        css(".mat:nth-child({pair}) .horn:nth-child({horn}) > :nth-child({place}) .piece")
      )
      charms.push(name.cut(' ').0)
    }
  }

  charms.join(" ")
}

// Ends the morning without having heard every pair agree, and leaves the monks playing.
pub fn begin_sunrise(tab: BrowserTab) {
  tab.click("Greet the sunrise")
  tab.click("Blow the horns")
}

pub fn risk_sunrise(tab: BrowserTab) {
  begin_sunrise(tab)
  wait(10s)
}

// The quickest way to win in `open_twins`, from the horns as they begin. It makes them 6 and 6, and
// 0 and 0.
pub fn match_in_two_swaps(tab: BrowserTab) {
  swap(tab, "bell", "sun", "leaf")
  swap(tab, "middle", "sun", "drop")
}

// Without the pause, two of these would be a double click.
pub fn click_hint(tab: BrowserTab, label: Str) {
  wait(500ms)
  tab.click(label)
}

// Asks for his hints until there are no more. `press` is given the button's label each time.
pub fn go_through_hints(tab: BrowserTab, press: fn(Str)) {
  press("Ask for a hint")
  while tab.is_visible("Tell me more") { press("Tell me more") }
}

pub fn take_plainest_hint(tab: BrowserTab) {
  go_through_hints(tab, label => click_hint(tab, label))
  if tab.is_enabled("Lay them out") { click_hint(tab, "Lay them out") }
  expect said(tab).ends_with("The horns lie ready.")
}

pub fn said(tab: BrowserTab) -> Text { tab.texts(css(".words p")).join(" ") }

// Swaps sections until the mats begin with these horns, such as "sun-moon-leaf".
pub fn lay_horns(tab: BrowserTab, horns: [Str]) {
  for i, horn in horns {
    for place, wanted in horn.split('-').list() {
      lying = charms_on(tab, i / 2 + 1)
      charm = lying.split(' ').list()[i % 2 * 3 + place]
      if charm != wanted { swap(tab, ["mouth", "middle", "bell"][place], charm, wanted) }
    }
  }
}

pub fn try_horns(tab: BrowserTab, upper: Str, lower: Str) {
  lay_horns(tab, [upper, lower])
  sound(tab, 1)
}

// These make 5, 1, 5 and 4 rings in `open_twins`.
pub fn make_four_trials(tab: BrowserTab) {
  for pair in 1..=2 { sound(tab, pair) }
  try_horns(tab, "moon-sun-sun", "sun-moon-moon")
  try_horns(tab, "sun-sun-sun", "leaf-moon-leaf")
}

// Another way to win in `open_twins`, however its horns lie. `make_four_trials` makes these
// certain.
pub fn lay_what_four_trials_prove(tab: BrowserTab) {
  lay_horns(tab, ["sun-sun-sun", "moon-leaf-drop", "leaf-moon-moon", "drop-drop-leaf"])
}

// His answer, and then what he says of each medallion in its reason.
pub fn reply(tab: BrowserTab) -> List<Text> { tab.texts(css(".reply p")) }

pub fn ask_about_pair(tab: BrowserTab, pair: Int) -> List<Text> {
  tab.click("Ask about pair {pair}")
  reply(tab)
}

pub fn ask_about(tab: BrowserTab, kind: Str, first: Str, second: Str) -> List<Text> {
  tab.click("Ask about sections")
  for charm in [first, second] { tab.click("The {charm} {kind}") }
  reply(tab)
}

// The festival's first morning, played until the tea is cold.
pub fn open_full_festival() -> BrowserTab {
  tab = open_muted("/?lesson=festival&morning=1")
  for pair in 1..=3 { sound(tab, pair) }
  for (kind, first, second, one, other) in [
    ("mouth", "moon", "leaf", 1, 2),
    ("middle", "drop", "star", 2, 3),
    ("bell", "sun", "peak", 1, 3),
    ("bell", "moon", "leaf", 1, 2),
    ("mouth", "sun", "star", 1, 3),
  ] {
    swap(tab, kind, first, second)
    for pair in [one, other] { sound(tab, pair) }
  }

  swap(tab, "middle", "sun", "moon")
  sound(tab, 1)
  tab
}

// Two pairs, morning 2, with tea for one more trial. Sounding pair 2 then leaves ten muddles that
// fit, of which six don't begin matched.
pub fn make_seven_trials() -> BrowserTab {
  tab = open_muted("/?lesson=twins&morning=2")
  swap(tab, "middle", "moon", "leaf")
  for pair in 1..=2 { sound(tab, pair) }
  swap(tab, "mouth", "sun", "drop")
  sound(tab, 2)
  swap(tab, "middle", "leaf", "drop")
  for pair in 1..=2 { sound(tab, pair) }
  swap(tab, "middle", "sun", "moon")
  sound(tab, 1)
  swap(tab, "middle", "leaf", "drop")
  sound(tab, 1)
  tab
}

// The horns that he shows after a loss, such as "sun-moon-leaf".
pub fn horns_shown(tab: BrowserTab) -> List<Text> {
  List.filled_by(tab.count(css(".winner .measured-horn")), i => {
    label =
      tab.name_of(css(".winner li:nth-child({i / 2 + 1}) .measured-horn:nth-child({i % 2 + 1})"))
    label.split_text(", ").list()[..3].map(section => section.cut(' ').0).join("-")
  })
}

pub fn saved_diary(tab: BrowserTab) -> Text {
  tab.stored(:local, "diary") else panic("nothing is saved")
}

pub fn warnings(tab: BrowserTab) -> List<Text> { tab.texts(role(:alert)) }
