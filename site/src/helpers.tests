// Steps and questions that the page tests share.
import test_tabs { BrowserTab, css, open_blank_tab, wait }

// Sound moves a test to Chromium, which is slow, so only views/header.tests has it on.
pub fn open_muted(address: Str, browser: Str = "tab") -> BrowserTab {
  tab = open_blank_tab(browser: browser)
  tab.store(:local, "muted", "true")
  tab.visit(address)
  tab
}

// The long sections here are the sun and moon mouths (+1), the moon and drop middles (+2), and the
// moon and leaf bells (+3). So the horns begin as sun 1, moon 6, leaf 3 and drop 2.
pub fn open_twins(browser: Str = "tab") -> BrowserTab {
  open_muted("/?lesson=twins&morning=1", browser: browser)
}

// This uses the keyboard, because a pointer on a section moves a test to Chromium, which is slow.
// views/mats.tests tries the mouse and the finger.
pub fn swap(tab: BrowserTab, kind: Str, first: Str, second: Str) {
  tab.press_in("{first} {kind}", "enter")
  tab.press_in("{second} {kind}", "enter")
}

pub fn sound(tab: BrowserTab, pair: Int) {
  tab.click("Sound pair {pair}")
  wait(3s)
}

// The charms on a mat, from the upper horn's mouth to the lower horn's bell.
pub fn charms_on(tab: BrowserTab, pair: Int) -> Text {
  var charms = List<Text>()
  for horn in 1..=2 {
    for place in 1..=3 {
      name = tab.name_of(
        css(".mat:nth-child({pair}) .horn:nth-child({horn}) > :nth-child({place}) .piece")
      )
      charms.push(name.cut(' ').0)
    }
  }

  charms.join(" ")
}

// Ends the morning without having heard every pair agree.
pub fn risk_sunrise(tab: BrowserTab) {
  tab.click("Greet the sunrise")
  tab.click("Blow the horns")
  wait(10s)
}

// Makes the horns of `open_twins` 6 and 6, and 0 and 0.
pub fn match_twins(tab: BrowserTab) {
  swap(tab, "bell", "sun", "leaf")
  swap(tab, "middle", "sun", "drop")
}

pub fn said(tab: BrowserTab) -> Text { tab.texts(css(".words p")).join(" ") }
