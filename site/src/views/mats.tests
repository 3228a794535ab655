import test_tabs { BrowserTab, css, wait }
import ../chooser_helpers { open_chooser }
import ../helpers { charms_on, open_muted, open_twins, sound, swap }

with test_tabs

test "two sections of a kind change places" {
  tab = open_twins()
  tab.click("moon bell")
  tab.tap("drop bell")
  expect charms_on(tab, 1) == "sun sun sun moon moon drop"
  expect charms_on(tab, 2) == "leaf leaf leaf drop drop moon"
}

test "picking another kind changes what's held, and picking it again puts it down" {
  tab = open_twins()
  tab.click("sun mouth")
  tab.click("moon bell")
  expect tab.name_of(css(".piece[aria-pressed=true]")) == "moon bell"
  tab.click("moon bell")
  expect tab.count(css(".piece[aria-pressed=true]")) == 0
  expect charms_on(tab, 1) == "sun sun sun moon moon moon"
}

test "Escape puts a section down, so the next one that's picked swaps with nothing" {
  tab = open_twins()
  tab.press_in("sun bell", "enter")
  tab.press("escape")
  tab.press_in("leaf bell", "enter")
  expect charms_on(tab, 1) == "sun sun sun moon moon moon"
  expect charms_on(tab, 2) == "leaf leaf leaf drop drop drop"
  expect tab.name_of(css(".piece[aria-pressed=true]")) == "leaf bell"
  open_chooser(tab)
  expect tab.is_visible("No morning has been played yet.")
}

test "a mat remembers the rings of just the horns that are on it" {
  tab = open_twins()
  sound(tab, 1)
  sound(tab, 2)
  expect tab.texts(css(".heard")) == ["5 rings", "1 ring"]
  swap(tab, "bell", "sun", "moon")
  expect tab.texts(css(".heard")) == ["not yet heard", "1 ring"]
  swap(tab, "bell", "sun", "moon")
  expect tab.texts(css(".heard")) == ["5 rings", "1 ring"]
}

test "a section can be dragged onto another of its kind, and goes back if it's dropped elsewhere" {
  tab = open_twins()
  tab.drag("sun bell", "drop bell")
  expect charms_on(tab, 1) == "sun sun drop moon moon moon"
  tab.drag("sun mouth", "leaf middle")
  tab.drag("moon bell", css("h1"))
  expect charms_on(tab, 1) == "sun sun drop moon moon moon"
  expect tab.count(css(".fits, .carried")) == 0
}

test "Escape gives up a drag" {
  tab = open_twins()
  tab.point_at("sun bell", 20.0, 20.0)
  tab.pointer_down()
  tab.point_at("drop bell", 20.0, 20.0)
  expect tab.count(css(".carried")) == 1
  tab.press("escape")
  tab.pointer_up()
  expect tab.count(css(".fits, .carried")) == 0
  expect charms_on(tab, 1) == "sun sun sun moon moon moon"
}

test "a slow tap on the second section still swaps the two" {
  tab = open_twins()
  tab.tap("sun bell")
  tab.finger_down("moon bell", 20.0, 20.0)
  wait(400ms)
  tab.finger_up()
  expect charms_on(tab, 1) == "sun sun moon moon moon sun"
}

type Press = click | unsteady_click | tap | slow_tap

fn Press.make(self, tab: BrowserTab, section: Str) {
  match self {
    :click => tab.click(section)
    :unsteady_click => {
      tab.point_at(section, 20.0, 20.0)
      tab.pointer_down()
      tab.point_at(section, 35.0, 20.0)
      tab.pointer_up()
    }
    :tap => tab.tap(section)
    :slow_tap => {
      tab.finger_down(section, 20.0, 20.0)
      wait(400ms)
      tab.finger_up()
    }
  }
}

test "however a section is pressed, it does what the keyboard would" {
  set_time_limit(120s)
  press = each(Press.click, Press.unsteady_click, Press.tap, Press.slow_tap)
  (tab, typist) = (open_twins(), open_twins(browser: "typist"))

  // In turn, the hand holds nothing, the same section, nothing, another kind, and the same kind.
  for section in ["sun mouth", "sun mouth", "moon middle", "sun bell", "drop bell"] {
    press.make(tab, section)
    typist.press_in(section, "enter")
    expect tab.screen() == typist.screen()
  }

  expect charms_on(tab, 1) == "sun sun drop moon moon moon"
}

test "a section that's carried off and brought back swaps with nothing" {
  tab = open_twins()
  tab.click("sun bell")
  tab.point_at("moon bell", 20.0, 20.0)
  tab.pointer_down()
  for section in ["drop bell", "moon bell"] { tab.point_at(section, 20.0, 20.0) }
  tab.pointer_up()
  expect charms_on(tab, 1) == "sun sun sun moon moon moon"
}

// On a phone, the mats scroll up behind the picture.
fn open_scrolled(pixels: F64) -> BrowserTab {
  tab = open_muted("/?lesson=festival&morning=1")
  tab.resize(360, 700)
  tab.scroll_by(css(".scene"), 0.0, pixels)
  wait(1s)
  tab
}

fn carry(tab: BrowserTab, section: Str, to: Str) {
  tab.point_at(section, 20.0, 10.0)
  tab.pointer_down()
  tab.point_at(to, 20.0, 10.0)
  tab.pointer_up()
}

test "a section that's dropped on the picture goes back" {
  tab = open_scrolled(2000.0)
  expect tab.bounding_box("moon bell").overlaps(tab.bounding_box(css(".scene")))
  carry(tab, "peak bell", "moon bell")
  expect charms_on(tab, 3) == "star star star peak peak peak"
}

test "wherever the mats are scrolled to, a drop swaps just with a section that's in sight" {
  set_time_limit(120s)
  tab = open_scrolled(each(300.0, 400.0, 2000.0))
  scene = tab.bounding_box(css(".scene"))
  var carried = "drop"
  for target in ["sun", "moon", "leaf"] {
    is_in_sight = tab.bounding_box("{target} bell").y + 10.0 > scene.y + scene.height
    carry(tab, "{carried} bell", "{target} bell")
    if is_in_sight { carried = target }
    expect charms_on(tab, 2).ends_with("drop drop {carried}")
  }
}
