import test_tabs { BrowserTab, css, wait }
import ../helpers { color, counts, is_blue, is_paper, is_red, open_booth, point_at, skip, stop }

with test_tabs

// The table is brought up to date five times a second.
fn is_pouring(tab: BrowserTab, row: Int = 1) -> Bool {
  wait(250ms)
  before = counts(tab, row).3
  wait(250ms)
  counts(tab, row).3 > before
}

test "Shift with an arrow shifts the card, while the bottle pours on where it is" {
  set_time_limit(240s)
  tab = open_booth()
  tab.click("Stream")
  stop(tab)
  tab.set_gpu_drawing(false)
  point_at(tab, 0, 0.5)
  if each(true, false) {
    tab.pointer_down()
  } else {
    tab.focus(css("canvas"))
    tab.key_down("space")
  }

  for _ in 0..2 { tab.press("shift+right") }
  expect tab.texts(css("#shift")) == ["10% off center"] and is_pouring(tab)
  for _ in 0..10 { tab.press("shift+right") }
  expect tab.texts(css("#shift")) == ["30% off center"] and is_pouring(tab)

  // The bottle's body is up and to the right of where it's aimed.
  tab.press("4")
  skip(tab, 0s)
  expect is_blue(color(tab, 0.24, 0.15))
  for _ in 0..10 { tab.press("left") }
  wait(70ms)
  expect is_blue(color(tab, -0.16, 0.15)) and not is_blue(color(tab, 0.24, 0.15))
  expect tab.texts(css("#shift")) == ["30% off center"]
}

fn second_finger_down(tab: BrowserTab, target: Str) {
  box = tab.bounding_box(target)
  tab.finger_down(target, box.width / 2.0, box.height / 2.0, finger: 2)
}

fn second_tap(tab: BrowserTab, target: Str) {
  second_finger_down(tab, target)
  tab.finger_up(finger: 2)
}

// The canvas is 360 pixels square, so this is a stream on the card's middle.
fn booth_with_a_finger_down() -> BrowserTab {
  tab = open_booth()
  tab.set_gpu_drawing(false)
  tab.click("Stream")
  tab.focus(css("canvas"))
  tab.finger_down(css("canvas"), 180.0, 180.0)
  tab
}

test "a second finger can reverse the card and change the color, while the first one pours" {
  set_time_limit(120s)
  tab = booth_with_a_finger_down()
  wait(100ms)
  for target in ["Reverse", "Blue"] { second_tap(tab, target) }
  expect tab.texts(css("#speed")) == ["48 rpm, counterclockwise"] and is_pouring(tab, row: 2)
  tab.finger_up()
  skip(tab, 100ms)
  expect is_blue(color(tab, 0, 0))

  tab.tap("Reverse")
  expect tab.texts(css("#speed")) == ["48 rpm, clockwise"]
}

test "a second finger that slides off a control changes nothing, even if it lifts on another" {
  set_time_limit(120s)
  tab = booth_with_a_finger_down()
  second_finger_down(tab, "Reverse")
  tab.finger_move(each(css("#speed"), Text("Blue")), 10.0, 10.0, finger: 2)
  tab.finger_up(finger: 2)
  expect tab.texts(css("#speed")) == ["48 rpm, clockwise"]
  expect tab.attribute("Red", "aria-pressed") == "true" and is_pouring(tab)
}
