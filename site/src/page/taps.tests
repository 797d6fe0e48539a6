import test_tabs { BrowserTab, css, open_tab, wait }
import ../helpers/booth { color, draw, finger_down, is_blue, open_booth, point_at }
import ../helpers/readings { Controls, controls, is_pouring }

with test_tabs

fn second_finger_down(tab: BrowserTab, target: Str) {
  box = tab.bounding_box(target)
  tab.finger_down(target, box.width / 2.0, box.height / 2.0, finger: 2)
}

fn second_tap(tab: BrowserTab, target: Str) {
  second_finger_down(tab, target)
  tab.finger_up(finger: 2)
}

// The finger holds a stream on the card's middle.
fn booth_with_a_finger_down() -> BrowserTab {
  tab = open_booth()
  tab.click("Stream")
  tab.focus(css("canvas"))
  finger_down(tab, 0, 0)
  tab
}

test "a second finger can reverse the card and change the color, while the first one pours" {
  set_time_limit(120s)
  tab = booth_with_a_finger_down()
  wait(100ms)
  for target in ["Reverse", "Blue"] { second_tap(tab, target) }
  expect controls(tab).speed == "48 rpm, counterclockwise" and is_pouring(tab)
  tab.finger_up()
  draw(tab, after: 100ms)
  expect is_blue(color(tab, 0, 0))

  tab.tap("Reverse")
  expect controls(tab).speed == "48 rpm, clockwise"
}

test "a second finger that slides off a control changes nothing, even if it lifts on another" {
  set_time_limit(120s)
  tab = booth_with_a_finger_down()
  second_finger_down(tab, "Reverse")
  tab.finger_move(each(css("#speed"), Text("Blue")), 10.0, 10.0, finger: 2)
  tab.finger_up(finger: 2)
  expect controls(tab) == Controls { spout: "Stream" } and is_pouring(tab)
}

// In this order each one changes something.
const labels: List<Text> = [
  "Yellow", "Green", "Blue", "White", "Black", "Red", "Thick", "Thin", "Drops", "Stream", "Reverse",
  "Center", "Steady view", "Fade dry paint", "Slow", "Paused", "Full speed",
]

// A browser makes its own click of a finger's tap beside a mouse, and none beside another finger.
test "a tap during a squeeze works each control as one click would, and the paint pours on" {
  set_time_limit(240s)
  (clicked, tapped) = (open_tab("/", browser: "other"), open_booth())
  expect tapped.count(css(".panel section:not(.attendant) :is(button, label)")) == labels.size
  for tab in [clicked, tapped] {
    for key in ["d", "up"] { tab.press_in(css(".pad"), key) }
  }

  tapped.focus(css("canvas"))
  if each(true, false) {
    finger_down(tapped, 0, 1.22)
  } else {
    point_at(tapped, 0, 1.22)
    tapped.pointer_down()
  }

  for control in labels {
    before = controls(tapped)
    clicked.click(control)
    second_tap(tapped, control)
    expect controls(tapped) != before and controls(tapped) == controls(clicked)
    expect is_pouring(tapped) == (control != "Paused")
  }
}
