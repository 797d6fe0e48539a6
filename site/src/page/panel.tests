import test_tabs { BrowserTab, css, open_tab, wait }
import ../helpers/album_steps { keep, kept_notice, open_album, put_back }
import ../helpers/booth { color, draw, finger_down, is_blue, open_booth, point_at, pour, stop }
import ../helpers/readings {
  Controls, controls, counts, invitation, is_pouring, pause_notice, remark,
}
import ../rules/paint { Pigment }
import ../viewing { Pace }

with test_tabs

test "Shift with an arrow shifts the card, while the bottle pours on where it is" {
  set_time_limit(240s)
  tab = open_booth()
  tab.click("Stream")
  stop(tab)
  point_at(tab, 0, 0.5)
  if each(true, false) {
    tab.pointer_down()
  } else {
    tab.focus(css("canvas"))
    tab.key_down("space")
  }

  for _ in 0..2 { tab.press("shift+right") }
  expect controls(tab).shift == "10% off center" and is_pouring(tab)
  for _ in 0..10 { tab.press("shift+right") }
  expect controls(tab).shift == "30% off center" and is_pouring(tab)

  // The bottle's body is up and to the right of where it's aimed.
  tab.press("4")
  draw(tab)
  expect is_blue(color(tab, 0.24, 0.15))
  for _ in 0..10 { tab.press("left") }
  draw(tab)
  expect is_blue(color(tab, -0.16, 0.15)) and not is_blue(color(tab, 0.24, 0.15))
  expect controls(tab).shift == "30% off center"
}

// The card goes out to its limit on each side in turn, and slides along it on the way.
test "Shift with any arrow on the card does just what that arrow does on the pad" {
  set_time_limit(120s)
  (on_card, on_pad) = (open_tab("/"), open_tab("/", browser: "other"))
  for arrow in ["left", "up", "right", "down"].flat_map(way => [way; 9]) {
    on_card.press_in(css("canvas"), "shift+{arrow}")
    on_pad.press_in(css(".pad"), arrow)
    expect knob(on_card) == knob(on_pad)
  }
}

fn knob(tab: BrowserTab) -> Text? { tab.attribute(css(".pad span"), "style") }

fn second_finger_down(tab: BrowserTab, target: Str) {
  box = tab.bounding_box(target)
  tab.finger_down(target, box.width / 2.0, box.height / 2.0, finger: 2)
}

fn second_tap(tab: BrowserTab, target: Str) {
  second_finger_down(tab, target)
  tab.finger_up(finger: 2)
}

// The finger holds a stream on the card's middle.
fn booth_with_a_finger_down() -> BrowserTab {
  tab = open_booth()
  tab.click("Stream")
  tab.focus(css("canvas"))
  finger_down(tab, 0, 0)
  tab
}

test "a second finger can reverse the card and change the color, while the first one pours" {
  set_time_limit(120s)
  tab = booth_with_a_finger_down()
  wait(100ms)
  for target in ["Reverse", "Blue"] { second_tap(tab, target) }
  expect controls(tab).speed == "48 rpm, counterclockwise" and is_pouring(tab)
  tab.finger_up()
  draw(tab, after: 100ms)
  expect is_blue(color(tab, 0, 0))

  tab.tap("Reverse")
  expect controls(tab).speed == "48 rpm, clockwise"
}

test "a second finger that slides off a control changes nothing, even if it lifts on another" {
  set_time_limit(120s)
  tab = booth_with_a_finger_down()
  second_finger_down(tab, "Reverse")
  tab.finger_move(each(css("#speed"), Text("Blue")), 10.0, 10.0, finger: 2)
  tab.finger_up(finger: 2)
  expect controls(tab) == Controls { spout: "Stream" } and is_pouring(tab)
}

// In this order each one changes something.
const labels: List<Text> = [
  "Yellow", "Green", "Blue", "White", "Black", "Red", "Thick", "Thin", "Drops", "Stream", "Reverse",
  "Center", "Steady view", "Fade dry paint", "Slow", "Paused", "Full speed",
]

// A browser makes its own click of a finger's tap beside a mouse, and none beside another finger.
test "a tap during a squeeze works each control as one click would, and the paint pours on" {
  set_time_limit(240s)
  (clicked, tapped) = (open_tab("/", browser: "other"), open_booth())
  expect tapped.count(css(".panel section:not(.attendant) :is(button, label)")) == labels.size
  for tab in [clicked, tapped] {
    for key in ["d", "up"] { tab.press_in(css(".pad"), key) }
  }

  tapped.focus(css("canvas"))
  if each(true, false) {
    finger_down(tapped, 0, 1.22)
  } else {
    point_at(tapped, 0, 1.22)
    tapped.pointer_down()
  }

  for control in labels {
    before = controls(tapped)
    clicked.click(control)
    second_tap(tapped, control)
    expect controls(tapped) != before and controls(tapped) == controls(clicked)
    expect is_pouring(tapped) == (control != "Paused")
  }
}

test "after a card is put back, the panel says that it's paused, and a press pours nothing" {
  set_time_limit(240s)
  tab = open_booth()
  for pigment in Pigment.all {
    tab.click(pigment.label)
    pour(tab, 0, 0)
  }

  expect keep(tab) == kept_notice
  open_album(tab)
  put_back(tab, 1)
  expect remark(tab) == pause_notice

  black = counts(tab)[5]
  pour(tab, 0.5, 0, 300ms)
  expect counts(tab)[5] == black and remark(tab) == pause_notice

  tab.press("p")
  wait(500ms)
  expect counts(tab)[5].poured == black.poured and remark(tab) == invitation

  tab.click("Paused")
  tab.resize(1280, 720)
  last_row = tab.bounding_box(css(".counts tbody tr:nth-child(6)"))
  expect remark(tab) == pause_notice
  expect tab.bounding_box(css("h1")).y >= 0 and last_row.y + last_row.height <= 720
}

type Step = choose(Pace) | press_p | switch_attendant

test "the panel invites drops just when they'd pour, and says so when a pause stops them" (
  steps: [Step; 8],
) {
  tab = open_tab("/")
  for step in steps {
    match step {
      :choose(pace) => tab.click(pace.label)
      :press_p => tab.press("p")
      :switch_attendant => tab.click("Let the attendant paint")
    }

    is_mine = not tab.is_checked("Let the attendant paint")
    is_paused = controls(tab).pace == "Paused"
    expect tab.is_visible(invitation) == (is_mine and not is_paused)
    expect tab.is_visible(pause_notice) == (is_mine and is_paused)
  }
}
