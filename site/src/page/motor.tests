import test_tabs { BrowserTab, css, open_tab, wait }
import ../helpers/booth {
  Meddling, color, draw, finger_down, finger_move, hold_steady, is_blue, is_paper, is_red, is_tin,
  meddle, open_booth, point_at, pour, stop,
}
import ../helpers/readings { controls, is_pouring }

with test_tabs

test "the speed and the direction are shown as they're set" {
  set_time_limit(120s)
  tab = open_booth()
  expect controls(tab).speed == "48 rpm, clockwise"
  tab.click("Reverse")
  tab.type("Speed", "75")
  expect controls(tab).speed == "75 rpm, counterclockwise"
  tab.type("Speed", "0")
  expect controls(tab).speed == "Stopped"
}

test "on a stopped card that's off center, paint lands where it's aimed and stays there" {
  set_time_limit(120s)
  tab = open_booth()
  tab.press_in(css(".pad"), "right")
  tab.press_in(css(".pad"), "right")
  expect controls(tab).shift == "10% off center"
  stop(tab)
  pour(tab, -0.5, 0.3)
  draw(tab, after: 1s)
  expect is_red(color(tab, -0.5, 0.3)) and is_paper(color(tab, -0.6, 0.36))
}

test "a shifted card is drawn off center" {
  set_time_limit(120s)
  tab = open_booth()
  point_at(tab, 0.46, 0, :pad)
  tab.pointer_down()
  tab.pointer_up()
  hold_steady(tab)
  draw(tab)
  expect controls(tab).shift == "30% off center"
  expect is_paper(color(tab, 1.25, 0)) and not is_paper(color(tab, -0.75, 0))

  tab.click("Center")
  draw(tab, after: 1s)
  expect is_tin(color(tab, 1.25, 0)) and is_paper(color(tab, -0.75, 0))
}

test "a right click on the pad doesn't shift the card" {
  tab = open_booth()
  point_at(tab, 0.46, 0, :pad)
  tab.right_click(css(".pad"))
  expect controls(tab).shift == "Drag to shift"
}

test "the pad follows the finger that's dragging it, whatever another pointer does" {
  set_time_limit(120s)
  tab = open_tab("/")
  finger_down(tab, 0.1, 0, :pad)
  meddle(tab, each(Meddling.all), 0, 0.4, :pad)
  expect controls(tab).shift == "10% off center"

  finger_move(tab, 0.2, 0, :pad)
  expect controls(tab).shift == "20% off center"
}

fn knob(tab: BrowserTab) -> Text? { tab.attribute(css(".pad span"), "style") }

// The card goes out to its limit on each side in turn, and slides along it on the way.
test "Shift with any arrow on the card does just what that arrow does on the pad" {
  set_time_limit(120s)
  (on_card, on_pad) = (open_tab("/"), open_tab("/", browser: "other"))
  for arrow in ["left", "up", "right", "down"].flat_map(way => [way; 9]) {
    on_card.press_in(css("canvas"), "shift+{arrow}")
    on_pad.press_in(css(".pad"), arrow)
    expect knob(on_card) == knob(on_pad)
  }
}

test "Shift with an arrow shifts the card, while the bottle pours on where it is" {
  set_time_limit(240s)
  tab = open_booth()
  tab.click("Stream")
  stop(tab)
  point_at(tab, 0, 0.5)
  if each(true, false) {
    tab.pointer_down()
  } else {
    tab.focus(css("canvas"))
    tab.key_down("space")
  }

  for _ in 0..2 { tab.press("shift+right") }
  expect controls(tab).shift == "10% off center" and is_pouring(tab)
  for _ in 0..10 { tab.press("shift+right") }
  expect controls(tab).shift == "30% off center" and is_pouring(tab)

  // The bottle's body is up and to the right of where it's aimed.
  tab.press("4")
  draw(tab)
  expect is_blue(color(tab, 0.24, 0.15))
  for _ in 0..10 { tab.press("left") }
  draw(tab)
  expect is_blue(color(tab, -0.16, 0.15)) and not is_blue(color(tab, 0.24, 0.15))
  expect controls(tab).shift == "30% off center"
}
