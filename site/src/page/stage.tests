import test_tabs { css, wait }
import ../helpers/album_steps { keep, no_paint_notice }
import ../helpers/booth {
  Meddling, color, count_around, draw, finger_down, finger_move, is_blue, is_paper, is_red, meddle,
  open_booth, point_at, point_away, pour, stop,
}
import ../helpers/readings { counts, wait_for_counts }

with test_tabs

test "the bottle follows the pointer, and a tap drips the chosen color" {
  set_time_limit(120s)
  tab = open_booth()
  tab.click("Blue")
  point_at(tab, 0, 0)
  draw(tab)
  expect is_blue(color(tab, 0.24, -0.35))

  pour(tab, 0, 0)
  draw(tab)
  expect is_blue(color(tab, 0, 0)) and is_paper(color(tab, 0.24, -0.35))
}

test "a tap on the counter drips on the guard, since the bottle stays over the bowl" {
  set_time_limit(120s)
  tab = open_booth()
  draw(tab)
  bare_counter = color(tab, -1.4, -1.4)
  pour(tab, -1.4, -1.4)
  wait_for_counts()
  draw(tab)
  expect is_red(color(tab, -0.94, -0.94)) and color(tab, -1.4, -1.4) == bare_counter

  [red] = counts(tab) else panic("there should be one row")
  expect (red.wet, red.dry, red.guard) == (0, 0, red.poured) and red.poured > 0
  expect keep(tab) == no_paint_notice
}

test "a stream that's changed to drops and back in one squeeze isn't joined up" {
  set_time_limit(120s)
  tab = open_booth()
  tab.click("Stream")
  stop(tab)
  point_at(tab, -0.6, 0)
  tab.pointer_down()
  wait(500ms)
  tab.press("d")
  wait(100ms)
  point_at(tab, 0.6, 0)
  wait(300ms)
  tab.press("d")
  wait(500ms)
  tab.pointer_up()
  point_away(tab)
  draw(tab)
  expect is_red(color(tab, -0.6, 0)) and is_red(color(tab, 0.6, 0))
  for radius in [0.0, 0.1, 0.2, 0.3] { expect count_around(tab, radius, is_paper) == 24 }
}

test "a second finger on the card doesn't take the bottle, or stop the first one's stream" {
  set_time_limit(120s)
  tab = open_booth()
  tab.click("Stream")
  stop(tab)
  finger_down(tab, -0.49, 0, finger: 1)
  finger_down(tab, 0.49, 0, finger: 2)
  wait(200ms)
  tab.finger_up(finger: 2)
  finger_move(tab, 0, 0.49, finger: 1)
  wait(200ms)
  tab.finger_up(finger: 1)
  draw(tab, after: 200ms)
  expect is_paper(color(tab, 0.49, 0)) and is_red(color(tab, -0.49, 0))
  expect is_red(color(tab, 0, 0.49))
}

test "the bottle follows the finger that squeezed it, whatever another pointer does" {
  set_time_limit(240s)
  tab = open_booth()
  tab.click("Stream")
  tab.click("Steady view")
  wait(1s)
  finger_down(tab, -0.245, 0)
  meddle(tab, each(Meddling.all), 0.49, 0)
  finger_move(tab, 0, 0.245)
  wait(100ms)
  tab.finger_up()
  draw(tab, after: 100ms)
  expect is_paper(color(tab, 0.49, 0)) and is_red(color(tab, 0, 0.245))
}

test "the keyboard alone can choose a color, move the bottle and drip" {
  set_time_limit(120s)
  tab = open_booth()
  tab.press("4")
  tab.press("s")
  wait(1s)
  for _ in 0..5 { tab.press_in(css("canvas"), "left") }
  tab.press_in(css("canvas"), "space")
  draw(tab, after: 200ms)
  expect is_blue(color(tab, -0.21, 0.01)) and is_paper(color(tab, 0, 0.1))
}

test "holding Space while the mouse leaves the card doesn't pour on its middle" {
  set_time_limit(120s)
  tab = open_booth()
  point_at(tab, 0.6, 0)
  tab.focus(css("canvas"))
  tab.key_down("space")
  point_away(tab)
  tab.key_repeat("space")
  wait(100ms)
  tab.key_up("space")
  draw(tab, after: 200ms)
  expect is_paper(color(tab, -0.01, 0.01))
}

test "once a squeeze by Space is broken off, nothing is poured until it's pressed again" {
  set_time_limit(120s)
  tab = open_booth()
  point_at(tab, 0.6, 0)
  tab.focus(css("canvas"))
  tab.key_down("space")
  if each(true, false) { point_away(tab) } else { tab.focus("Speed") }
  wait(500ms)
  poured = counts(tab)[0].poured

  tab.focus(css("canvas"))
  tab.key_repeat("space")
  wait(500ms)
  expect counts(tab)[0].poured == poured

  tab.key_up("space")
  tab.press("space")
  wait(500ms)
  expect counts(tab)[0].poured > poured
}
