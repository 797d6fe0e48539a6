import math
import test_tabs { css, wait }
import ./helpers/booth {
  Meddling, color, count_around, draw, draw_until, finger_down, finger_move, hold_steady, is_black,
  is_blue, is_bluish, is_paper, is_red, is_tin, meddle, open_booth, point_at, point_away, pour,
  reload, stop,
}
import ./helpers/readings { Controls, controls, counts, invitation, remark }
import ./viewing { Pace }

with test_tabs

test "a clean card lies in a tin bowl with a red lip" {
  set_time_limit(120s)
  tab = open_booth()
  draw(tab)
  expect is_paper(color(tab, 0, 0)) and is_paper(color(tab, 0.95, 0))
  expect is_tin(color(tab, 0, -1.25)) and is_red(color(tab, 1.4, 0))
}

test "the bottle follows the pointer, and a tap drips the chosen color" {
  set_time_limit(120s)
  tab = open_booth()
  tab.click("Blue")
  point_at(tab, 0, 0)
  draw(tab)
  expect is_blue(color(tab, 0.24, -0.35))

  pour(tab, 0, 0)
  draw(tab)
  expect is_blue(color(tab, 0, 0)) and is_paper(color(tab, 0.24, -0.35))
}

test "a stream that's held still draws a ring on the turning card" {
  set_time_limit(120s)
  tab = open_booth()
  tab.click("Thick")
  tab.click("Stream")
  pour(tab, 0.2, 0, 1500ms)
  draw(tab)
  for (x, y) in [(0.205, 0.0), (-0.205, 0.0), (0.0, 0.205), (0.0, -0.205)] {
    expect is_red(color(tab, x, y))
  }

  expect is_paper(color(tab, 0, 0))
}

test "the speed and the direction are shown as they're set" {
  set_time_limit(120s)
  tab = open_booth()
  expect controls(tab).speed == "48 rpm, clockwise"
  tab.click("Reverse")
  tab.type("Speed", "75")
  expect controls(tab).speed == "75 rpm, counterclockwise"
  tab.type("Speed", "0")
  expect controls(tab).speed == "Stopped"
}

test "on a stopped card that's off center, paint lands where it's aimed and stays there" {
  set_time_limit(120s)
  tab = open_booth()
  tab.press_in(css(".pad"), "right")
  tab.press_in(css(".pad"), "right")
  expect controls(tab).shift == "10% off center"
  stop(tab)
  pour(tab, -0.5, 0.3)
  draw(tab, after: 1s)
  expect is_red(color(tab, -0.5, 0.3)) and is_paper(color(tab, -0.6, 0.36))
}

test "in the steady view, paint runs outward from where it was dripped and bends with the reversal" {
  set_time_limit(120s)
  is_reversed = each(false, true)
  tab = open_booth()
  if is_reversed { tab.click("Reverse") }
  hold_steady(tab)
  wait(1s)
  pour(tab, 0.3, 0, 1s)
  draw(tab, after: 2s)
  expect is_red(color(tab, 0.3, 0)) and is_paper(color(tab, 0.2, 0))

  // A card that turns clockwise leaves the ray behind it, which is up the screen.
  lag = if is_reversed { 0.12 } else { -0.12 }
  expect is_red(color(tab, 0.6, lag * 0.6)) and is_paper(color(tab, 0.6, -lag))
}

test "a shifted card is drawn off center" {
  set_time_limit(120s)
  tab = open_booth()
  point_at(tab, 0.46, 0, :pad)
  tab.pointer_down()
  tab.pointer_up()
  hold_steady(tab)
  draw(tab)
  expect controls(tab).shift == "30% off center"
  expect is_paper(color(tab, 1.25, 0)) and not is_paper(color(tab, -0.75, 0))

  tab.click("Center")
  draw(tab, after: 1s)
  expect is_tin(color(tab, 1.25, 0)) and is_paper(color(tab, -0.75, 0))
}

test "paint is seen on its way down from the bottle, as a drop or as a thread" {
  set_time_limit(120s)
  tab = open_booth()
  tab.click(each("Drops", "Stream"))
  tab.click("Slow")
  tab.resize(720, 1800)
  point_at(tab, 0, 0.5)
  draw(tab)
  expect not is_red(color(tab, 0.02, 0.45))

  tab.pointer_down()
  draw(tab, after: 130ms)
  expect is_red(color(tab, 0.02, 0.45))
}

// In the steady view, droplets from one ray all cross the bowl's floor along the same curve.
// They're small and quick, so whether a frame catches one at these places depends on the test's
// timing.
fn shows_droplet(tab: test_tabs.BrowserTab) -> Bool {
  [-0.2, -0.24, -0.28, -0.32].any(y => is_bluish(color(tab, 1.02, y)))
}

test "droplets are seen flying from the rim" {
  set_time_limit(120s)
  tab = open_booth()
  tab.click("Blue")
  hold_steady(tab)
  draw(tab)
  expect not shows_droplet(tab)

  pour(tab, 0.93, 0, 1s)
  expect draw_until(tab, () => shows_droplet(tab))
}

test "paint that flies off the card stains the guard" {
  set_time_limit(120s)
  tab = open_booth()
  draw(tab)
  expect count_around(tab, 1.22, is_bluish) == 0
  tab.click("Blue")
  pour(tab, 0.85, 0, 2s)
  draw(tab, after: 1s)
  expect count_around(tab, 1.22, is_bluish) >= 3
}

test "a drop that misses the card stains the guard where it falls" {
  set_time_limit(120s)
  tab = open_booth()
  pour(tab, 0, 1.25)
  draw(tab)
  expect is_red(color(tab, 0, 1.25)) and is_tin(color(tab, 0, -1.25))
}

test "the steady view turns the guard's stains along with the card" {
  set_time_limit(120s)
  tab = open_booth()
  stop(tab)
  pour(tab, 0, 1.25)
  hold_steady(tab)
  draw(tab)
  expect not is_red(color(tab, 0, 1.25))

  pour(tab, -1.25, 0)
  draw(tab)
  expect is_red(color(tab, -1.25, 0))
}

test "the table says where each color has got to, and its rows add up" {
  set_time_limit(120s)
  tab = open_booth()
  expect tab.is_visible("Nothing has been poured on this card.")
  pour(tab, 0, 0)
  tab.click("Blue")
  pour(tab, 0, 1.25)
  wait(500ms)
  expect tab.texts(css(".counts th[scope=col]")) == ["Color", "Wet", "+ Dry", "+ Guard", "= Poured"]
  [red, blue] = counts(tab) else panic("there should be two rows")
  expect red.color == "Red" and blue.color == "Blue"

  // A drop is a dome that's 4,200 specks deep and 7.5 to 9.6 cells in radius.
  expect 370_000 < red.poured < 610_000 and 370_000 < blue.poured < 610_000
  expect red.wet + red.dry == red.poured and red.wet > red.dry > 0 and red.guard == 0
  expect (blue.wet, blue.dry, blue.guard) == (0, 0, blue.poured)
}

test "a new card is clean, the guard is rinsed, and the old card is laid in the corner" {
  set_time_limit(120s)
  tab = open_booth()
  pour(tab, 0, 1.25)
  pour(tab, 0, 0, 1s)
  draw(tab)
  expect not is_red(color(tab, -1.2, -1.2))

  tab.click("New black card")
  draw(tab, after: 1200ms)
  expect is_black(color(tab, 0, 0)) and is_tin(color(tab, 0, 1.25))
  expect tab.is_visible("Nothing has been poured on this card.")

  // Cards are laid a little askew, and this is where the middle of the first one comes to rest.
  expect is_red(color(tab, -1.22, -1.214)) and is_paper(color(tab, -1.38, -1.214))
}

test "the painting outlasts losing the GPU" {
  set_time_limit(120s)
  tab = open_booth()
  pour(tab, 0, 0)
  tab.lose_gpu(missing_for: 3s)
  wait(2500ms)
  expect tab.is_visible("This page needs WebGPU.")
  draw(tab, after: 2s)
  expect is_red(color(tab, 0, 0)) and not tab.is_visible("This page needs WebGPU.")
}

test "the page opens on the attendant's painting, and a press takes the bottle over" {
  set_time_limit(120s)
  tab = open_booth(is_attended: true)
  draw(tab)
  expect tab.is_checked("Let the attendant paint") and count_around(tab, 0.24, is_paper) == 0
  expect remark(tab) == "Later paint follows the tracks that are still wet."
  expect controls(tab).color == "Yellow"

  pour(tab, 0.8, 0)
  expect not tab.is_checked("Let the attendant paint")
  expect remark(tab) == invitation

  tab.click("Let the attendant paint")
  wait(200ms)
  expect remark(tab).contains("each reversal crosses the last rays")
}

test "fading the dry paint leaves only what's wet in color, even while the world is paused" {
  set_time_limit(180s)
  tab = open_booth()
  tab.click("Steady view")
  pour(tab, 0, 0)
  tab.click("Blue")
  tab.type("Speed", "90")
  wait(1s)
  pour(tab, 0.6, 0)
  draw(tab, after: 4s)
  tab.click("Paused")
  expect is_blue(color(tab, 0.6, 0))

  tab.click("Fade dry paint")
  draw(tab)
  ghost = color(tab, 0.6, 0)
  expect is_red(color(tab, 0, 0)) and 170 < ghost.b <= ghost.r < 225
}

test "dried paint stays where it's seen while the card is reversed" {
  set_time_limit(180s)
  tab = open_booth()
  tab.click("Steady view")
  tab.type("Speed", "90")
  wait(1s)
  pour(tab, 0.6, 0)
  draw(tab, after: 6s)
  expect counts(tab)[0].wet == 0

  // These places cross the drop and its rays, and reach the bare paper on both sides.
  across = List.filled_by(24, k => (0.6 + F64(k / 8) * 0.06, F64(k % 8 - 5) * 0.03))
  before = across.map(((x, y)) => color(tab, x, y))
  expect before.any(is_red) and before.any(is_paper)

  tab.click("Reverse")
  draw(tab, after: 3s)
  expect across.map(((x, y)) => color(tab, x, y)) == before
}

test "the keyboard alone can choose a color, move the bottle and drip" {
  set_time_limit(120s)
  tab = open_booth()
  tab.press("4")
  tab.press("s")
  wait(1s)
  for _ in 0..5 { tab.press_in(css("canvas"), "left") }
  tab.press_in(css("canvas"), "space")
  draw(tab, after: 200ms)
  expect is_blue(color(tab, -0.21, 0.01)) and is_paper(color(tab, 0, 0.1))
}

test "each shortcut works its control, and the list of them can be opened" {
  tab = test_tabs.open_tab("/")
  for key in ["t", "d", "x", "x", "z", "r", "f", "p"] { tab.press(key) }
  expect controls(tab) == Controls {
    thickness: "Thick",
    spout: "Stream",
    speed: "54 rpm, counterclockwise",
    fades_dry: true,
    pace: "Paused",
  }

  tab.click("Keys")
  expect tab.is_visible("Drops or stream")
  expect tab.has_text(css("dialog"), "Shift with an arrow shifts the card.")
}

test "a browser with no GPU is told what it needs" {
  tab = test_tabs.open_tab("/")
  expect tab.is_visible("This page needs WebGPU.")
}

test "a second finger on the card doesn't take the bottle, or stop the first one's stream" {
  set_time_limit(120s)
  tab = open_booth()
  tab.click("Stream")
  stop(tab)
  finger_down(tab, -0.49, 0, finger: 1)
  finger_down(tab, 0.49, 0, finger: 2)
  wait(200ms)
  tab.finger_up(finger: 2)
  finger_move(tab, 0, 0.49, finger: 1)
  wait(200ms)
  tab.finger_up(finger: 1)
  draw(tab, after: 200ms)
  expect is_paper(color(tab, 0.49, 0)) and is_red(color(tab, -0.49, 0))
  expect is_red(color(tab, 0, 0.49))
}

test "a right click on the pad doesn't shift the card" {
  tab = open_booth()
  point_at(tab, 0.46, 0, :pad)
  tab.right_click(css(".pad"))
  expect controls(tab).shift == "Drag to shift"
}

test "the bottle follows the finger that squeezed it, whatever another pointer does" {
  set_time_limit(240s)
  tab = open_booth()
  tab.click("Stream")
  tab.click("Steady view")
  wait(1s)
  finger_down(tab, -0.245, 0)
  meddle(tab, each(Meddling.all), 0.49, 0)
  finger_move(tab, 0, 0.245)
  wait(100ms)
  tab.finger_up()
  draw(tab, after: 100ms)
  expect is_paper(color(tab, 0.49, 0)) and is_red(color(tab, 0, 0.245))
}

test "the pad follows the finger that's dragging it, whatever another pointer does" {
  set_time_limit(120s)
  tab = test_tabs.open_tab("/")
  finger_down(tab, 0.1, 0, :pad)
  meddle(tab, each(Meddling.all), 0, 0.4, :pad)
  expect controls(tab).shift == "10% off center"

  finger_move(tab, 0.2, 0, :pad)
  expect controls(tab).shift == "20% off center"
}

test "holding Space while the mouse leaves the card doesn't pour on its middle" {
  set_time_limit(120s)
  tab = open_booth()
  point_at(tab, 0.6, 0)
  tab.focus(css("canvas"))
  tab.key_down("space")
  point_away(tab)
  tab.key_repeat("space")
  wait(100ms)
  tab.key_up("space")
  draw(tab, after: 200ms)
  expect is_paper(color(tab, -0.01, 0.01))
}

test "a press while the GPU is away doesn't drip when it comes back" {
  set_time_limit(120s)
  tab = open_booth()
  tab.lose_gpu(missing_for: 3s)
  wait(2500ms)
  pour(tab, 0, 0.6)
  wait(2s)
  expect not tab.is_visible("This page needs WebGPU.")
  expect tab.is_visible("Nothing has been poured on this card.")
}

test "a stream that's moved while the GPU is away goes on from where the bottle then is" {
  set_time_limit(120s)
  tab = open_booth()
  tab.click("Stream")
  stop(tab)
  point_at(tab, -0.6, 0)
  tab.pointer_down()
  wait(500ms)
  tab.lose_gpu(missing_for: 1s)
  wait(100ms)
  point_at(tab, 0.6, 0)
  wait(2500ms)
  tab.pointer_up()
  point_away(tab)
  draw(tab, after: 100ms)
  expect is_red(color(tab, -0.6, 0)) and is_red(color(tab, 0.6, 0))
  expect [-0.29, -0.15, 0.0, 0.15, 0.29].all(x => is_paper(color(tab, x, 0)))
}

test "once a squeeze by Space is broken off, nothing is poured until it's pressed again" {
  set_time_limit(120s)
  tab = open_booth()
  point_at(tab, 0.6, 0)
  tab.focus(css("canvas"))
  tab.key_down("space")
  if each(true, false) { point_away(tab) } else { tab.focus("Speed") }
  wait(500ms)
  poured = counts(tab)[0].poured

  tab.focus(css("canvas"))
  tab.key_repeat("space")
  wait(500ms)
  expect counts(tab)[0].poured == poured

  tab.key_up("space")
  tab.press("space")
  wait(500ms)
  expect counts(tab)[0].poured > poured
}

// The attendant would leave if the press counted.
test "no kind of press is saved up while there's no GPU, even before the world has begun" {
  set_time_limit(240s)
  tab = open_booth(is_attended: true)
  tab.lose_gpu(missing_for: 3s)
  has_begun = each(false, true)
  if not has_begun { reload(tab) }
  wait(2500ms)
  expect tab.is_visible("This page needs WebGPU.")

  if each(true, false) { pour(tab, 0, 0.6) } else { tab.press_in(css("canvas"), "space") }
  wait(2s)
  expect not tab.is_visible("This page needs WebGPU.")
  expect tab.is_checked("Let the attendant paint")
}

test "the browser asks before a reload only once the viewer has painted a card" {
  set_time_limit(120s)
  (x, has_new_card, asks) =
    each((0.3, false, true), (0.3, true, true), (1.25, false, false), (1.25, true, false))
  tab = open_booth()
  pour(tab, x, 0)
  if has_new_card { tab.click("New white card") }
  wait(100ms)
  tab.reload()
  expect tab.browser_messages() == if asks { ["Leave site?"] } else { [] }
}

test "the browser doesn't ask about the attendant's cards, whether they're finished or not" {
  set_time_limit(240s)
  tab = open_booth(is_attended: true)
  tab.click("Let the attendant paint")
  wait(100ms)

  // An attendant who's called back lays the last card on the counter, and begins another.
  tab.click("Let the attendant paint")
  draw(tab, after: 2s)
  expect not is_paper(color(tab, -1.22, -1.16))

  // Its paper shows between the rays, wherever those have run.
  around = List.filled_by(24, k => F64(k) * math.tau / 24.0)
  expect around.any(at => is_paper(color(tab, -1.22 + at.cos() * 0.16, -1.214 + at.sin() * 0.16)))
  tab.reload()
  expect tab.browser_messages().is_empty()
}

test "P goes back to the pace before the pause, whether the key or the button paused it" {
  tab = test_tabs.open_tab("/")
  tab.click("Slow")
  for _ in 0..2 { tab.press("p") }
  expect controls(tab).pace == "Slow"

  tab.click("Paused")
  tab.press("p")
  expect controls(tab).pace == "Slow"

  tab.click("Full speed")
  for _ in 0..2 { tab.press("p") }
  expect controls(tab).pace == "Full speed"
}

// A step is a click on that pace, or else a press of P.
test "P always pauses, or resumes at the last speed that was chosen" (steps: [Pace?; 8]) {
  tab = test_tabs.open_tab("/")
  var speed = Pace.full, is_paused = false
  for step in steps {
    if step is some(pace) {
      tab.click(pace.label)
      is_paused = pace == :paused
      if not is_paused { speed = pace }
    } else {
      tab.press("p")
      is_paused = not is_paused
    }

    expect controls(tab).pace == if is_paused { "Paused" } else { speed.label }
  }
}

// Each time that the attendant is called back, it lays down the last card and begins another. Its
// fourth is black, and goes on the first pile, where it only shows around the viewer's.
test "the viewer's card is drawn on top of an attendant's that's laid on its pile" {
  set_time_limit(240s)
  tab = open_booth()
  pour(tab, 0, 0, 1s)
  for _ in 0..5 {
    tab.click("Let the attendant paint")
    wait(2800ms)
    tab.click("Let the attendant paint")
    wait(100ms)
  }

  draw(tab, after: 100ms)
  expect is_red(color(tab, -1.22, -1.214)) and is_paper(color(tab, -1.38, -1.214))
}
