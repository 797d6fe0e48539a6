import math
import test_tabs { BrowserTab, css, open_tab, wait }
import ./helpers/booth {
  color, count_around, draw, draw_until, hold_steady, is_black, is_blue, is_bluish, is_paper,
  is_red, is_tin, open_booth, point_at, point_away, pour, reload, stop,
}
import ./helpers/readings { controls, counts, invitation, remark }

with test_tabs

// The attendant may have left the card reversed or shifted, so this tries that too.
test "the first painting in README.md comes out as it says" {
  set_time_limit(240s)
  tab = open_booth(is_attended: true)
  tab.click("New white card")
  if each(false, true) {
    for choice in ["Thick", "Reverse"] { tab.click(choice) }
    tab.press_in(css(".pad"), "up")
  }

  for choice in ["Red", "Thin", "Stream"] { tab.click(choice) }
  tab.type("Speed", "60")
  if not tab.is_disabled("Center") { tab.click("Center") }
  wait(2s)
  pour(tab, 0.25, 0, 2s)
  draw(tab, after: 5s)
  expect count_around(tab, 0.28, is_red) == 24 and count_around(tab, 0.15, is_paper) == 24
  expect count_around(tab, 0.6, is_red) > 0 and count_around(tab, 0.6, is_paper) > 0

  [red] = counts(tab) else panic("there should be one row")
  expect 8_500_000 < red.poured < 9_500_000 and red.wet > 0 and red.dry > 0 and red.guard > 0
}

// What's drawn.

test "a clean card lies in a tin bowl with a red lip" {
  set_time_limit(120s)
  tab = open_booth()
  draw(tab)
  expect is_paper(color(tab, 0, 0)) and is_paper(color(tab, 0.95, 0))
  expect is_tin(color(tab, 0, -1.25)) and is_red(color(tab, 1.4, 0))
}

test "a stream that's held still draws a ring on the turning card" {
  set_time_limit(120s)
  tab = open_booth()
  tab.click("Thick")
  tab.click("Stream")
  pour(tab, 0.2, 0, 1500ms)
  draw(tab)
  for (x, y) in [(0.205, 0.0), (-0.205, 0.0), (0.0, 0.205), (0.0, -0.205)] {
    expect is_red(color(tab, x, y))
  }

  expect is_paper(color(tab, 0, 0))
}

test "in the steady view, paint runs outward from where it was dripped and bends with the reversal" {
  set_time_limit(120s)
  is_reversed = each(false, true)
  tab = open_booth()
  if is_reversed { tab.click("Reverse") }
  hold_steady(tab)
  wait(1s)
  pour(tab, 0.3, 0, 1s)
  draw(tab, after: 2s)
  expect is_red(color(tab, 0.3, 0)) and is_paper(color(tab, 0.2, 0))

  // A card that turns clockwise leaves the ray behind it, which is up the screen.
  lag = if is_reversed { 0.12 } else { -0.12 }
  expect is_red(color(tab, 0.6, lag * 0.6)) and is_paper(color(tab, 0.6, -lag))
}

test "paint is seen on its way down from the bottle, as a drop or as a thread" {
  set_time_limit(120s)
  tab = open_booth()
  tab.click(each("Drops", "Stream"))
  tab.click("Slow")
  tab.resize(720, 1800)
  point_at(tab, 0, 0.5)
  draw(tab)
  expect not is_red(color(tab, 0.02, 0.45))

  tab.pointer_down()
  draw(tab, after: 130ms)
  expect is_red(color(tab, 0.02, 0.45))
}

// In the steady view, droplets from one ray all cross the bowl's floor along the same curve.
// They're small and quick, so whether a frame catches one at these places depends on the test's
// timing.
fn shows_droplet(tab: BrowserTab) -> Bool {
  [-0.2, -0.24, -0.28, -0.32].any(y => is_bluish(color(tab, 1.02, y)))
}

test "droplets are seen flying from the rim" {
  set_time_limit(120s)
  tab = open_booth()
  tab.click("Blue")
  hold_steady(tab)
  draw(tab)
  expect not shows_droplet(tab)

  pour(tab, 0.93, 0, 1s)
  expect draw_until(tab, () => shows_droplet(tab))
}

test "paint that flies off the card stains the guard" {
  set_time_limit(120s)
  tab = open_booth()
  draw(tab)
  expect count_around(tab, 1.22, is_bluish) == 0
  tab.click("Blue")
  pour(tab, 0.85, 0, 2s)
  draw(tab, after: 1s)
  expect count_around(tab, 1.22, is_bluish) >= 3
}

test "a drop that misses the card stains the guard where it falls" {
  set_time_limit(120s)
  tab = open_booth()
  pour(tab, 0, 1.25)
  draw(tab)
  expect is_red(color(tab, 0, 1.25)) and is_tin(color(tab, 0, -1.25))
}

test "the steady view turns the guard's stains along with the card" {
  set_time_limit(120s)
  tab = open_booth()
  stop(tab)
  pour(tab, 0, 1.25)
  hold_steady(tab)
  draw(tab)
  expect not is_red(color(tab, 0, 1.25))

  pour(tab, -1.25, 0)
  draw(tab)
  expect is_red(color(tab, -1.25, 0))
}

test "fading the dry paint leaves only what's wet in color, even while the world is paused" {
  set_time_limit(180s)
  tab = open_booth()
  tab.click("Steady view")
  pour(tab, 0, 0)
  tab.click("Blue")
  tab.type("Speed", "90")
  wait(1s)
  pour(tab, 0.6, 0)
  draw(tab, after: 4s)
  tab.click("Paused")
  expect is_blue(color(tab, 0.6, 0))

  tab.click("Fade dry paint")
  draw(tab)
  ghost = color(tab, 0.6, 0)
  expect is_red(color(tab, 0, 0)) and 170 < ghost.b <= ghost.r < 225
}

test "dried paint stays where it's seen while the card is reversed" {
  set_time_limit(180s)
  tab = open_booth()
  tab.click("Steady view")
  tab.type("Speed", "90")
  wait(1s)
  pour(tab, 0.6, 0)
  draw(tab, after: 6s)
  expect counts(tab)[0].wet == 0

  // These places cross the drop and its rays, and reach the bare paper on both sides.
  across = List.filled_by(24, k => (0.6 + F64(k / 8) * 0.06, F64(k % 8 - 5) * 0.03))
  before = across.map(((x, y)) => color(tab, x, y))
  expect before.any(is_red) and before.any(is_paper)

  tab.click("Reverse")
  draw(tab, after: 3s)
  expect across.map(((x, y)) => color(tab, x, y)) == before
}

// New cards and the attendant.

test "a new card is clean, the guard is rinsed, and the old card is laid in the corner" {
  set_time_limit(120s)
  tab = open_booth()
  pour(tab, 0, 1.25)
  pour(tab, 0, 0, 1s)
  draw(tab)
  expect not is_red(color(tab, -1.2, -1.2))

  tab.click("New black card")
  draw(tab, after: 1200ms)
  expect is_black(color(tab, 0, 0)) and is_tin(color(tab, 0, 1.25))
  expect tab.is_visible("Nothing has been poured on this card.")

  // Cards are laid a little askew, and this is where the middle of the first one comes to rest.
  expect is_red(color(tab, -1.22, -1.214)) and is_paper(color(tab, -1.38, -1.214))
}

test "the page opens on the attendant's painting, and a press takes the bottle over" {
  set_time_limit(120s)
  tab = open_booth(is_attended: true)
  draw(tab)
  expect tab.is_checked("Let the attendant paint") and count_around(tab, 0.24, is_paper) == 0
  expect remark(tab) == "Later paint follows the tracks that are still wet."
  expect controls(tab).color == "Yellow"

  pour(tab, 0.8, 0)
  expect not tab.is_checked("Let the attendant paint")
  expect remark(tab) == invitation

  tab.click("Let the attendant paint")
  wait(200ms)
  expect remark(tab).contains("each reversal crosses the last rays")
}

test "a new card sends the attendant away, and lays the attendant's card on the counter" {
  set_time_limit(240s)
  tab = open_booth(is_attended: true)
  if each(false, true) { tab.press("p") }
  tab.click("New black card")
  wait(100ms)
  expect not tab.is_checked("Let the attendant paint")
  tab.click("Album")
  wait(100ms)
  expect tab.texts(css("#counter small")) == ["The attendant's"]
}

// Each time that the attendant is called back, it lays down the last card and begins another. Its
// fourth is black, and goes on the first pile, where it only shows around the viewer's.
test "the viewer's card is drawn on top of an attendant's that's laid on its pile" {
  set_time_limit(240s)
  tab = open_booth()
  pour(tab, 0, 0, 1s)
  for _ in 0..5 {
    tab.click("Let the attendant paint")
    wait(2800ms)
    tab.click("Let the attendant paint")
    wait(100ms)
  }

  draw(tab, after: 100ms)
  expect is_red(color(tab, -1.22, -1.214)) and is_paper(color(tab, -1.38, -1.214))
}

test "the browser asks before a reload only once the viewer has painted a card" {
  set_time_limit(120s)
  (x, has_new_card, asks) =
    each((0.3, false, true), (0.3, true, true), (1.25, false, false), (1.25, true, false))
  tab = open_booth()
  pour(tab, x, 0)
  if has_new_card { tab.click("New white card") }
  wait(100ms)
  tab.reload()
  expect tab.browser_messages() == if asks { ["Leave site?"] } else { [] }
}

test "the browser doesn't ask about the attendant's cards, whether they're finished or not" {
  set_time_limit(240s)
  tab = open_booth(is_attended: true)
  tab.click("Let the attendant paint")
  wait(100ms)

  // An attendant who's called back lays the last card on the counter, and begins another.
  tab.click("Let the attendant paint")
  draw(tab, after: 2s)
  expect not is_paper(color(tab, -1.22, -1.16))

  // Its paper shows between the rays, wherever those have run.
  around = List.filled_by(24, k => F64(k) * math.tau / 24.0)
  expect around.any(at => is_paper(color(tab, -1.22 + at.cos() * 0.16, -1.214 + at.sin() * 0.16)))
  tab.reload()
  expect tab.browser_messages().is_empty()
}

// With no GPU.

test "a browser with no GPU is told what it needs" {
  tab = open_tab("/")
  expect tab.is_visible("This page needs WebGPU.")
}

test "the painting outlasts losing the GPU" {
  set_time_limit(120s)
  tab = open_booth()
  pour(tab, 0, 0)
  tab.lose_gpu(missing_for: 3s)
  wait(2500ms)
  expect tab.is_visible("This page needs WebGPU.")
  draw(tab, after: 2s)
  expect is_red(color(tab, 0, 0)) and not tab.is_visible("This page needs WebGPU.")
}

test "a press while the GPU is away doesn't drip when it comes back" {
  set_time_limit(120s)
  tab = open_booth()
  tab.lose_gpu(missing_for: 3s)
  wait(2500ms)
  pour(tab, 0, 0.6)
  wait(2s)
  expect not tab.is_visible("This page needs WebGPU.")
  expect tab.is_visible("Nothing has been poured on this card.")
}

// The attendant would leave if the press counted.
test "no kind of press is saved up while there's no GPU, even before the world has begun" {
  set_time_limit(240s)
  tab = open_booth(is_attended: true)
  tab.lose_gpu(missing_for: 3s)
  has_begun = each(false, true)
  if not has_begun { reload(tab) }
  wait(2500ms)
  expect tab.is_visible("This page needs WebGPU.")

  if each(true, false) { pour(tab, 0, 0.6) } else { tab.press_in(css("canvas"), "space") }
  wait(2s)
  expect not tab.is_visible("This page needs WebGPU.")
  expect tab.is_checked("Let the attendant paint")
}

test "a stream that's moved while the GPU is away goes on from where the bottle then is" {
  set_time_limit(120s)
  tab = open_booth()
  tab.click("Stream")
  stop(tab)
  point_at(tab, -0.6, 0)
  tab.pointer_down()
  wait(500ms)
  tab.lose_gpu(missing_for: 1s)
  wait(100ms)
  point_at(tab, 0.6, 0)
  wait(2500ms)
  tab.pointer_up()
  point_away(tab)
  draw(tab, after: 100ms)
  expect is_red(color(tab, -0.6, 0)) and is_red(color(tab, 0.6, 0))
  expect [-0.29, -0.15, 0.0, 0.15, 0.29].all(x => is_paper(color(tab, x, 0)))
}
