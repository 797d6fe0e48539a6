// How the page's tests open the booth, pour and look. Places are in card radii from the spindle.
//
// The software GPU is slow, so nothing is drawn except by `draw` and `draw_until`. Call one before
// looking at the canvas, which otherwise still shows the last frame that was drawn.
import math
import test_tabs { BrowserTab, TestColor, becomes_true, css, open_blank_tab, wait }

// A small window and a low frame rate keep the software GPU quick. Asking for less motion is what
// opens the page on a clean card.
pub fn open_booth(is_attended: Bool = false) -> BrowserTab {
  tab = open_blank_tab()
  tab.set_reduced_motion(not is_attended)
  tab.add_gpu()
  tab.resize(360, 900)
  tab.set_frame_rate(30)
  tab.visit("/")
  tab.set_gpu_drawing(false)
  wait(100ms)
  tab
}

// Loads the page again, and waits for its world to begin.
pub fn reload(tab: BrowserTab) {
  tab.reload()
  tab.set_gpu_drawing(false)
  wait(100ms)
}

// Lets some time pass unseen, and then draws two frames.
pub fn draw(tab: BrowserTab, after: Duration = 0s) {
  wait(after)
  tab.set_gpu_drawing(true)
  wait(70ms)
  tab.set_gpu_drawing(false)
}

// Draws every frame for up to a second, to catch something that flies by. Returns whether it did.
pub fn draw_until(tab: BrowserTab, is_seen: fn() -> Bool) -> Bool {
  draw(tab)
  tab.set_gpu_drawing(true)
  was_seen = becomes_true(1s, is_seen)
  tab.set_gpu_drawing(false)
  was_seen
}

// What a pointer can be put on. A place on the pad is the shift that it stands for. `span` is how
// many card radii fit across it, which on the stage is the bowl and its margin.
pub table Area | selector: Str   | span: F64 {
  stage        | ".stage canvas" | 2.93
  pad          | ".pad"          | 1.0
}

fn pixel_of(tab: BrowserTab, area: Area, x: F64, y: F64) -> (F64, F64) {
  box = tab.bounding_box(css(area.selector))
  scale = min(box.width, box.height) / area.span
  (box.width / 2.0 + x * scale, box.height / 2.0 + y * scale)
}

pub fn color(tab: BrowserTab, x: F64, y: F64) -> TestColor {
  (left, top) = pixel_of(tab, :stage, x, y)
  tab.color_at(css(Area.stage.selector), left, top)
}

pub fn point_at(tab: BrowserTab, x: F64, y: F64, area: Area = :stage) {
  (left, top) = pixel_of(tab, area, x, y)
  tab.point_at(css(area.selector), left, top)
}

pub fn finger_down(tab: BrowserTab, x: F64, y: F64, area: Area = :stage, finger: Int = 1) {
  (left, top) = pixel_of(tab, area, x, y)
  tab.finger_down(css(area.selector), left, top, finger: finger)
}

pub fn finger_move(tab: BrowserTab, x: F64, y: F64, area: Area = :stage, finger: Int = 1) {
  (left, top) = pixel_of(tab, area, x, y)
  tab.finger_move(css(area.selector), left, top, finger: finger)
}

// Takes the mouse off the stage, and the bottle with it.
pub fn point_away(tab: BrowserTab) { tab.hover(css("h1")) }

// Squeezes the bottle for a while, takes it away, and waits for the last drop to land.
pub fn pour(tab: BrowserTab, x: F64, y: F64, time: Duration = 0s) {
  point_at(tab, x, y)
  tab.pointer_down()
  wait(time)
  tab.pointer_up()
  point_away(tab)
  wait(200ms)
}

pub fn stop(tab: BrowserTab) {
  tab.type("Speed", "0")
  wait(2s)
}

// Turns on the steady view, and waits for the card to come upright.
pub fn hold_steady(tab: BrowserTab) {
  tab.click("Steady view")
  wait(1s)
}

// How many of some places around a circle have this color.
pub fn count_around(tab: BrowserTab, radius: F64, has_color: fn(TestColor) -> Bool) -> Int {
  angles = List.filled_by(24, k => F64(k) * math.tau / 24.0)
  angles.count(angle => has_color(color(tab, angle.cos() * radius, angle.sin() * radius)))
}

pub fn is_paper(seen: TestColor) -> Bool { seen.r > 225 and seen.g > 220 and seen.b > 205 }
pub fn is_red(seen: TestColor) -> Bool { seen.r > seen.g + 110 and seen.r > seen.b + 80 }
pub fn is_tin(seen: TestColor) -> Bool { 60 < seen.r < seen.b < seen.r + 30 < 220 }
pub fn is_blue(seen: TestColor) -> Bool { seen.b > seen.r + 130 and seen.b > seen.g + 60 }
pub fn is_bluish(seen: TestColor) -> Bool { seen.b > seen.r + 60 }
pub fn is_black(seen: TestColor) -> Bool { max(seen.r, max(seen.g, seen.b)) < 55 }

// What another pointer might do while a finger is dragging.
pub type Meddling = tap | slide | hover | click

pub fn meddle(tab: BrowserTab, meddling: Meddling, x: F64, y: F64, area: Area = :stage) {
  if meddling is :tap | :slide {
    finger_down(tab, x, y, area, finger: 2)
    if meddling == :slide { finger_move(tab, x + 0.02, y, area, finger: 2) }
    wait(100ms)
    tab.finger_up(finger: 2)
  } else {
    point_at(tab, x, y, area)
    if meddling == :click { tab.pointer_down() }
    wait(100ms)
    if meddling == :click { tab.pointer_up() }
    point_away(tab)
  }
}
