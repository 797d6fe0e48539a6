import test_tabs { BrowserTab, TestColor, css, open_blank_tab, wait }

with test_tabs

// A small window and a low frame rate keep the software GPU quick.
fn open_booth() -> BrowserTab {
  tab = open_blank_tab()
  tab.add_gpu()
  tab.resize(400, 300)
  tab.set_frame_rate(30)
  tab.visit("/")
  wait(100ms)
  tab
}

// Turns card radii from the spindle into the canvas's pixels. The bowl and its margin are 2.93
// radii across.
fn pixel_of(tab: BrowserTab, x: F64, y: F64) -> (F64, F64) {
  box = tab.bounding_box(css("canvas"))
  scale = min(box.width, box.height) / 2.93
  (box.width / 2.0 + x * scale, box.height / 2.0 + y * scale)
}

fn color(tab: BrowserTab, x: F64, y: F64) -> TestColor {
  (left, top) = pixel_of(tab, x, y)
  tab.color_at(css("canvas"), left, top)
}

fn point_at(tab: BrowserTab, x: F64, y: F64) {
  (left, top) = pixel_of(tab, x, y)
  tab.point_at(css("canvas"), left, top)
}

fn is_paper(seen: TestColor) -> Bool { seen.r > 225 and seen.g > 220 and seen.b > 205 }
fn is_red(seen: TestColor) -> Bool { seen.r > 150 and seen.g < 80 and seen.b < 120 }
fn is_tin(seen: TestColor) -> Bool { 60 < seen.r < seen.b < seen.r + 30 < 220 }

test "a clean card lies in a tin bowl with a red lip, and a press drips paint on it" {
  tab = open_booth()
  expect is_paper(color(tab, 0, 0)) and is_paper(color(tab, 0.95, 0))
  expect is_tin(color(tab, 0, -1.25)) and is_red(color(tab, 1.4, 0))

  point_at(tab, 0, 0)
  tab.pointer_down()
  wait(100ms)
  expect is_red(color(tab, 0, 0)) and is_paper(color(tab, 0.2, 0))
}

test "a browser with no GPU is told what it needs" {
  tab = test_tabs.open_tab("/")
  expect tab.is_visible("This page needs WebGPU.")
}
