import test_tabs { BrowserTab, css, wait }
import ../helpers {
  color_in, counts, hold_steady, is_black, is_blue, is_paper, is_red, keep, kept_notice, listed,
  open_album, open_booth, point_at, pour, skip, stop,
}

with test_tabs

const large = ".overleaf canvas"

// Each row of the counts in the panel, or in some other part of the page.
fn rows(tab: BrowserTab, part: Str = ".panel") -> List<Text> { tab.texts(css("{part} tbody tr")) }

// Pauses, and waits for the table to catch up.
fn pause(tab: BrowserTab) {
  tab.click("Paused")
  skip(tab, 300ms)
}

test "an empty album says how to fill it, and opens with no GPU" {
  tab = test_tabs.open_tab("/")
  tab.click("Album")
  expect tab.texts(css("#places")) == ["0 of 12"]
  expect tab.has_text(css("#kept"), "Nothing has been kept yet.")
  tab.press("escape")
  expect not tab.is_visible(css(".album")) and tab.is_focused("Album")
}

test "kept cards outlast a reload, and are listed newest first with their pictures and counts" {
  set_time_limit(240s)
  tab = open_booth()
  hold_steady(tab)
  stop(tab)
  pour(tab, 0.5, 0)
  pause(tab)
  first_rows = rows(tab)
  expect keep(tab) == kept_notice

  tab.click("New black card")
  tab.click("Full speed")
  tab.click("Blue")
  tab.click("Reverse")
  tab.type("Speed", "30")
  pour(tab, 0, 0)
  expect keep(tab) == kept_notice

  tab.reload()
  skip(tab, 100ms)
  open_album(tab)
  expect listed(tab) == ["30 rpm, counterclockwise", "Stopped"]
  expect tab.texts(css("#kept small")) == ["Mar 1, 2027, 9:00 AM", "Mar 1, 2027, 9:00 AM"]
  newest = "#kept li:first-child canvas"
  expect is_blue(color_in(tab, newest, 0, 0)) and is_black(color_in(tab, newest, 0.5, 0))

  tab.click("See card 2")
  expect is_red(color_in(tab, large, 0.5, 0)) and is_paper(color_in(tab, large, -0.5, 0))
  expect rows(tab, ".overleaf") == first_rows and first_rows.size == 1
}

test "the world waits while the album is open, and then goes on at its pace" {
  set_time_limit(120s)
  tab = open_booth()
  tab.click("Stream")
  tab.set_gpu_drawing(false)
  point_at(tab, 0.3, 0)
  tab.pointer_down()
  wait(500ms)
  tab.press("a")
  tab.pointer_up()
  before = counts(tab, 1)
  wait(10s)
  expect counts(tab, 1) == before

  // Ten more seconds would have dried most of it. The squeeze ended while the album was open.
  tab.click("Close")
  wait(300ms)
  (wet, dry, _, poured) = counts(tab, 1)
  expect before.1 < dry < wet / 4
  wait(500ms)
  expect counts(tab, 1).1 > dry and counts(tab, 1).3 == poured
  expect tab.texts(css("[aria-label=Pace] [aria-pressed=true]")) == ["Full speed"]
}

test "two tabs share the album, and one that's open shows the other's new card" {
  set_time_limit(240s)
  (one, other) = (open_booth(), open_booth())
  other.type("Speed", "12")
  for tab in [one, other] { pour(tab, 0.3, 0) }
  expect keep(one) == kept_notice
  open_album(one)
  expect listed(one) == ["48 rpm, clockwise"]
  expect keep(other) == kept_notice
  expect listed(one) == ["12 rpm, clockwise", "48 rpm, clockwise"]

  for tab in [one, other] {
    tab.reload()
    open_album(tab)
    expect listed(tab) == ["12 rpm, clockwise", "48 rpm, clockwise"]
  }
}

test "the album's pictures are drawn once the GPU is back" {
  set_time_limit(120s)
  tab = open_booth()
  pour(tab, 0, 0)
  tab.lose_gpu(missing_for: 3s)
  expect keep(tab) == kept_notice
  open_album(tab)
  expect tab.is_visible("The pictures need WebGPU.")
  wait(5s)
  expect is_red(color_in(tab, "#kept canvas", 0, 0))
  expect not tab.is_visible("The pictures need WebGPU.")
}
