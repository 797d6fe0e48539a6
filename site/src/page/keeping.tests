import test_tabs { css, wait }
import ../helpers/album_steps { full_notice, keep, kept_notice, no_paint_notice, notice }
import ../helpers/booth { open_booth, point_at, pour }
import ../helpers/readings { counts }

with test_tabs

test "a card is only kept once some paint has landed on it" {
  set_time_limit(240s)
  tab = open_booth()
  expect keep(tab) == no_paint_notice
  pour(tab, 0, 1.25)
  expect keep(tab) == no_paint_notice

  tab.click("Slow")
  point_at(tab, 0, 0)
  tab.pointer_down()
  wait(100ms)
  tab.pointer_up()
  expect keep(tab) == no_paint_notice

  wait(500ms)
  tab.click("Keep")
  wait(100ms)
  expect notice(tab) == kept_notice
}

test "a page that has never had a GPU has nothing to keep, and can be left" {
  tab = test_tabs.open_tab("/")
  tab.press("k")
  expect notice(tab) == no_paint_notice
  tab.reload()
  expect tab.browser_messages().is_empty()
}

test "the attendant goes on painting while its card is kept" {
  set_time_limit(240s)
  tab = open_booth(is_attended: true)
  expect keep(tab) == kept_notice
  before = counts(tab)[0]
  wait(500ms)
  expect tab.is_checked("Let the attendant paint") and counts(tab)[0] != before
}

// The card is the attendant's, so there's nothing else to ask about.
test "until a card is stored, the page doesn't say so and the browser asks before leaving" {
  set_time_limit(240s)
  tab = open_booth(is_attended: true)
  tab.press("k")
  is_stored = each(false, true)
  wait(if is_stored { 100ms } else { 10ms })
  expect notice(tab) == if is_stored { kept_notice } else { "" }
  tab.reload()
  expect tab.browser_messages() == if is_stored { [] } else { ["Leave site?"] }
}

test "when the browser's storage is full, Keep says that it failed and the painting goes on" {
  set_time_limit(240s)
  tab = open_booth()
  pour(tab, 0.3, 0)
  tab.set_storage_full(true)
  expect keep(tab) == "Keeping failed: the browser couldn't store this card."
  before = counts(tab)[0]
  wait(500ms)
  expect counts(tab)[0].dry > before.dry

  tab.set_storage_full(false)
  expect keep(tab) == kept_notice
}

test "a K that's held down keeps one card" {
  set_time_limit(240s)
  tab = open_booth()
  pour(tab, 0.3, 0)
  tab.key_down("k")
  for _ in 0..3 { tab.key_repeat("k") }
  tab.key_up("k")
  wait(300ms)
  expect tab.count(css(".toast")) == 1
}

// Each tab asks for its cards in the same frame as the other.
test "two tabs that keep cards at once fill just the twelve places" {
  set_time_limit(960s)
  tabs = [open_booth(), open_booth()]
  for tab in tabs { pour(tab, 0.3, 0) }

  for _ in 0..11 { expect keep(tabs[0]) == kept_notice }
  for tab in tabs { tab.press("k") }
  wait(100ms)
  expect tabs.map(notice).sorted() == [kept_notice, full_notice]
}
