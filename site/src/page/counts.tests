import test_tabs { css, wait }
import ../helpers/booth { open_booth, pour }
import ../helpers/readings { counts }

with test_tabs

test "the table says where each color has got to, and its rows add up" {
  set_time_limit(120s)
  tab = open_booth()
  expect tab.is_visible("Nothing has been poured on this card.")
  pour(tab, 0, 0)
  tab.click("Blue")
  pour(tab, 0, 1.25)
  wait(500ms)
  expect tab.texts(css(".counts th[scope=col]")) == ["Color", "Wet", "+ Dry", "+ Guard", "= Poured"]
  [red, blue] = counts(tab) else panic("there should be two rows")
  expect red.color == "Red" and blue.color == "Blue"

  // A drop is a dome that's 4,200 specks deep and 7.5 to 9.6 cells in radius.
  expect 370_000 < red.poured < 610_000 and 370_000 < blue.poured < 610_000
  expect red.wet + red.dry == red.poured and red.wet > red.dry > 0 and red.guard == 0
  expect (blue.wet, blue.dry, blue.guard) == (0, 0, blue.poured)
}
