import test_tabs { css, open_tab }
import ../helpers/readings { Controls, controls }
import ../viewing { Pace }

with test_tabs

test "each shortcut works its control, and the list of them can be opened" {
  tab = open_tab("/")
  for key in ["t", "d", "x", "x", "z", "r", "f", "p"] { tab.press(key) }
  expect controls(tab) == Controls {
    thickness: "Thick",
    spout: "Stream",
    speed: "54 rpm, counterclockwise",
    fades_dry: true,
    pace: "Paused",
  }

  tab.click("Keys")
  expect tab.is_visible("Drops or stream")
  expect tab.has_text(css("dialog"), "Shift with an arrow shifts the card.")
}

test "X and Z stop at the motor's limits, and a stopped card can still be reversed" {
  tab = open_tab("/")
  tab.type("Speed", "87")
  for (key, speed) in [("x", 90), ("x", 90), ("z", 84)] {
    tab.press(key)
    expect controls(tab).speed == "{speed} rpm, clockwise"
  }

  tab.type("Speed", "4")
  for _ in 0..2 {
    tab.press("z")
    expect controls(tab).speed == "Stopped"
  }

  for key in ["r", "x"] { tab.press(key) }
  expect controls(tab).speed == "6 rpm, counterclockwise"
}

test "P goes back to the pace before the pause, whether the key or the button paused it" {
  tab = open_tab("/")
  tab.click("Slow")
  for _ in 0..2 { tab.press("p") }
  expect controls(tab).pace == "Slow"

  tab.click("Paused")
  tab.press("p")
  expect controls(tab).pace == "Slow"

  tab.click("Full speed")
  for _ in 0..2 { tab.press("p") }
  expect controls(tab).pace == "Full speed"
}

// A step is a click on that pace, or else a press of P.
test "P always pauses, or resumes at the last speed that was chosen" (steps: [Pace?; 8]) {
  tab = open_tab("/")
  var speed = Pace.full, is_paused = false
  for step in steps {
    if step is some(pace) {
      tab.click(pace.label)
      is_paused = pace == :paused
      if not is_paused { speed = pace }
    } else {
      tab.press("p")
      is_paused = not is_paused
    }

    expect controls(tab).pace == if is_paused { "Paused" } else { speed.label }
  }
}
