import test_tabs { BrowserTab, css, wait }
import ../helpers/album_steps { color_in, keep, kept_notice, listed, open_album, save_name }
import ../helpers/booth { hold_steady, is_blue, is_paper, is_red, open_booth, pour, stop }
import ../helpers/png { Pixels, read_png }
import ../helpers/readings { counts }

with test_tabs

// Presses Save picture for a card that has no name, and reads the file.
fn saved(tab: BrowserTab) -> Pixels {
  tab.click("Save picture")
  wait(100ms)
  [file] = tab.downloads() else panic("there should be one download")
  expect file.name == "spin-painting.png"
  read_png(file.body)
}

// The drop is left to dry, so that fading would show.
test "a saved picture is a PNG that the card fills, upright and unfaded, with clear corners" {
  set_time_limit(480s)
  tab = open_booth()
  stop(tab)
  hold_steady(tab)
  tab.click("Blue")
  pour(tab, 0.5, 0)
  tab.click("Steady view")
  tab.type("Speed", "90")
  wait(8s)
  expect counts(tab)[0].wet == 0 and keep(tab) == kept_notice

  tab.click("Fade dry paint")
  open_album(tab)
  tab.click("See card 1")
  picture = saved(tab)
  expect is_blue(picture.at(768, 512)) and is_paper(picture.at(256, 512))
  for (x, y) in [(0, 0), (1023, 0), (0, 1023), (1023, 1023), (140, 140)] {
    expect picture.at(x, y).a == 0
  }

  for (x, y) in [(1, 512), (1022, 512), (512, 1), (512, 1022), (160, 160)] {
    expect picture.at(x, y).a == 255
  }
}

test "the counter's cards are listed after the kept ones, and a covered one can only be seen and saved" {
  set_time_limit(480s)
  tab = open_booth()
  stop(tab)
  hold_steady(tab)
  tab.click("Blue")
  pour(tab, 0.5, 0)
  expect keep(tab) == kept_notice
  tab.click("Red")
  for _ in 0..4 {
    tab.click("New white card")
    pour(tab, 0, 0)
  }

  tab.click("New white card")
  open_album(tab)
  expect listed(tab) == ["Stopped"] and tab.count(css("#kept ~ #counter li")) == 5
  expect is_red(color_in(tab, "#counter li:first-child canvas", 0, 0))

  tab.click("See counter card 5")
  expect is_blue(color_in(tab, ".overleaf canvas", 0.5, 0))
  expect tab.texts(css(".overleaf button:not(.toast *)")) == ["Back", "Save picture"]
  picture = saved(tab)
  expect is_blue(picture.at(768, 512)) and is_paper(picture.at(256, 512))
}

test "a named card's picture is saved under its name, and any other as spin-painting.png" {
  set_time_limit(480s)
  tab = open_booth()
  pour(tab, 0, 0)
  for _ in 0..2 { expect keep(tab) == kept_notice }
  tab.click("New white card")
  open_album(tab)
  tab.click("See card 1")
  save_name(tab, "Red/blue: 90?")
  tab.type("Name", "Not saved")
  expect tab.texts(css(".overleaf .name")) == ["Red/blue: 90?"]
  for next in ["See card 2", "See counter card 1"] {
    for step in ["Save picture", "Back", next] { tab.click(step) }
  }

  expect tab.count(css(".overleaf input")) == 0
  tab.click("Save picture")
  wait(100ms)
  expect tab.downloads().map(file => file.name)
    == ["Red-blue- 90-.png", "spin-painting.png", "spin-painting.png"]
  expect tab.texts(css("#kept .name")) == ["Red/blue: 90?"]
}

test "a very long name is cut short in its picture's file, and not in the album" {
  set_time_limit(240s)
  tab = open_booth()
  pour(tab, 0, 0)
  expect keep(tab) == kept_notice
  open_album(tab)
  tab.click("See card 1")
  save_name(tab, "🇳🇿".repeat(31))
  tab.click("Save picture")
  wait(100ms)
  expect tab.downloads().map(file => file.name) == ["🇳🇿".repeat(25) + ".png"]
  expect tab.texts(css(".overleaf .name")) == ["🇳🇿".repeat(31)]
}
