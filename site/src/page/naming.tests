import test_tabs { BrowserTab, becomes_true, css, wait }
import ../helpers/album_steps {
  answer, color_in, keep, kept_notice, listed, name_card, notice, open_album, put_back,
  reload_album, remove_card, save_name,
}
import ../helpers/booth { is_blue, is_red, open_booth, pour }
import ../helpers/readings { Controls, controls }

with test_tabs

const caption = "48 rpm, clockwise Mar 1, 2027, 9:00 AM"

// The name of each kept card that's listed, or "" if it has none.
fn names(tab: BrowserTab) -> List<Text> {
  List.filled_by(tab.count(css("#kept li")), k => {
    tab.texts(css("#kept li:nth-child({k + 1}) .name")).join("")
  })
}

fn large_name(tab: BrowserTab) -> List<Text> { tab.texts(css(".overleaf .name")) }

// A tab whose album is open, with this many copies of a card.
fn album_of(cards: Int) -> BrowserTab {
  tab = open_booth()
  pour(tab, 0, 0)
  for _ in 0..cards { expect keep(tab) == kept_notice }
  open_album(tab)
  tab
}

test "a name is shown with its own card, in the list, large and compared, and after a reload" {
  set_time_limit(480s)
  tab = open_booth()
  pour(tab, 0, 0)
  expect keep(tab) == kept_notice
  tab.click("New white card")
  tab.click("Blue")
  pour(tab, 0, 0)
  expect keep(tab) == kept_notice
  open_album(tab)
  name_card(tab, 2, "First try")

  tiles = ["{caption} Compare", "First try {caption} Compare"]
  expect tab.texts(css("#kept li")) == tiles
  reload_album(tab)
  expect tab.texts(css("#kept li")) == tiles
  expect is_red(color_in(tab, "#kept li:has(.name) canvas", 0, 0))

  tab.click("See card 2")
  expect tab.texts(css(".overleaf > header > :not(button)")).sorted()
    == ["48 rpm, clockwise", "First try", "Kept Mar 1, 2027, 9:00 AM"]
  expect tab.value("Name") == "First try"
  tab.click("Back")
  for nth in [1, 2] { tab.click("Compare card {nth}") }
  tab.click("Compare these two")
  expect tab.texts(css("figcaption")) == [caption, "First try {caption}"]
  expect is_blue(color_in(tab, "figure:nth-child(1) canvas", 0, 0))
  expect is_red(color_in(tab, "figure:nth-child(2) canvas", 0, 0))
}

test "a name can be changed, refused and taken away" {
  set_time_limit(480s)
  tab = album_of(1)
  name_card(tab, 1, "First try")
  tab.click("See card 1")
  save_name(tab, "  Fast & <b>wet</b>  ")
  expect large_name(tab) == ["Fast & <b>wet</b>"] and tab.value("Name") == "Fast & <b>wet</b>"

  save_name(tab, "W".repeat(41))
  expect tab.texts(css(".naming [role=alert]")) == ["A name can have up to 40 characters."]
  expect large_name(tab) == ["Fast & <b>wet</b>"] and tab.value("Name") == "W".repeat(41)

  save_name(tab, "   ")
  expect large_name(tab).is_empty() and not tab.is_visible(css(".naming [role=alert]"))
  reload_album(tab)
  expect names(tab) == [""]
}

// A test reads a run of spaces as one, so this goes by their width.
test "the spaces inside a name are all shown" {
  set_time_limit(480s)
  tab = album_of(2)
  name_card(tab, 1, "a b")
  name_card(tab, 2, "a     b")
  boxes = tab.bounding_boxes(css("#kept .name"))
  expect boxes[1].width > boxes[0].width + 10
}

test "a name that fails to be stored is never shown, and can be tried again" {
  set_time_limit(480s)
  tab = album_of(1)
  tab.click("See card 1")
  save_name(tab, "Old")
  tab.set_storage_full(true)
  save_name(tab, "New")
  expect notice(tab) == "Naming failed: the browser couldn't store this name."
  expect large_name(tab) == ["Old"] and names(tab) == ["Old"]

  tab.set_storage_full(false)
  tab.click("Save name")
  expect large_name(tab) == ["New"]
}

test "Escape drops what was typed wherever the focus is, and only then leaves the card" {
  set_time_limit(480s)
  tab = album_of(1)
  tab.click("See card 1")
  save_name(tab, "Fast & <b>wet</b>")
  for focused in ["Name", "Save name", "Back", css(".overleaf canvas")] {
    tab.type("Name", "Oops")
    if focused == css(".overleaf canvas") { tab.click(focused) } else { tab.focus(focused) }
    tab.press("escape")
    expect large_name(tab) == ["Fast & <b>wet</b>"] and tab.value("Name") == "Fast & <b>wet</b>"
  }

  tab.press("escape")
  expect not tab.is_visible(css(".overleaf")) and names(tab) == ["Fast & <b>wet</b>"]
}

// Most of this name's characters are shortcuts in the booth.
test "the keyboard alone can name a card, without working the booth" {
  set_time_limit(480s)
  tab = album_of(1)
  for key in ["tab", "enter"] { tab.press(key) }
  for _ in 0..5 { tab.press("tab") }
  expect tab.is_focused("Name")
  for key in "d a r k space s p o t s space 2 enter escape escape".split(' ') { tab.press(key) }
  wait(200ms)
  expect not tab.is_visible(css(".album"))
  expect controls(tab) == Controls {}
  open_album(tab)
  expect names(tab) == ["dark spots 2"]
}

// Each name lies within its own part of the page, and over none of these pictures and captions.
fn expect_room(tab: BrowserTab, parts: Str, others: Str) {
  for scrolled in ["html", ".album", ".name"] {
    expect not tab.overflows_horizontally(css(scrolled))
  }

  boxes = tab.bounding_boxes(css(parts))
  shown = tab.bounding_boxes(css("{parts} .name"))
  expect shown.size == boxes.size > 0
  for k, name in shown {
    expect 0 <= boxes[k].x <= name.x and name.x + name.width <= boxes[k].x + boxes[k].width <= 390
    expect not tab.bounding_boxes(css(others)).any(other => other.overlaps(name))
  }
}

test "on a phone the longest names crowd nothing out, and a refusal is in view" {
  set_time_limit(480s)
  forty = "W".repeat(40)
  tab = album_of(2)
  tab.resize(390, 844)
  pictures = tab.bounding_boxes(css("#kept canvas"))
  for nth in [1, 2] { name_card(tab, nth, forty) }
  expect names(tab) == [forty, forty] and tab.bounding_boxes(css("#kept canvas")) == pictures
  expect_room(tab, "#kept li", "#kept :is(canvas, strong, small, label)")

  tab.click("See card 1")
  save_name(tab, "{forty}W")
  expect large_name(tab) == [forty]
  expect_room(tab, ".overleaf > header", ".overleaf :is(canvas, h2, p, button)")
  for box in tab.bounding_boxes(css(".naming :is([role=alert], input, button)")) {
    expect box.x + box.width <= 390 and box.y + box.height <= 844
  }

  tab.click("Back")
  for nth in [1, 2] { tab.click("Compare card {nth}") }
  tab.click("Compare these two")
  expect tab.texts(css("figure .name")) == [forty, forty]
  expect_room(tab, "figure", ".both :is(canvas, strong, small, table)")
}

test "two tabs that name cards at once both show both names" {
  set_time_limit(480s)
  (one, other) = (album_of(2), open_booth())
  open_album(other)
  for (tab, nth, name) in [(one, 2, "Left"), (other, 1, "Right")] {
    tab.click("See card {nth}")
    tab.type("Name", name)
  }

  for tab in [one, other] { tab.press("enter") }
  for tab in [one, other] {
    tab.click("Back")
    expect names(tab) == ["Right", "Left"]
  }

  // The field follows the other tab's name, unless something has been typed in it.
  one.click("See card 1")
  name_card(other, 1, "Theirs")
  expect one.value("Name") == "Theirs"
  one.type("Name", "Mine")
  name_card(other, 1, "")
  expect large_name(one).is_empty() and one.value("Name") == "Mine"
  one.press("enter")
  expect names(other) == ["Mine", "Left"]
}

test "what's typed stays with its card while another tab keeps and removes cards" {
  set_time_limit(480s)
  (one, other) = (album_of(1), album_of(1))
  one.click("See card 1")
  one.type("Name", "Second")
  other.click("Close")
  expect keep(other) == kept_notice
  one.press("enter")
  expect names(one) == ["", "Second", ""]

  one.type("Name", "Gone")
  open_album(other)
  remove_card(other, 2)
  expect not one.is_visible(css(".overleaf")) and names(one) == ["", ""]
  one.click("See card 2")
  expect one.value("Name") == ""
}

test "a copy of a named card has no name, and nor has a card that takes its place" {
  set_time_limit(480s)
  tab = album_of(1)
  name_card(tab, 1, "Sunrise")
  put_back(tab, 1)
  expect keep(tab) == kept_notice
  open_album(tab)
  expect names(tab) == ["", "Sunrise"]

  for _ in 0..2 { remove_card(tab, 1) }
  tab.click("Close")
  expect keep(tab) == kept_notice
  open_album(tab)
  expect names(tab) == [""]
}

// A tab that's closed partway through a removal leaves the name behind.
test "a name is removed with its card, and one that's left behind never turns up" {
  set_time_limit(480s)
  tab = album_of(0)
  tab.store_file("names/album/1_removed", "Left behind".bytes)
  tab.store_file("album/2_damaged", "not a card".bytes)
  tab.store_file("names/album/2_damaged", [0xff])
  expect becomes_true(1s, () => listed(tab) == ["Unreadable"]) and names(tab) == [""]
  tab.store_file("names/album/2_damaged", "Lost".bytes)
  expect becomes_true(1s, () => names(tab) == ["Lost"])
  tab.click("Remove card 1")
  answer(tab, "Remove it")
  expect tab.stored_file("names/album/2_damaged") is none

  tab.click("Close")
  expect keep(tab) == kept_notice
  open_album(tab)
  expect names(tab) == [""]
}
