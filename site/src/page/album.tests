import bytes
import crc
import shading { Vec2 }
import test_tabs { BrowserTab, css, wait }
import ../helpers/album_steps {
  answer, color_in, full_notice, keep, kept_notice, listed, no_paint_notice, open_album, put_back,
  reload_album, remove_card,
}
import ../helpers/booth {
  color, count_around, draw, hold_steady, is_black, is_blue, is_paper, is_red, open_booth, point_at,
  pour, reload, stop,
}
import ../helpers/readings { Controls, controls, counts, wait_for_counts }
import ../painting { Dab, Painting }
import ../setup { Setup }
import ../turntable { Turntable }

with test_tabs

const large = ".overleaf canvas"

fn pause(tab: BrowserTab) {
  tab.click("Paused")
  wait_for_counts()
}

test "an empty album says how to fill it, and opens with no GPU" {
  tab = test_tabs.open_tab("/")
  tab.click("Album")
  expect tab.texts(css("#places")) == ["0 of 12"]
  expect tab.has_text(css("#kept"), "Nothing has been kept yet.")
  tab.press("escape")
  expect not tab.is_visible(css(".album")) and tab.is_focused("Album")
}

test "kept cards outlast a reload, and are listed newest first with their pictures and counts" {
  set_time_limit(480s)
  tab = open_booth()
  hold_steady(tab)
  stop(tab)
  pour(tab, 0.5, 0)
  pause(tab)
  first_rows = counts(tab)
  expect keep(tab) == kept_notice

  tab.click("New black card")
  tab.click("Full speed")
  tab.click("Blue")
  tab.click("Reverse")
  tab.type("Speed", "30")
  pour(tab, 0, 0)
  expect keep(tab) == kept_notice

  reload_album(tab)
  expect listed(tab) == ["30 rpm, counterclockwise", "Stopped"]
  expect tab.texts(css("#kept small")) == ["Mar 1, 2027, 9:00 AM", "Mar 1, 2027, 9:00 AM"]
  newest = "#kept li:first-child canvas"
  expect is_blue(color_in(tab, newest, 0, 0)) and is_black(color_in(tab, newest, 0.5, 0))

  tab.click("See card 2")
  expect is_red(color_in(tab, large, 0.5, 0)) and is_paper(color_in(tab, large, -0.5, 0))
  expect counts(tab, :large) == first_rows and first_rows.size == 1
}

test "the world waits while the album is open, and then goes on at its pace" {
  set_time_limit(240s)
  tab = open_booth()
  tab.click("Stream")
  point_at(tab, 0.3, 0)
  tab.pointer_down()
  wait(500ms)
  tab.press("a")
  tab.pointer_up()
  before = counts(tab)[0]
  wait(10s)
  expect counts(tab)[0] == before

  // Ten more seconds would have dried most of it. The squeeze ended while the album was open.
  tab.click("Close")
  wait(300ms)
  after = counts(tab)[0]
  expect before.dry < after.dry < after.wet / 4
  wait(500ms)
  expect counts(tab)[0].dry > after.dry and counts(tab)[0].poured == after.poured
  expect controls(tab).pace == "Full speed"
}

test "a drop that's in the air stays there while the album is open, and lands afterward" {
  set_time_limit(240s)
  tab = open_booth()
  tab.click("Slow")

  // At this pace a drop takes half a second to fall.
  pour(tab, 0, 0)
  open_album(tab)
  wait(3s)
  tab.click("Close")
  expect controls(tab).pace == "Slow" and keep(tab) == no_paint_notice

  wait(900ms)
  [red] = counts(tab) else panic("there should be one row")
  expect red.wet + red.dry == red.poured > 0
}

test "two tabs share the album, and one that's open shows the other's new card" {
  set_time_limit(480s)
  (one, other) = (open_booth(), open_booth())
  other.type("Speed", "12")
  for tab in [one, other] { pour(tab, 0.3, 0) }

  expect keep(one) == kept_notice
  open_album(one)
  expect listed(one) == ["48 rpm, clockwise"]
  expect keep(other) == kept_notice
  expect listed(one) == ["12 rpm, clockwise", "48 rpm, clockwise"]

  for tab in [one, other] {
    reload_album(tab)
    expect listed(tab) == ["12 rpm, clockwise", "48 rpm, clockwise"]
  }
}

test "the album's pictures are drawn once the GPU is back" {
  set_time_limit(240s)
  tab = open_booth()
  pour(tab, 0, 0)
  tab.lose_gpu(missing_for: 3s)
  expect keep(tab) == kept_notice
  open_album(tab)
  expect tab.is_visible("The pictures need WebGPU.")
  wait(5s)
  expect is_red(color_in(tab, "#kept canvas", 0, 0))
  expect not tab.is_visible("The pictures need WebGPU.")
}

test "after a reload a card comes back with its paper, layers, counts and turntable" {
  set_time_limit(480s)
  tab = open_booth()
  tab.click("New black card")
  tab.click("Reverse")
  tab.type("Speed", "60")
  for _ in 0..2 { tab.press_in(css(".pad"), "right") }
  tab.click("Steady view")
  wait(4s)
  pour(tab, 0.6, 0)
  draw(tab, after: 12s)
  expect counts(tab)[0].wet == 0

  // The card's middle is now at 0.1, so these cross the red drop and its ray.
  across = List.filled_by(24, k => (0.6 + F64(k / 8) * 0.08, F64(k % 8 - 1) * 0.02))
  red = across.filter(((x, y)) => is_red(color(tab, x, y)))
  tab.click("Blue")
  tab.click("Thick")
  pour(tab, 0.6, 0)
  tab.click("Green")
  pour(tab, 0, -1.25)
  pause(tab)
  draw(tab)
  (seen, kept_rows) = (red.map(((x, y)) => color(tab, x, y)), counts(tab))
  expect seen.any(is_blue) and seen.any(is_red)
  expect keep(tab) == kept_notice

  reload(tab)
  for choice in ["Thick", "Yellow", "Slow", "Steady view"] { tab.click(choice) }
  open_album(tab)
  put_back(tab, 1)
  draw(tab)
  expect not tab.is_visible(css(".album")) and is_black(color(tab, -0.4, 0))
  expect red.map(((x, y)) => color(tab, x, y)) == seen
  green = counts(tab)[1]
  expect counts(tab) == kept_rows and (green.wet, green.dry, green.guard) == (0, 0, green.poured)
  restored = Controls {
    color: "Yellow",
    thickness: "Thick",
    speed: "60 rpm, counterclockwise",
    shift: "10% off center",
    is_steady: true,
    pace: "Paused",
  }

  expect controls(tab) == restored

  tab.press("p")
  expect controls(tab) == Controls { ..restored, pace: "Slow" }
}

test "a stopped card comes back with the direction that it would have turned in" {
  set_time_limit(240s)
  tab = open_booth()
  tab.click("Reverse")
  stop(tab)
  pour(tab, 0.3, 0)
  expect keep(tab) == kept_notice
  reload_album(tab)
  expect listed(tab) == ["Stopped"]

  put_back(tab, 1)
  tab.press("x")
  expect controls(tab).speed == "6 rpm, counterclockwise"
}

// The browser only asks before leaving if one of the cards is the viewer's.
test "the attendant's card comes back as the attendant's, until the viewer drips on it" {
  set_time_limit(480s)
  tab = open_booth(is_attended: true)
  expect keep(tab) == kept_notice
  open_album(tab)
  put_back(tab, 1)
  draw(tab)
  kept_rows = counts(tab)
  expect not tab.is_checked("Let the attendant paint") and count_around(tab, 0.24, is_paper) == 0

  drips = each(false, true)
  tab.click("Full speed")
  if drips { pour(tab, 0.8, 0) }
  wait(300ms)
  expect counts(tab) != kept_rows
  tab.reload()
  expect tab.browser_messages() == if drips { ["Leave site?"] } else { [] }
  open_album(tab)
  tab.click("See card 1")
  expect counts(tab, :large) == kept_rows
}

test "the card that was on the turntable goes to the counter" {
  set_time_limit(480s)
  tab = open_booth()
  pour(tab, 0, 0)
  expect keep(tab) == kept_notice
  tab.click("New white card")
  tab.click("Blue")
  pour(tab, 0, 0, 1s)
  open_album(tab)
  put_back(tab, 1)
  draw(tab)
  expect is_red(color(tab, 0, 0))
  open_album(tab)
  expect tab.texts(css("#counter small")) == ["Yours", "Yours"]
  expect is_blue(color_in(tab, "#counter li:first-child canvas", 0, 0))
}

test "a full album refuses a thirteenth card until one is removed" {
  set_time_limit(480s)
  tab = open_booth()
  pour(tab, 0, 0)
  var speeds = List<Text>()
  for rpm in 1..=12 {
    tab.type("Speed", "{rpm}")
    expect keep(tab) == kept_notice
    speeds.insert(0, "{rpm} rpm, clockwise")
  }

  tab.type("Speed", "13")
  expect keep(tab) == full_notice
  open_album(tab)
  expect listed(tab) == speeds and tab.texts(css("#places")) == ["12 of 12"]

  tab.click("See card 3")
  tab.click("Remove")
  answer(tab, "Cancel")
  expect listed(tab) == speeds
  tab.click("Remove")
  answer(tab, "Remove it")
  _ = speeds.remove(2)
  expect listed(tab) == speeds and not tab.is_visible(css(".overleaf"))

  tab.click("Close")
  expect keep(tab) == kept_notice
  reload_album(tab)
  expect listed(tab) == ["13 rpm, clockwise"] + speeds
}

// Gzip's format, with no compression.
fn in_gzip(plain: [u8]) -> List<u8> {
  var packed: List<u8> = [0x1f, 0x8b, 8, 0, 0, 0, 0, 0, 0, 0xff]
  for block in plain.chunks(0xffff) {
    packed.push(0)
    packed.put_le16(u16(block.size))
    packed.put_le16(~u16(block.size))
    packed.extend(block)
  }

  packed.extend([1, 0, 0, 0xff, 0xff])
  packed.put_le32(crc.crc32(0, plain))
  packed.put_le32(u32(plain.size))
  packed
}

type Damage = cut_short | flipped_bit | emptied | miscounted

// The file of a stopped card with a blue spot on its middle.
fn blue_file(damage: Damage?) -> List<u8> {
  var painting = Painting(1)
  painting.dab(Dab {
    at: Vec2.zero(),
    radius: 0.1,
    depth: 500,
    pigment: :blue,
    body: :thick,
    owner: :viewer,
  })

  var written = painting.to_bytes()
  if damage == :miscounted {
    var total = List<u8>()
    total.put_le32(u32(painting.tally().poured.total()))
    written[written.find_bytes(total) else panic("the count is in there")] ^= 1
  }

  var file = in_gzip(bytes.encode(Kept {
    at: Clock.now(),
    paper: :white,
    rpm: 0,
    is_reversed: false,
    shift: Vec2.zero(),
    turntable: Turntable(Setup { rpm: 0 }),
    painting: written,
  }))

  match damage {
    some(:cut_short) => file.truncate(file.size - 1)
    some(:flipped_bit) => file[file.size / 2] ^= 1
    some(:emptied) => file.clear()
    else => {}
  }

  file
}

test "a damaged card is listed as unreadable and can only be removed, and the others still work" {
  set_time_limit(480s)
  tab = open_booth()
  tab.store_file("album/1_sound", blue_file(none))
  for k, damage in Damage.all { tab.store_file("album/{k + 2}_damaged", blue_file(damage)) }
  reload_album(tab)
  expect listed(tab) == ["Unreadable", "Unreadable", "Unreadable", "Unreadable", "Stopped"]
  expect tab.texts(css("#kept li:first-child :is(button, input)")) == ["Remove"]

  tab.click("Remove card 1")
  answer(tab, "Remove it")
  expect listed(tab).size == 4 and tab.stored_file("album/5_damaged") is none
  put_back(tab, 4)
  draw(tab)
  expect is_blue(color(tab, 0, 0))
}

test "a card that failed to be stored leaves the album as it was" {
  set_time_limit(240s)
  tab = open_booth()
  pour(tab, 0, 0)
  expect keep(tab) == kept_notice
  tab.set_storage_full(true)
  tab.type("Speed", "0")
  expect keep(tab) != kept_notice
  open_album(tab)
  expect listed(tab) == ["48 rpm, clockwise"]
}

test "one card is tried at two speeds, and the two are seen together, even on a phone" {
  set_time_limit(480s)
  tab = open_booth()
  stop(tab)
  for choice in ["Thick", "Stream"] { tab.click(choice) }
  pour(tab, 0, 0, 4s)
  tab.click("Blue")
  pour(tab, 0, 0, 2s)
  pause(tab)
  stopped_rows = counts(tab)
  poured = [stopped_rows[0].poured, stopped_rows[1].poured]
  expect keep(tab) == kept_notice
  for k, rpm in ["30", "90"] {
    open_album(tab)
    put_back(tab, k + 1)
    tab.type("Speed", rpm)
    tab.click("Full speed")
    wait(10s)
    expect keep(tab) == kept_notice
  }

  tab.resize(390, 844)
  open_album(tab)
  expect listed(tab) == ["90 rpm, clockwise", "30 rpm, clockwise", "Stopped"]
  expect tab.is_disabled("Tick two to compare")
  for nth in [3, 2, 1] { tab.click("Compare card {nth}") }
  expect not tab.is_checked("Compare card 3")
  tab.click("Compare these two")
  expect tab.texts(css(".both strong")) == ["30 rpm, clockwise", "90 rpm, clockwise"]
  (slow, fast) = (counts(tab, :left), counts(tab, :right))
  expect slow.map(row => row.poured) == poured and fast.map(row => row.poured) == poured
  expect slow.map(row => row.guard) == [0, 0] and fast[0].guard > 0 and fast[1].guard == 0
  expect is_paper(color_in(tab, "figure:nth-child(1) canvas", 0.4, 0))
  expect is_blue(color_in(tab, "figure:nth-child(2) canvas", 0.4, 0))

  for part in ["html", ".album", ".both", ".both .counts *:has(> table)"] {
    expect not tab.overflows_horizontally(css(part))
  }

  for box in tab.bounding_boxes(css(".both canvas, .both table")) {
    expect box.x >= 0 and box.x + box.width <= 390 and box.y + box.height <= 844 and box.width > 150
  }

  tab.click("Back")
  tab.click("See card 3")
  expect counts(tab, :large) == stopped_rows
}

test "removing a ticked card leaves the other ticks, and the card ticked first is on the left" {
  set_time_limit(480s)
  tab = open_booth()
  pour(tab, 0, 0)
  for rpm in ["10", "20", "30"] {
    tab.type("Speed", rpm)
    expect keep(tab) == kept_notice
  }

  open_album(tab)
  for nth in [1, 2] { tab.click("Compare card {nth}") }
  remove_card(tab, 1)
  expect listed(tab) == ["20 rpm, clockwise", "10 rpm, clockwise"]
  expect tab.is_checked("Compare card 1") and not tab.is_checked("Compare card 2")
  expect tab.is_disabled("Tick two to compare")

  tab.click("Compare card 2")
  tab.click("Compare these two")
  expect tab.texts(css(".both strong")) == ["20 rpm, clockwise", "10 rpm, clockwise"]
  boxes = tab.bounding_boxes(css(".both strong"))
  expect boxes[0].x < boxes[1].x
}

test "at 1280 by 720 the album's buttons and all six rows of the table are in view" {
  set_time_limit(240s)
  tab = open_booth()
  for pigment in ["Red", "Yellow", "Green", "Blue", "White", "Black"] {
    tab.click(pigment)
    pour(tab, 0.3, 0)
  }

  wait(200ms)
  tab.resize(1280, 720)
  tab.scroll_by(css(".panel"), 0.0, -1000.0)
  expect counts(tab).size == 6
  for target in [css("h1"), "Keep", "Album", css(".panel tbody tr")] {
    for box in tab.bounding_boxes(target) {
      expect box.y >= 0 and box.y + box.height <= 720 and box.x + box.width <= 1280
    }
  }
}

test "the keyboard alone can keep a card, put it back and remove it" {
  set_time_limit(240s)
  tab = open_booth()
  tab.press_in(css("canvas"), "space")
  wait(200ms)
  expect keep(tab) == kept_notice
  wait(6s)

  // The booth's own keys do nothing while the album is open.
  open_album(tab)
  for key in ["k", "r", "tab"] { tab.press(key) }
  expect tab.is_focused("See card 1")

  // The table of counts is a stop on the way.
  for key in ["enter", "tab", "tab"] { tab.press(key) }
  expect tab.is_focused("Put on the turntable")
  tab.press("enter")
  wait(100ms)
  expect controls(tab) == Controls { pace: "Paused" }
  expect tab.is_focused(css(".stage canvas"))

  open_album(tab)
  expect listed(tab).size == 1
  for key in ["tab", "enter", "tab", "tab", "tab", "tab"] { tab.press(key) }
  expect tab.is_focused("Remove")
  for key in ["enter", "tab", "enter"] { tab.press(key) }
  expect listed(tab).is_empty() and tab.count(css(".album:focus-within")) == 1
  tab.press("escape")
  expect not tab.is_visible(css(".album"))
}
