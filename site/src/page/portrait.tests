import test_tabs { BrowserTab, TestColor, css, wait }
import cursor/low_bits { Reader }
import ../helpers {
  color_in, counts, hold_steady, is_blue, is_paper, is_red, keep, kept_notice, listed, open_album,
  open_booth, pour, save_name, skip, stop,
}

with test_tabs

// The drop is left to dry, so that fading would show.
test "a saved picture is a PNG that the card fills, upright and unfaded, with clear corners" {
  set_time_limit(480s)
  tab = open_booth()
  stop(tab)
  hold_steady(tab)
  tab.click("Blue")
  pour(tab, 0.5, 0)
  tab.click("Steady view")
  tab.type("Speed", "90")
  skip(tab, 8s)
  expect counts(tab, 1).0 == 0 and keep(tab) == kept_notice

  tab.click("Fade dry paint")
  open_album(tab)
  tab.click("See card 1")
  picture = saved(tab)
  expect is_blue(picture.at(768, 512)) and is_paper(picture.at(256, 512))
  for (x, y) in [(0, 0), (1023, 0), (0, 1023), (1023, 1023), (140, 140)] {
    expect picture.at(x, y).a == 0
  }

  for (x, y) in [(1, 512), (1022, 512), (512, 1), (512, 1022), (160, 160)] {
    expect picture.at(x, y).a == 255
  }
}

test "the counter's cards are listed after the kept ones, and a covered one can only be seen and saved" {
  set_time_limit(480s)
  tab = open_booth()
  stop(tab)
  hold_steady(tab)
  tab.click("Blue")
  pour(tab, 0.5, 0)
  expect keep(tab) == kept_notice
  tab.click("Red")
  for _ in 0..4 {
    tab.click("New white card")
    pour(tab, 0, 0)
  }

  tab.set_gpu_drawing(false)
  tab.click("New white card")
  open_album(tab)
  expect listed(tab) == ["Stopped"] and tab.count(css("#kept ~ #counter li")) == 5
  expect is_red(color_in(tab, "#counter li:first-child canvas", 0, 0))

  tab.click("See counter card 5")
  expect is_blue(color_in(tab, ".overleaf canvas", 0.5, 0))
  expect tab.texts(css(".overleaf button:not(.toast *)")) == ["Back", "Save picture"]
  picture = saved(tab)
  expect is_blue(picture.at(768, 512)) and is_paper(picture.at(256, 512))
}

test "a named card's picture is saved under its name, and any other as spin-painting.png" {
  set_time_limit(480s)
  tab = open_booth()
  pour(tab, 0, 0)
  for _ in 0..2 { expect keep(tab) == kept_notice }
  tab.click("New white card")
  open_album(tab)
  tab.click("See card 1")
  save_name(tab, "Red/blue: 90?")
  tab.type("Name", "Not saved")
  expect tab.texts(css(".overleaf .name")) == ["Red/blue: 90?"]
  for next in ["See card 2", "See counter card 1"] {
    for step in ["Save picture", "Back", next] { tab.click(step) }
  }

  expect tab.count(css(".overleaf input")) == 0
  tab.click("Save picture")
  wait(100ms)
  expect tab.downloads().map(file => file.name)
    == ["Red-blue- 90-.png", "spin-painting.png", "spin-painting.png"]
  expect tab.texts(css("#kept .name")) == ["Red/blue: 90?"]
}

test "a very long name is cut short in its picture's file, and not in the album" {
  set_time_limit(240s)
  tab = open_booth()
  pour(tab, 0, 0)
  expect keep(tab) == kept_notice
  open_album(tab)
  tab.click("See card 1")
  save_name(tab, "🇳🇿".repeat(31))
  tab.click("Save picture")
  wait(100ms)
  expect tab.downloads().map(file => file.name) == ["🇳🇿".repeat(25) + ".png"]
  expect tab.texts(css(".overleaf .name")) == ["🇳🇿".repeat(31)]
}

// Four bytes for each of 1024 by 1024 pixels.
data Pixels { bytes: List<u8> }

fn Pixels.at(self, x: Int, y: Int) -> TestColor {
  first = (y * 1024 + x) * 4
  TestColor { r: @bytes[first], g: @bytes[first + 1], b: @bytes[first + 2], a: @bytes[first + 3] }
}

fn saved(tab: BrowserTab) -> Pixels {
  tab.click("Save picture")
  wait(100ms)
  [file] = tab.downloads() else panic("there should be one download")
  png = file.body
  expect file.name == "spin-painting.png" and png[1..4] == "PNG".bytes

  // The header has the width, the height, eight bits for each channel, and alpha.
  expect png.be32(16) == 1024 and png.be32(20) == 1024 and png[24..29] == [8, 6, 0, 0, 0]
  var packed = List<u8>(), at = 8
  while png.be32(at) is some(size) {
    if png[at + 4..at + 8] == "IDAT".bytes { packed.extend(png[at + 8..at + 8 + size]) }
    at += 12 + size
  }

  unfilter(inflate(packed[2..]))
}

// The rest is a plain reader for PNG's filters, and for DEFLATE as RFC 1951 gives it.
fn unfilter(rows: [u8]) -> Pixels {
  var bytes = List<u8>()
  for y, row in rows.chunks(4097) {
    for x, byte in row[1..] {
      left = if x >= 4 { Int(bytes[bytes.size - 4]) } else { 0 }
      up = if y > 0 { Int(bytes[bytes.size - 4096]) } else { 0 }
      corner = if x >= 4 and y > 0 { Int(bytes[bytes.size - 4100]) } else { 0 }
      guess = match row[0] {
        0 => 0
        1 => left
        2 => up
        3 => (left + up) / 2
        else => [left, up, corner].min_by(near => (left + up - corner - near).abs()) else 0
      }

      bytes.push(u8.wrap(guess + byte))
    }
  }

  Pixels { bytes }
}

// How many codes there are of each length, and their symbols in order.
data Code { counts: List<Int>, symbols: List<Int> }

fn code_of(lengths: [Int]) -> Code {
  used = List.filled_by(lengths.size, k => Int(k)).filter(symbol => lengths[symbol] > 0)
  Code {
    counts: List.filled_by(16, length => Int(lengths.count(other => other == length))),
    symbols: used.sorted_by(symbol => lengths[symbol]),
  }
}

fn Code.read(self, edit bits: Reader) -> Int {
  var code = 0, skipped = 0
  for count in @counts[1..] {
    code = code * 2 + bits.unsigned(1)
    if code < count { return @symbols[skipped + code] }
    (code, skipped) = (code - count, skipped + count)
  }

  panic("no symbol has that code")
}

fn read_codes(edit bits: Reader) -> (Code, Code) {
  (literals, distances) = (bits.unsigned(5) + 257, bits.unsigned(5) + 1)
  order = [16, 17, 18, 0, 8, 7, 9, 6, 10, 5, 11, 4, 12, 3, 13, 2, 14, 1, 15]
  var first = [0; 19], lengths = List<Int>()
  for symbol in order[..bits.unsigned(4) + 4] { first[symbol] = bits.unsigned(3) }
  code = code_of(first)
  while lengths.size < literals + distances {
    match code.read(edit bits) {
      16 => lengths.grow_by(3 + bits.unsigned(2), lengths[lengths.size - 1])
      17 => lengths.grow_by(3 + bits.unsigned(3), 0)
      18 => lengths.grow_by(11 + bits.unsigned(7), 0)
      length => lengths.push(length)
    }
  }

  (code_of(lengths[..literals]), code_of(lengths[literals..]))
}

table fixed_length(symbol: Int) -> Int {
  144..=255 => 9
  256..=279 => 7
  else      => 8
}

// Each group of symbols has one more extra bit than the last.
fn with_extra_bits(symbol: Int, group: Int, edit bits: Reader) -> Int {
  extra = symbol / group - 1
  if extra <= 0 { symbol } else { ((group + symbol % group) << extra) + bits.unsigned(extra) }
}

fn inflate(packed: [u8]) -> List<u8> {
  var bits = low_bits.reader(packed), plain = List<u8>(), is_last = false
  while not is_last {
    is_last = bits.unsigned(1) == 1
    (literals, distances) = match bits.unsigned(2) {
      1 => (code_of(List.filled_by(288, k => fixed_length(k))), code_of([5; 30]))
      2 => read_codes(edit bits)
      else => {
        _ = bits.align()
        for _ in 0..bits.unsigned(32) % 0x1_0000 { plain.push(u8(bits.unsigned(8))) }
        continue
      }
    }

    loop {
      match literals.read(edit bits) {
        256 => break
        symbol if symbol < 256 => plain.push(u8(symbol))
        symbol => {
          length = if symbol == 285 { 258 } else { 3 + with_extra_bits(symbol - 257, 4, edit bits) }
          back = 1 + with_extra_bits(distances.read(edit bits), 2, edit bits)
          for _ in 0..length { plain.push(plain[plain.size - back]) }
        }
      }
    }
  }

  plain
}
