// A plain reader for the pictures that the page saves: PNG's filters, and DEFLATE as RFC 1951 gives
// it.
import test_tabs { TestColor }
import cursor/low_bits { Reader }

// Four bytes for each of 1024 by 1024 pixels.
pub data Pixels { bytes: List<u8> }

pub fn Pixels.at(self, x: Int, y: Int) -> TestColor {
  first = (y * 1024 + x) * 4
  TestColor { r: @bytes[first], g: @bytes[first + 1], b: @bytes[first + 2], a: @bytes[first + 3] }
}

// Fails the test unless the file is a PNG of that size.
pub fn read_png(png: [u8]) -> Pixels {
  expect png[1..4] == "PNG".bytes

  // The header has the width, the height, eight bits for each channel, and alpha.
  expect png.be32(16) == 1024 and png.be32(20) == 1024 and png[24..29] == [8, 6, 0, 0, 0]
  var packed = List<u8>(), at = 8
  while png.be32(at) is some(size) {
    if png[at + 4..at + 8] == "IDAT".bytes { packed.extend(png[at + 8..at + 8 + size]) }
    at += 12 + size
  }

  unfilter(inflate(packed[2..]))
}

fn unfilter(rows: [u8]) -> Pixels {
  var bytes = List<u8>()
  for y, row in rows.chunks(4097) {
    for x, byte in row[1..] {
      left = if x >= 4 { Int(bytes[bytes.size - 4]) } else { 0 }
      up = if y > 0 { Int(bytes[bytes.size - 4096]) } else { 0 }
      corner = if x >= 4 and y > 0 { Int(bytes[bytes.size - 4100]) } else { 0 }
      guess = match row[0] {
        0 => 0
        1 => left
        2 => up
        3 => (left + up) / 2
        else => [left, up, corner].min_by(near => (left + up - corner - near).abs()) else 0
      }

      bytes.push(u8.wrap(guess + byte))
    }
  }

  Pixels { bytes }
}

// How many codes there are of each length, and their symbols in order.
data Code { counts: List<Int>, symbols: List<Int> }

fn code_of(lengths: [Int]) -> Code {
  used = List.filled_by(lengths.size, k => Int(k)).filter(symbol => lengths[symbol] > 0)
  Code {
    counts: List.filled_by(16, length => Int(lengths.count(other => other == length))),
    symbols: used.sorted_by(symbol => lengths[symbol]),
  }
}

fn Code.read(self, edit bits: Reader) -> Int {
  var code = 0, skipped = 0
  for count in @counts[1..] {
    code = code * 2 + bits.unsigned(1)
    if code < count { return @symbols[skipped + code] }
    (code, skipped) = (code - count, skipped + count)
  }

  panic("no symbol has that code")
}

fn read_codes(edit bits: Reader) -> (Code, Code) {
  (literals, distances) = (bits.unsigned(5) + 257, bits.unsigned(5) + 1)
  order = [16, 17, 18, 0, 8, 7, 9, 6, 10, 5, 11, 4, 12, 3, 13, 2, 14, 1, 15]
  var first = [0; 19], lengths = List<Int>()
  for symbol in order[..bits.unsigned(4) + 4] { first[symbol] = bits.unsigned(3) }
  code = code_of(first)
  while lengths.size < literals + distances {
    match code.read(edit bits) {
      16 => lengths.grow_by(3 + bits.unsigned(2), lengths[lengths.size - 1])
      17 => lengths.grow_by(3 + bits.unsigned(3), 0)
      18 => lengths.grow_by(11 + bits.unsigned(7), 0)
      length => lengths.push(length)
    }
  }

  (code_of(lengths[..literals]), code_of(lengths[literals..]))
}

table fixed_length(symbol: Int) -> Int {
  144..=255 => 9
  256..=279 => 7
  else      => 8
}

// Each group of symbols has one more extra bit than the last.
fn with_extra_bits(symbol: Int, group: Int, edit bits: Reader) -> Int {
  extra = symbol / group - 1
  if extra <= 0 { symbol } else { ((group + symbol % group) << extra) + bits.unsigned(extra) }
}

fn inflate(packed: [u8]) -> List<u8> {
  var bits = low_bits.reader(packed), plain = List<u8>(), is_last = false
  while not is_last {
    is_last = bits.unsigned(1) == 1
    (literals, distances) = match bits.unsigned(2) {
      1 => (code_of(List.filled_by(288, k => fixed_length(k))), code_of([5; 30]))
      2 => read_codes(edit bits)
      else => {
        _ = bits.align()
        for _ in 0..bits.unsigned(32) % 0x1_0000 { plain.push(u8(bits.unsigned(8))) }
        continue
      }
    }

    loop {
      match literals.read(edit bits) {
        256 => break
        symbol if symbol < 256 => plain.push(u8(symbol))
        symbol => {
          length = if symbol == 285 { 258 } else { 3 + with_extra_bits(symbol - 257, 4, edit bits) }
          back = 1 + with_extra_bits(distances.read(edit bits), 2, edit bits)
          for _ in 0..length { plain.push(plain[plain.size - back]) }
        }
      }
    }
  }

  plain
}
