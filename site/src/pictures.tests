// Reads a PNG as a canvas writes it, with 8 bits each of red, green, blue and alpha. A test can't
// call the browser's decoder.
import test_tabs { TestColor }
import cursor/low_bits { Reader }

// Each row of `bytes` begins with one that named its filter.
pub type Picture { pub readonly width: Int, pub readonly height: Int, bytes: List<u8> }

pub fn Picture.new(png: [u8]) -> Picture {
  expect png[1..].starts_with("PNG") and png[24..29] == [8, 6, 0, 0, 0]
  var packed = List<u8>(), at = 8
  while at < png.size {
    size = number_at(png, at)
    if png[at + 4..].starts_with("IDAT") { packed.extend(png[at + 8..at + 8 + size]) }
    at += size + 12
  }

  (width, height) = (number_at(png, 16), number_at(png, 20))
  var bytes = inflate(packed[2..])
  expect bytes.size == height * (4 * width + 1)
  unfilter(edit bytes, 4 * width + 1)
  Picture { width, height, bytes }
}

// Beyond each edge is another copy of the picture.
pub fn Picture.color_at(self, x: Int, y: Int) -> TestColor {
  at = y.floor_mod(@height) * (4 * @width + 1) + 4 * x.floor_mod(@width) + 1
  TestColor { r: @bytes[at], g: @bytes[at + 1], b: @bytes[at + 2], a: @bytes[at + 3] }
}

fn number_at(png: [u8], at: Int) -> Int { Int(png.be32(at) else panic("the PNG is cut short")) }

fn unfilter(edit bytes: [u8], row_size: Int) {
  for row in 0..bytes.size by row_size {
    for at in row + 1..row + row_size {
      left = if at > row + 4 { Int(bytes[at - 4]) } else { 0 }
      up = if row > 0 { Int(bytes[at - row_size]) } else { 0 }
      corner = if at > row + 4 and row > 0 { Int(bytes[at - row_size - 4]) } else { 0 }
      guess = match bytes[row] {
        0 => 0
        1 => left
        2 => up
        3 => (left + up) / 2
        else => [left, up, corner].min_by(it => (left + up - corner - it).abs())
          else panic("there are three")
      }

      bytes[at] = u8.wrap(guess + bytes[at])
    }
  }
}

// Undoes DEFLATE (RFC 1951).
fn inflate(packed: [u8]) -> List<u8> {
  var bits = low_bits.reader(packed), bytes = List<u8>()
  loop {
    is_last = bits.unsigned(1) == 1
    match bits.unsigned(2) {
      0 => {
        _ = bits.align()
        size = bits.unsigned(32) & 0xffff
        for _ in 0..size { bytes.push(u8(bits.unsigned(8))) }
      }
      1 => {
        lengths = List.filled(144, 8) + List.filled(112, 9) + List.filled(24, 7) + List.filled(8, 8)
        read_block(edit bits, Code(lengths), Code(List.filled(30, 5)), edit bytes)
      }
      else => {
        (literals, distances) = read_codes(edit bits)
        read_block(edit bits, literals, distances, edit bytes)
      }
    }

    if is_last { return bytes }
  }
}

fn read_block(edit bits: Reader, literals: Code, distances: Code, edit bytes: List<u8>) {
  loop {
    symbol = literals.read(edit bits)
    if symbol == 256 { return }
    if symbol < 256 {
      bytes.push(u8(symbol))
      continue
    }

    length = if symbol == 285 { 258 } else { 3 + read_number(edit bits, symbol - 257, 4) }
    back = 1 + read_number(edit bits, distances.read(edit bits), 2)
    for _ in 0..length { bytes.push(bytes[bytes.size - back]) }
  }
}

// After the first two groups of symbols, each group takes one more extra bit than the last.
fn read_number(edit bits: Reader, symbol: Int, group: Int) -> Int {
  if symbol < 2 * group { return symbol }
  extra = symbol / group - 1
  ((group + symbol % group) << extra) + bits.unsigned(extra)
}

fn read_codes(edit bits: Reader) -> (Code, Code) {
  literals = bits.unsigned(5) + 257
  distances = bits.unsigned(5) + 1
  given = bits.unsigned(4) + 4
  var code_lengths = List.filled(19, 0), lengths = List<Int>()
  for symbol in [16, 17, 18, 0, 8, 7, 9, 6, 10, 5, 11, 4, 12, 3, 13, 2, 14, 1, 15][..given] {
    code_lengths[symbol] = bits.unsigned(3)
  }

  code = Code(code_lengths)
  while lengths.size < literals + distances {
    symbol = code.read(edit bits)
    match symbol {
      16 => lengths.grow_by(3 + bits.unsigned(2), lengths[lengths.size - 1])
      17 => lengths.grow_by(3 + bits.unsigned(3), 0)
      18 => lengths.grow_by(11 + bits.unsigned(7), 0)
      else => lengths.push(symbol)
    }
  }

  (Code(lengths[..literals]), Code(lengths[literals..]))
}

// A Huffman code, as the symbols whose codes have each length.
type Code { symbols: List<List<Int>> }

fn Code.new(lengths: [Int]) -> Code {
  var symbols = List.filled(16, List<Int>())
  for symbol, length in lengths { symbols[length].push(symbol) }
  Code { symbols }
}

fn Code.read(self, edit bits: Reader) -> Int {
  var index = 0
  for symbols in @symbols[1..] {
    index = 2 * index + bits.unsigned(1)
    if index < symbols.size { return symbols[index] }
    index -= symbols.size
  }

  panic("no symbol has that code")
}
