// This reads a PNG back for the tests, since the kit has no decoder. It only takes what a canvas
// writes, which is eight bits each of red, green, blue and alpha.
import crc

pub data Image { width: Int, height: Int, dots_per_meter: List<Int>, rgba: List<u8> }

// The color is 0xRRGGBBAA.
pub fn Image.color(self, x: Int, y: Int) -> u32 {
  @rgba.be32(4 * (y * @width + x)) else panic("that's outside the picture")
}

pub fn decode_png(png: [u8]) -> Image {
  expect png[..8] == [0x89, 'P', 'N', 'G', '\r', '\n', 0x1a, '\n']
  expect png[12..16] == "IHDR".bytes and png[24..29] == [8, 6, 0, 0, 0]
  var packed = List<u8>(), dots_per_meter = List<Int>(), at = 8
  while at < png.size {
    end = at + 8 + number_at(png, at)
    (name, body) = (png[at + 4..at + 8], png[at + 8..end])
    expect png.be32(end) == crc.crc32(0, png[at + 4..end])
    if name == "IDAT".bytes { packed.extend(body) }
    if name == "pHYs".bytes {
      expect packed.is_empty() and body[8] == 1
      dots_per_meter.extend([number_at(body, 0), number_at(body, 4)])
    }

    at = end + 4
  }

  expect png[png.size - 8..png.size - 4] == "IEND".bytes
  (width, height) = (number_at(png, 16), number_at(png, 20))
  rgba = unfilter(inflate(packed[2..]), 4 * width)
  expect rgba.size == 4 * width * height
  Image { width, height, dots_per_meter, rgba }
}

fn number_at(bytes: [u8], at: Int) -> Int { Int(bytes.be32(at) else panic("it's cut short")) }

// Each row begins with the way that its bytes were guessed from the ones to their left and above.
fn unfilter(rows: [u8], stride: Int) -> List<u8> {
  var bytes = List<u8>()
  for y in 0..rows.size / (stride + 1) {
    start = y * (stride + 1)
    for x in 0..stride {
      left = if x >= 4 { Int(bytes[bytes.size - 4]) } else { 0 }
      up = if y > 0 { Int(bytes[bytes.size - stride]) } else { 0 }
      guess = match rows[start] {
        0 => 0
        1 => left
        2 => up
        3 => (left + up) / 2
        else =>
          paeth(left, up, if x >= 4 and y > 0 { Int(bytes[bytes.size - stride - 4]) } else { 0 })
      }

      bytes.push(u8.wrap(guess + rows[start + 1 + x]))
    }
  }

  bytes
}

fn paeth(left: Int, up: Int, corner: Int) -> Int {
  [left, up, corner].min_by(it => (left + up - corner - it).abs()) else left
}

// The rest is RFC 1951.
type Bits { bytes: [u8], at: Int = 0 }

fn Bits.read(edit self, count: Int) -> Int {
  var number = 0
  for i in 0..count {
    number += Int((@bytes[@at / 8] >> (@at % 8)) & 1) << i
    @at += 1
  }

  number
}

// A Huffman code, as the symbols that have each length of code word.
type Code = List<List<Int>>

fn code_of(lengths: [Int]) -> Code {
  var code: Code = List.filled(16, List<Int>())
  for symbol, length in lengths { code[length].push(symbol) }
  code
}

fn Bits.symbol(edit self, code: Code) -> Int {
  var rank = 0
  for length in 1..16 {
    rank = 2 * rank + @read(1)
    if rank < code[length].size { return code[length][rank] }
    rank -= code[length].size
  }

  panic("that isn't a code word")
}

fn Bits.own_codes(edit self) -> (Code, Code) {
  (literals, distances, given) = (@read(5) + 257, @read(5) + 1, @read(4) + 4)
  order = [16, 17, 18, 0, 8, 7, 9, 6, 10, 5, 11, 4, 12, 3, 13, 2, 14, 1, 15]
  var first = List.filled(19, 0)
  for symbol in order[..given] { first[symbol] = @read(3) }
  code = code_of(first)
  var lengths = List<Int>()
  while lengths.size < literals + distances {
    (count, length) = match @symbol(code) {
      16 => (3 + @read(2), lengths[lengths.size - 1])
      17 => (3 + @read(3), 0)
      18 => (11 + @read(7), 0)
      plain => (1, plain)
    }

    lengths.grow_by(count, length)
  }

  (code_of(lengths[..literals]), code_of(lengths[literals..]))
}

fn fixed_codes() -> (Code, Code) {
  lengths = List.filled(144, 8) + List.filled(112, 9) + List.filled(24, 7) + List.filled(8, 8)
  (code_of(lengths), code_of(List.filled(30, 5)))
}

// Lengths and distances come in groups of ranges, and each group's ranges are twice as wide.
fn Bits.in_range(edit self, range: Int, group: Int) -> Int {
  extra = range / group - 1
  if extra < 1 { range } else { ((group + range % group) << extra) + @read(extra) }
}

fn Bits.plain_block(edit self, edit bytes: List<u8>) {
  @at = @at.round_up(8)
  count = @read(16)
  expect @read(16) == 0xffff - count
  for _ in 0..count { bytes.push(u8(@read(8))) }
}

fn Bits.coded_block(edit self, literals: Code, distances: Code, edit bytes: List<u8>) {
  loop {
    symbol = @symbol(literals)
    if symbol == 256 { return }
    if symbol < 256 {
      bytes.push(u8(symbol))
      continue
    }

    count = if symbol == 285 { 258 } else { 3 + @in_range(symbol - 257, 4) }
    range = @symbol(distances)
    back = 1 + @in_range(range, 2)
    for _ in 0..count { bytes.push(bytes[bytes.size - back]) }
  }
}

pub fn inflate(packed: [u8]) -> List<u8> {
  var bits = Bits { bytes: packed }, bytes = List<u8>()
  loop {
    (is_last, kind) = (bits.read(1) == 1, bits.read(2))
    if kind == 0 {
      bits.plain_block(edit bytes)
    } else {
      (literals, distances) = if kind == 1 { fixed_codes() } else { bits.own_codes() }
      bits.coded_block(literals, distances, edit bytes)
    }

    if is_last { return bytes }
  }
}
