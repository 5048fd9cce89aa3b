// This reads a PNG back for the tests, since the kit has no decoder. It only takes what a canvas
// writes, which is eight bits each of red, green, blue and alpha.
import crc
import ./inflating { inflate }

pub data Image { width: Int, height: Int, dots_per_meter: List<Int>, rgba: List<u8> }

// The color is 0xRRGGBBAA.
pub fn Image.color(self, x: Int, y: Int) -> u32 {
  @rgba.be32(4 * (y * @width + x)) else panic("that's outside the picture")
}

pub fn decode_png(png: [u8]) -> Image {
  expect png[..8] == [0x89, 'P', 'N', 'G', '\r', '\n', 0x1a, '\n']
  expect png[12..16] == "IHDR".bytes and png[24..29] == [8, 6, 0, 0, 0]
  var packed = List<u8>(), dots_per_meter = List<Int>(), at = 8
  while at < png.size {
    end = at + 8 + number_at(png, at)
    (name, body) = (png[at + 4..at + 8], png[at + 8..end])
    expect png.be32(end) == crc.crc32(0, png[at + 4..end])
    if name == "IDAT".bytes { packed.extend(body) }
    if name == "pHYs".bytes {
      expect packed.is_empty() and body[8] == 1
      dots_per_meter.extend([number_at(body, 0), number_at(body, 4)])
    }

    at = end + 4
  }

  expect png[png.size - 8..png.size - 4] == "IEND".bytes
  (width, height) = (number_at(png, 16), number_at(png, 20))
  rgba = unfilter(inflate(packed[2..]), 4 * width)
  expect rgba.size == 4 * width * height
  Image { width, height, dots_per_meter, rgba }
}

fn number_at(bytes: [u8], at: Int) -> Int { Int(bytes.be32(at) else panic("it's cut short")) }

// Each row begins with the way that its bytes were guessed from the ones to their left and above.
fn unfilter(rows: [u8], stride: Int) -> List<u8> {
  var bytes = List<u8>()
  for y in 0..rows.size / (stride + 1) {
    start = y * (stride + 1)
    for x in 0..stride {
      left = if x >= 4 { Int(bytes[bytes.size - 4]) } else { 0 }
      up = if y > 0 { Int(bytes[bytes.size - stride]) } else { 0 }
      guess = match rows[start] {
        0 => 0
        1 => left
        2 => up
        3 => (left + up) / 2
        else =>
          paeth(left, up, if x >= 4 and y > 0 { Int(bytes[bytes.size - stride - 4]) } else { 0 })
      }

      bytes.push(u8.wrap(guess + rows[start + 1 + x]))
    }
  }

  bytes
}

fn paeth(left: Int, up: Int, corner: Int) -> Int {
  [left, up, corner].min_by(it => (left + up - corner - it).abs()) else left
}
