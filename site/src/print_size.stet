// A canvas's PNG doesn't say how large to print it, so most programs would take it to have 72 or 96
// dots to the inch. This adds the chunk that says.
import crc

pub const dots_per_inch = 300

// The file's signature and its first chunk, which is always the header.
const header_size = 33

// A chunk is its data's size, a name, the data and a checksum.
const chunk_overhead = 12

const resolution: List<u8> = resolution_chunk()

fn resolution_chunk() -> List<u8> {
  dots_per_meter = u32(dots_per_inch * 10_000 / 254)
  var chunk = List<u8>()
  chunk.put_be32(9)
  chunk.extend("pHYs")
  chunk.put_be32(dots_per_meter)
  chunk.put_be32(dots_per_meter)
  chunk.push(1)  // The unit is the meter.
  checksum = crc.crc32(0, chunk[4..])
  chunk.put_be32(checksum)
  chunk
}

// Any resolution that the browser gave is left out, since a PNG may only have one.
pub fn with_resolution(png: [u8]) -> List<u8> {
  require png.size >= header_size

  var file = concat([png[..header_size], resolution]), at = header_size
  while png.be32(at) is some(size) {
    chunk = png[at..at + chunk_overhead + Int(size)]
    if chunk[4..8] != "pHYs".bytes { file.extend(chunk) }
    at += chunk.size
  }

  file
}
