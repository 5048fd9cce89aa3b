import codec

fn bytes(hex: Str) -> List<u8> { codec.from_hex(hex) else panic("it isn't hex") }

// These chunks were made with Python's zlib. The picture is one black pixel.
const header = "89504e470d0a1a0a0000000d49484452000000010000000108000000003a7e9b55"
const pixels = "0000000a49444154789c636000000002000148afa4710000000049454e44ae426082"
const at_72_dpi = "000000097048597300000b1300000b1301009a9c18"
const at_300_dpi = "000000097048597300002e2300002e230178a53f76"

test "a PNG is given one resolution, and is otherwise unchanged" {
  given = bytes(header) + bytes(each("", at_72_dpi)) + bytes(pixels)
  expect with_resolution(given) == bytes(header) + bytes(at_300_dpi) + bytes(pixels)
}
