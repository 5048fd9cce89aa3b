// This undoes the compression of RFC 1951, for the tests that read a PNG or a PDF back.

type Bits { bytes: [u8], at: Int = 0 }

fn Bits.read(edit self, count: Int) -> Int {
  var number = 0
  for i in 0..count {
    number += Int((@bytes[@at / 8] >> (@at % 8)) & 1) << i
    @at += 1
  }

  number
}

// A Huffman code, as the symbols that have each length of code word.
type Code = List<List<Int>>

fn code_of(lengths: [Int]) -> Code {
  var code: Code = List.filled(16, List<Int>())
  for symbol, length in lengths { code[length].push(symbol) }
  code
}

fn Bits.symbol(edit self, code: Code) -> Int {
  var rank = 0
  for length in 1..16 {
    rank = 2 * rank + @read(1)
    if rank < code[length].size { return code[length][rank] }
    rank -= code[length].size
  }

  panic("that isn't a code word")
}

fn Bits.own_codes(edit self) -> (Code, Code) {
  (literals, distances, given) = (@read(5) + 257, @read(5) + 1, @read(4) + 4)
  order = [16, 17, 18, 0, 8, 7, 9, 6, 10, 5, 11, 4, 12, 3, 13, 2, 14, 1, 15]
  var first = List.filled(19, 0)
  for symbol in order[..given] { first[symbol] = @read(3) }
  code = code_of(first)
  var lengths = List<Int>()
  while lengths.size < literals + distances {
    (count, length) = match @symbol(code) {
      16 => (3 + @read(2), lengths[lengths.size - 1])
      17 => (3 + @read(3), 0)
      18 => (11 + @read(7), 0)
      plain => (1, plain)
    }

    lengths.grow_by(count, length)
  }

  (code_of(lengths[..literals]), code_of(lengths[literals..]))
}

fn fixed_codes() -> (Code, Code) {
  lengths = List.filled(144, 8) + List.filled(112, 9) + List.filled(24, 7) + List.filled(8, 8)
  (code_of(lengths), code_of(List.filled(30, 5)))
}

// Lengths and distances come in groups of ranges, and each group's ranges are twice as wide.
fn Bits.in_range(edit self, range: Int, group: Int) -> Int {
  extra = range / group - 1
  if extra < 1 { range } else { ((group + range % group) << extra) + @read(extra) }
}

fn Bits.plain_block(edit self, edit bytes: List<u8>) {
  @at = @at.round_up(8)
  count = @read(16)
  expect @read(16) == 0xffff - count
  for _ in 0..count { bytes.push(u8(@read(8))) }
}

fn Bits.coded_block(edit self, literals: Code, distances: Code, edit bytes: List<u8>) {
  loop {
    symbol = @symbol(literals)
    if symbol == 256 { return }
    if symbol < 256 {
      bytes.push(u8(symbol))
      continue
    }

    count = if symbol == 285 { 258 } else { 3 + @in_range(symbol - 257, 4) }
    range = @symbol(distances)
    back = 1 + @in_range(range, 2)
    for _ in 0..count { bytes.push(bytes[bytes.size - back]) }
  }
}

pub fn inflate(packed: [u8]) -> List<u8> {
  var bits = Bits { bytes: packed }, bytes = List<u8>()
  loop {
    (is_last, kind) = (bits.read(1) == 1, bits.read(2))
    if kind == 0 {
      bits.plain_block(edit bytes)
    } else {
      (literals, distances) = if kind == 1 { fixed_codes() } else { bits.own_codes() }
      bits.coded_block(literals, distances, edit bytes)
    }

    if is_last { return bytes }
  }
}
