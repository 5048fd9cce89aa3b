// Each card of a stack is a sitting of its own. Its seed comes from what its line says, and not
// from where that line is, so that the other lines can change around it.
import fnv
import splitmix
import ./guests { Line, most_cards }

// This leaves a seed of its own for each of a stack's lines, even if they're all identical. So a
// change to that limit changes every card's ink.
const seeds_per_sitting = most_cards

// How many times each card has been written again, by its first seed. A line that has left the list
// keeps its count, since it may be on its way to another place.
pub type Rewrites = Map<Int, u32>

pub fn seed_of(lines: [Line], card: Size, rewrites: Rewrites) -> Int {
  require card < lines.size
  claim never panics

  first = first_seed(lines, card)
  first + Int(rewrites.get(first) else 0) * seeds_per_sitting
}

pub fn first_seed(lines: [Line], card: Size) -> Int {
  require card < lines.size
  claim never panics

  fingerprint(lines[card]) * seeds_per_sitting + lines[..card].count(line => line == lines[card])
}

// This has 42 bits, so a seed stays exact in JavaScript's numbers. If it's ever worked out another
// way, every card that someone has liked will change.
fn fingerprint(line: Line) -> Int {
  claim never panics
  claim 0 <= result < 1 << 42

  var hash = fnv.hash_64(without_tabs(line[0]))
  for cell in line[1..] {
    hash = fnv.hash_64(without_tabs(cell), earlier: fnv.hash_64("\t", earlier: hash))
  }

  Int(splitmix.mix(hash) >> 22)
}

// A tab stands between two cells, so one in a cell becomes a byte that no text has.
fn without_tabs(cell: Str) -> List<u8> {
  cell.bytes.map(byte => if byte == '\t' { 0xff } else { byte })
}

pub fn write_again(edit rewrites: Rewrites, lines: [Line], card: Size) {
  require card < lines.size

  // That card changes, and no other does unless two different lines have one fingerprint.
  claim seed_of(lines, card, rewrites) != seed_of(lines, card, old rewrites)
  claim every other in 0..lines.size {
    if first_seed(lines, other) != first_seed(lines, card) {
      seed_of(lines, other, rewrites) == seed_of(lines, other, old rewrites)
    }
  }

  rewrites.get_or_insert(first_seed(lines, card), 0) += 1
}

// Two identical lines never share a seed, however often either is written again.
pub proof fn twins_differ(lines: [Line], first: Size, second: Size, rewrites: Rewrites) {
  require first < second < lines.size <= 100 and lines[first] == lines[second]
  claim first_seed(lines, first) != first_seed(lines, second)
  claim seed_of(lines, first, rewrites) != seed_of(lines, second, rewrites)
}
