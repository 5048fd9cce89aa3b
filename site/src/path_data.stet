// This says what a browser draws for some SVG path data, so that claims can be about the text that
// leaves the page. It's never built.
import ./crossing { Point }

// A word of path data. With an M the pen is lifted on its way there, and otherwise it draws a line.
pub spec data Move { is_lifted: Bool, x: Int?, y: Int? }

pub spec fn read_move(word: [u8]) -> Move {
  is_lifted = word.size > 0 and word[0] == 'M'
  (x, y) = (if is_lifted { word[1..] } else { word }).cut(',')
  Move { is_lifted, x: parsed_int(x), y: parsed_int(y else "") }
}

pub spec fn read_moves(path: [u8]) -> List<Move> { path.parts(' ').map(word => read_move(word)) }

// The pen comes down at the first point, and draws to each of the rest. A dot is a line to itself.
pub spec fn moves_along(trail: [Point]) -> List<Move> {
  if trail.is_empty() { return [] }
  range_list(0, max(trail.size, 2)).map(i => {
    point = trail[i.clamp(0, trail.size - 1)]
    Move { is_lifted: i == 0, x: point.x, y: point.y }
  })
}

// The path draws all of these trails, in order, and nothing else.
pub spec fn draws(path: [u8], trails: [List<Point>]) -> Bool {
  if trails.is_empty() {
    path.is_empty()
  } else {
    read_moves(path) == trails.flat_map(trail => moves_along(trail))
  }
}

pub proof fn reads_each_part(parts: [Text]) {
  require parts.size >= 1
  claim read_moves(parts.join(" ")) == parts.flat_map(part => read_moves(part))

  if parts.size > 1 {
    (earlier, last) = (parts[..parts.size - 1], parts[parts.size - 1])
    reads_each_part(earlier)
  }
}

pub proof fn reads_each_word(words: [Text]) {
  require words.size >= 1 and every word in words { not word.bytes.has(' ') }
  claim words.join(" ").parts(' ') == words

  if words.size > 1 {
    (earlier, last) = (words[..words.size - 1], words[words.size - 1])
    reads_each_word(earlier)
  }
}
