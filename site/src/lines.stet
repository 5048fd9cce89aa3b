// This breaks one long line of writing into rows.

pub type Kind = ink | space | line_break

// A character's stretch of the long line.
pub data Span { kind: Kind, left: F64, right: F64 }

// The row that a character is on, and how far along that row it begins.
pub data Seat { row: Int, x: F64 }

// A word is only split if it's too long for a row of its own.
pub fn wrap(spans: [Span], room: F64) -> List<Seat> {
  claim result.size == spans.size
  claim every i in 1..result.size { result[i - 1].row <= result[i].row }

  var seats = List<Seat>(), row = 0, row_start = 0.0
  for i, span in spans {
    starts_word = i == 0 or spans[i - 1].kind != :ink
    if span.kind == :ink and span.left > row_start {
      right = if starts_word { word_end(spans[i..]) } else { span.right }
      if right - row_start > room { (row, row_start) = (row + 1, span.left) }
    }

    seats.push(Seat { row, x: span.left - row_start })
    if span.kind == :line_break { (row, row_start) = (row + 1, span.right) }
  }

  seats
}

pub fn longest_word(spans: [Span]) -> F64 {
  var longest = 0.0
  for i, span in spans {
    if i == 0 or spans[i - 1].kind != :ink {
      longest = max(longest, word_end(spans[i..]) - span.left)
    }
  }

  longest
}

fn word_end(rest: [Span]) -> F64 {
  var right = 0.0
  for span in rest {
    if span.kind != :ink { break }
    right = max(right, span.right)
  }

  right
}
