// Every character is one unit wide.
fn spans_of(text: Str) -> List<Span> {
  List.filled_by(text.size, i => Span { kind: kind_of(text[i]), left: F64(i), right: F64(i + 1) })
}

table kind_of(byte: u8) -> Kind {
  ' '  => :space
  '\n' => :line_break
  else => :ink
}

fn rows(text: Str, room: F64) -> List<Text> {
  var written = List<Text>()
  for i, seat in wrap(spans_of(text), room) {
    if kind_of(text[i]) != :ink { continue }
    while written.size <= seat.row { written.push("") }
    written[seat.row] = written[seat.row].pad_end(seat.x.to_int_clamped()) + text[i..i + 1]
  }

  written
}

expect rows("one two three", 7.0) == ["one two", "three"]
expect rows("one two three", 6.0) == ["one", "two", "three"]
expect rows("Hi,\n\n  you", 20.0) == ["Hi,", "", "  you"]
expect rows("a nooooooo", 5.0) == ["a", "noooo", "ooo"]
expect rows("", 5.0).is_empty()
expect longest_word(spans_of("a three to")) == 5.0
