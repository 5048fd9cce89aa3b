// A hand is all the samples that one person has written.
import json { Json }
import ./symbols { is_writable }

// Samples are measured from the baseline, with y pointing down. These are the other guidelines.
pub const ascender_line = -200
pub const waist_line = -100
pub const descender_line = 100

// These are the edges of the box that a sample is written in.
pub const box_width = 360
pub const box_top = -260
pub const box_bottom = 140

pub const boxes_per_sheet = 3

pub type BoxIndex = Int where 0 <= it < boxes_per_sheet

// A place in a box that the pen passed through.
pub data Spot { x: Int, y: Int } where 0 <= x <= box_width and box_top <= y <= box_bottom

// Where the pen went between touching the paper and leaving it.
pub type Stroke = List<Spot> where it.size >= 1

pub data Sample { strokes: List<Stroke> = [] }

pub fn Sample.is_written(self) -> Bool { not @strokes.is_empty() }

// Whether two samples come out the same in a note, which ignores how far along its box each one is.
pub fn Sample.is_like(self, other: Sample) -> Bool {
  claim if self == other { result }
  claim result
    == (@strokes.size == other.strokes.size and every k in 0..@strokes.size {
      @strokes[k].size == other.strokes[k].size and every j in 0..@strokes[k].size {
        (mine, theirs) = (@strokes[k][j], other.strokes[k][j])
        mine.y == theirs.y and mine.x - theirs.x == @strokes[0][0].x - other.strokes[0][0].x
      }
    })

  if @strokes.size != other.strokes.size { return false }
  for k, stroke in @strokes {
    if stroke.size != other.strokes[k].size { return false }
    shift = other.strokes[0][0].x - @strokes[0][0].x
    for j, spot in stroke {
      twin = other.strokes[k][j]
      if twin.y != spot.y or twin.x != spot.x + shift { return false }
    }
  }

  true
}

// The boxes for one character. Any of them may be left empty, and one may be starred as the best.
pub type Sheet { pub readonly boxes: List<Sample>, pub readonly star: BoxIndex? = none }
  where boxes.size == boxes_per_sheet
  // A star is only ever on a written sample.
  claim if @star is some(box) { @boxes[box].strokes.size >= 1 }

pub Sheet is Json

pub fn Sheet.new() -> Sheet { Sheet { boxes: List.filled(boxes_per_sheet, Sample {}) } }

pub fn Sheet.starred(self) -> Sample? {
  claim if @star is some(box) { result == @boxes[box] } else { result is none }

  @boxes[try @star]
}

pub fn Sheet.add_stroke(edit self, box: BoxIndex, stroke: Stroke) {
  claim @star == old @star

  // That box gains just that stroke, and no other box changes.
  claim @boxes[box].strokes == (old @boxes)[box].strokes + [stroke]
  claim every other in 0..boxes_per_sheet { other == box or @boxes[other] == (old @boxes)[other] }

  @boxes[box].strokes.push(stroke)
}

pub fn Sheet.clear(edit self, box: BoxIndex) {
  claim @star == if old @star == box { none } else { old @star }
  claim @boxes[box].strokes.is_empty()
  claim every other in 0..boxes_per_sheet { other == box or @boxes[other] == (old @boxes)[other] }

  if @star == box { @star = none }
  @boxes[box] = Sample {}
}

// Moves the star to a written box, or takes it away if it's there already.
pub fn Sheet.toggle_star(edit self, box: BoxIndex) {
  // Starring never changes or loses a sample.
  claim identical(@boxes, old @boxes)
  claim if @boxes[box].strokes.is_empty() { @star == old @star }
  claim if old @star == box { @star is none }
  claim if old @star != box and @boxes[box].strokes.size >= 1 { @star == box }

  if not @boxes[box].is_written() { return }
  @star = if @star == box { none } else { box }
}

pub data Hand { sheets: Map<Text, Sheet> }
pub Hand is Json

pub fn Hand.new() -> Hand { Hand { sheets: Map() } }

pub fn Hand.sheet(self, symbol: Str) -> Sheet {
  // One character never gets another's samples.
  claim @sheets.get(symbol) == result
    or (not @sheets.has(symbol) and result.boxes.all(box => box.strokes.is_empty()))

  @sheets.get(symbol) else Sheet()
}

pub fn Hand.samples(self, symbol: Str) -> List<Sample> {
  claim every sample in result {
    sample.strokes.size >= 1 and @sheet(symbol).boxes.has(sample)
  }

  claim every sample in @sheet(symbol).boxes { sample.strokes.is_empty() or result.has(sample) }

  @sheet(symbol).boxes.filter(sample => sample.is_written())
}

// The starred sample's place among a character's samples, which leave out the empty boxes.
pub fn Hand.starred_choice(self, symbol: Str) -> Size? {
  claim match @sheet(symbol).star {
    some(box) =>
      result is some(choice) and @samples(symbol).get(choice) == @sheet(symbol).boxes[box]
    none => result is none
  }

  @samples(symbol).find(try @sheet(symbol).starred())
}

pub fn Hand.knows(self, symbol: Str) -> Bool { not @samples(symbol).is_empty() }

pub fn Hand.is_empty(self) -> Bool { not @sheets.any((symbol, _) => @knows(symbol)) }

// Puts a sample in the first empty box. Returns false if there's no room, or it's there already.
// If it's the `best` one, it's starred too, unless another is.
pub fn Hand.add(edit self, symbol: Str, sample: Sample, best: Sample? = none) -> Bool {
  claim if not result { identical(self, old self) }
  claim every other: Text {
    other == symbol or @sheets.get(other) == (old @sheets).get(other)
  }

  claim only_fills((old self).sheet(symbol), @sheet(symbol), [sample])
  claim @sheet(symbol).has_all_that_fit([sample])
  claim carries_star((old self).sheet(symbol), @sheet(symbol), best)

  var sheet = @sheet(symbol)
  if sheet.boxes.has(sample) { return false }
  free = sheet.boxes.find_where(other => not other.is_written()) else return false
  sheet.boxes[free] = sample
  if sheet.star is none and best == sample { sheet.toggle_star(free) }
  @sheets[symbol] = sheet
  true
}

// Each box is as it was, or else was empty and now has one of the offered samples.
spec fn only_fills(before: Sheet, after: Sheet, offered: [Sample]) -> Bool {
  every box in 0..boxes_per_sheet {
    after.boxes[box] == before.boxes[box]
      or (not before.boxes[box].is_written() and offered.has(after.boxes[box]))
  }
}

// A star stays where it was. If there was none, it's on the best sample if that was added.
spec fn carries_star(before: Sheet, after: Sheet, best: Sample?) -> Bool {
  if before.star is not none { return after.star == before.star }
  every box in 0..boxes_per_sheet {
    is_added = not before.boxes[box].is_written() and after.boxes[box].is_written()
    (after.star == box) == (is_added and best == after.boxes[box])
  }
}

spec fn Sheet.has_all_that_fit(self, samples: [Sample]) -> Bool {
  samples.all(sample => @boxes.has(sample)) or @boxes.all(box => box.is_written())
}

// What became of another hand's samples, apart from those that were here already.
pub data Tally { added: Int = 0, crowded_out: Int = 0, unwritable: Int = 0 }

// Adds as many of another hand's samples as there's room for.
pub fn Hand.absorb(edit self, other: Hand) -> Tally {
  // No sample of yours is lost or changed, and none goes to the wrong character.
  claim every symbol: Text {
    only_fills((old self).sheet(symbol), @sheet(symbol), other.sheet(symbol).boxes)
  }

  // No star of yours moves, and a sample that's added keeps its own if you have none.
  claim every symbol: Text {
    carries_star((old self).sheet(symbol), @sheet(symbol), other.sheet(symbol).starred())
  }

  // Nothing is kept that isn't of one visible character.
  claim every symbol: Text {
    is_writable(symbol) or @sheets.get(symbol) == (old @sheets).get(symbol)
  }

  // All the rest is taken, as far as there's room.
  claim every symbol in other.sheets.keys() {
    if is_writable(symbol) { @sheet(symbol).has_all_that_fit(other.samples(symbol)) }
  }

  var tally = Tally {}
  keys = other.sheets.keys()
  for at, symbol in keys {
    invariant every done in keys[..at] {
      if is_writable(done) { @sheet(done).has_all_that_fit(other.samples(done)) }
    }

    invariant every key: Text {
      carries_star((old self).sheet(key), @sheet(key), other.sheet(key).starred())
    }

    invariant every key: Text {
      keys[..at].has(key) or @sheets.get(key) == (old @sheets).get(key)
    }

    if is_writable(symbol) {
      @add_all(symbol, other.samples(symbol), other.sheet(symbol).starred(), edit tally)
    } else {
      tally.unwritable += other.samples(symbol).size
    }
  }

  tally
}

fn Hand.add_all(edit self, symbol: Str, samples: [Sample], best: Sample?, edit tally: Tally) {
  proved require samples.all(sample => sample.is_written())
  claim every other: Text {
    other == symbol or @sheets.get(other) == (old @sheets).get(other)
  }

  claim only_fills((old self).sheet(symbol), @sheet(symbol), samples)
  claim @sheet(symbol).has_all_that_fit(samples)
  claim carries_star((old self).sheet(symbol), @sheet(symbol), best)

  for sample in samples {
    if @add(symbol, sample, best: best) {
      tally.added += 1
    } else if not @sheet(symbol).boxes.has(sample) {
      tally.crowded_out += 1
    }
  }
}
