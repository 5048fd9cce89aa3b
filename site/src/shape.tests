import ./edith { ediths_hand }
import ./fixtures { stroke }

fn ends(strokes: [Stroke]) -> Text {
  shape = Shape.of(Sample { strokes })
  (some(entry), some(exit)) = (shape.entry_point(), shape.exit_point()) else return "nowhere"
  "{entry.x.to_fixed(0)},{entry.y.to_fixed(0)} to {exit.x.to_fixed(0)},{exit.y.to_fixed(0)}"
}

test "an i is entered and left by its stem, whether it's dotted first or last" {
  (stem, dot) = (stroke([(50, -100), (50, -10), (70, 0)]), stroke([(50, -150)]))
  expect ends([stem, dot]) == "50,-100 to 70,0"
  expect ends([dot, stem]) == "50,-100 to 70,0"
}

test "a t isn't left by its crossbar" {
  expect ends([stroke([(50, -170), (50, 0)]), stroke([(10, -90), (100, -98)])]) == "50,-170 to 50,0"
}

test "an i isn't left by a ring over it, or a t by a crossbar that's longer than its stem" {
  ring = stroke([(50, -170), (70, -150), (50, -130), (30, -150), (50, -170)])
  expect ends([stroke([(50, -100), (50, 0)]), ring]) == "50,-100 to 50,0"
  crossbar = stroke([(20, -100), (190, -105)])
  expect ends([stroke([(100, -150), (100, 0)]), crossbar]) == "100,-150 to 100,0"
}

test "a long accent isn't part of the letter's body" {
  expect ends([stroke([(50, -90), (50, 0)]), stroke([(40, -130), (80, -190)])]) == "50,-90 to 50,0"
}

type Mark = dot | ring | tilde | crossbar | cedilla
type Reach = Int where 5 <= it <= 60

fn Mark.drawn(self, r: Reach) -> Stroke {
  match self {
    :dot => stroke([(180, -110 - r)])
    :ring => stroke([
      (180, -120),
      (180 + r, -120 - r),
      (180, -120 - 2 * r),
      (180 - r, -120 - r),
      (180, -120),
    ])
    :tilde => stroke([(180 - 3 * r, -130), (180 - r, -150), (180 + r, -130), (180 + 3 * r, -150)])
    :crossbar => stroke([(180 - 3 * r, -90), (180 + 3 * r, -90 - r)])
    :cedilla => stroke([(180, 0), (180 + r, r), (180 - r, 2 * r)])
  }
}

test "a mark of any size, made first or last, doesn't move a small letter's entry or exit" (
  mark: Mark,
  reach: Reach,
  is_first: Bool,
) {
  for letter in "abcdefghijklmnopqrstuvwxyz".chars {
    for Sample { strokes } in ediths_hand.samples("{letter}") {
      marked = if is_first { [mark.drawn(reach)] + strokes } else { strokes + [mark.drawn(reach)] }
      expect ends(marked) == ends(strokes)
    }
  }
}

test "a k is entered by its stem, and left by its leg" {
  (stem, leg) = (stroke([(20, -200), (20, 0)]), stroke([(80, -100), (20, -50), (90, 0)]))
  expect ends([stem, leg]) == "20,-200 to 90,0"
}

test "a sign that's all marks is entered and left by them" {
  bars = [stroke([(0, -80), (90, -80)]), stroke([(0, -50), (90, -50)])]
  expect ends(bars) == "0,-80 to 90,-50"
}

test "an i that's written under the baseline still isn't left by its dot" {
  expect ends([stroke([(50, 0), (50, 100)]), stroke([(50, -50)])]) == "50,0 to 50,100"
}

test "a lone dot has both ends, and a blank has neither" {
  expect ends([stroke([(9, 0)])]) == "9,0 to 9,0"
  expect ends([]) == "nowhere"
}

test "smoothing passes through each spot in turn, and keeps near the line between them" (
  sample: Sample,
) {
  for k, line in Shape.of(sample).strokes {
    spots = sample.strokes[k].map(spot => Vector { x: F64(spot.x), y: F64(spot.y) })
    expect line[0] == spots[0]
    var at = 0
    for j in 1..spots.size {
      (from, to) = (spots[j - 1], spots[j])
      while (line[at] - to).length() > 1e-9 {
        at += 1
        detour = (line[at] - from).length() + (to - line[at]).length()
        expect detour < 1.15 * (to - from).length()
      }
    }

    expect at == line.size - 1
  }
}
