// These try stars through the whole page.
import codec
import sha256
import test_tabs { BrowserTab, css, open_tab }
import ./driving { draw, load, set_stack, store_hand, store_hand_text, tile }
import ./fixtures { hand_of, sheet_of, starring }
import ./hand { Hand, Sample, Spot }
import ./reading { has_part, ink_of, points_of, saved_pages, shown_lines, stars_of, strokes_in }

with test_tabs

// A sample with this many strokes, by which it can be told from the others on a card.
fn comb(teeth: Int) -> Sample {
  Sample {
    strokes: List.filled_by(teeth, i => [Spot { x: 50 * i, y: -100 }, Spot { x: 50 * i, y: 0 }]),
  }
}

// The first, second and third samples of a, b and n have one, two and three strokes.
fn open_own_hand(browser: Str = "desk") -> BrowserTab {
  hand = Hand { sheets: Map.of(["a", "b", "n"], it => (it, sheet_of([1, 2, 3].map(comb)))) }
  tab = open_tab("/", browser: browser)
  store_hand(tab, hand)
  tab.type("Your message", "banana")
  tab.click("My own")
  tab
}

// The box that each letter on the card came from.
fn boxes_used(tab: BrowserTab) -> List<Int> { ink_of(tab).map(path => strokes_in(path)) }

fn press_star(tab: BrowserTab, symbol: Str, box: Int) {
  tab.click(tile(symbol))
  tab.click("Star sample {box}")
  tab.click("Close")
}

// The boxes that "banana" uses along the dial, in two sittings.
fn along_the_dial(tab: BrowserTab) -> List<List<Int>> {
  var used = List<List<Int>>()
  for _ in 0..2 {
    for humanity in ["0", "25", "62", "100"] {
      tab.type("How human", humanity)
      used.push(boxes_used(tab))
    }

    tab.click("Write it again")
  }

  used
}

test "every a is the starred one, all along the dial, and the b and the n's are as they were" {
  set_time_limit(120s)
  (bare, starred) = (open_own_hand(), open_own_hand(browser: "laptop"))
  press_star(starred, "a", 2)
  (before, after) = (along_the_dial(bare), along_the_dial(starred))
  expect before[0] == [1, 1, 1, 1, 1, 1] and before[3] != before[7]
  for i, used in before { expect after[i] == [used[0], 2, used[2], 2, used[4], 2] }
}

test "a tile shows its starred sample and a star, or else its first sample" {
  tab = open_own_hand()
  press_star(tab, "a", 2)
  expect tab.count(css(".tile .star")) == 1 and tab.count(css(`[aria-label^="a:"] .star`)) == 1
  expect box_on_tile(tab, "a: 3 samples, with a star") == 2
    and box_on_tile(tab, "b: 3 samples") == 1
  press_star(tab, "a", 2)
  expect tab.count(css(".tile .star")) == 0 and box_on_tile(tab, "a: 3 samples") == 1
}

fn box_on_tile(tab: BrowserTab, label: Str) -> Int {
  strokes_in(tab.attribute(css("[aria-label=\"{label}\"] .line"), "d") else "")
}

test "a star moves, and once it's taken away the note is what it was" {
  set_time_limit(120s)
  tab = open_own_hand()
  before = ink_of(tab)
  press_star(tab, "a", 2)
  press_star(tab, "a", 3)
  expect boxes_used(tab) is [_, 3, _, 3, _, 3] and ink_of(tab) != before
  press_star(tab, "a", 3)
  expect ink_of(tab) == before
}

test "a star stays when another box is cleared, and comes back with its own sample" {
  set_time_limit(120s)
  tab = open_own_hand()
  press_star(tab, "a", 3)
  tab.click(tile("a"))
  tab.click("Clear sample 1")
  expect stars_of(tab) == [3] and tab.is_disabled("Star sample 1")
  tab.click("Close")
  expect boxes_used(tab) is [_, 3, _, 3, _, 3]

  tab.click(tile("a"))
  tab.click("Clear sample 3")
  expect stars_of(tab) == []
  tab.click("Undo")
  expect stars_of(tab) == [3]
  tab.reload()
  expect boxes_used(tab) is [_, 3, _, 3, _, 3]
  tab.click(tile("a"))
  expect stars_of(tab) == [3]
}

test "a starred letter is still joined and slanted, and a doubled one still has two samples" {
  set_time_limit(120s)
  tab = open_own_hand()
  press_star(tab, "a", 2)
  tab.type("Your message", "naaa")
  tab.type("How human", "25")
  expect boxes_used(tab) is [_, 2, 3, 2] and has_part(tab, 1, "join") and has_part(tab, 2, "join")
  expect points_of(tab, 1)[0].0 == points_of(tab, 1)[1].0
  tab.type("How human", "100")
  expect points_of(tab, 1)[0].0 != points_of(tab, 1)[1].0
}

test "in Edith's hand, a star only counts for a character that she borrows" {
  set_time_limit(120s)
  tab = open_own_hand()
  tab.click("Borrow Edith’s")
  before = ink_of(tab)
  tab.type("Your message", "Zoë")
  tab.click(css(".note-card button"))
  draw(tab, 1, [(100, -100), (100, 0)])
  for x in [100, 150] { draw(tab, 2, [(x, -100), (x, 0)]) }
  tab.click("Star sample 2")
  tab.click("Done")
  press_star(tab, "a", 2)
  for humanity in ["0", "100"] {
    tab.type("How human", humanity)
    expect boxes_used(tab) is [_, _, 2]
  }

  tab.type("Your message", "banana")
  tab.type("How human", "62")
  expect ink_of(tab) == before
}

test "each card of a stack has the starred a, and is saved as shown, though the star moves" {
  set_time_limit(120s)
  tab = open_own_hand()
  set_stack(tab, `ban {name}`, ["Name", "ana", "nab"])
  press_star(tab, "a", 2)
  expect boxes_used(tab) is [_, 2, _, 0, 2, _, 2]
  first = shown_lines(tab)
  tab.click("Next")
  expect boxes_used(tab) is [_, 2, _, 0, _, 2, _]
  second = shown_lines(tab)

  tab.click("Save all the cards")
  press_star(tab, "a", 3)
  expect tab.is_visible("Saving card 1 of 2")
  pages = saved_pages(tab)
  expect pages.map(marks => marks[1]) == [first, second] and pages.all(marks => marks.size == 3)
  expect boxes_used(tab) is [_, 3, _, 0, _, 3, _]
}

test "the SVG of a note in your own hand has the lines that are shown" {
  tab = open_own_hand()
  press_star(tab, "a", 3)
  tab.click("Save as SVG")
  lines = shown_lines(tab).words().list()[3..].join(" ")
  expect boxes_used(tab) is [_, 3, _, 3, _, 3]
    and tab.downloads()[0].text().contains("d=\"{lines}\"")
}

test "a backup's sample keeps its star, unless its character has one or has no room" {
  set_time_limit(120s)
  tablet = open_own_hand()
  tablet.click(tile("a"))
  tablet.click("Clear sample 3")
  tablet.click("Star sample 2")
  tablet.click("Close")
  tablet.click("Back up my hand")

  // The six samples of b and n are added each time.
  (own, notice, label, stars): (Hand, Str, Str, List<Int>) = each(
    (Hand(), "Added 8 samples.", "a: 2 samples, with a star", [2]),
    (starring(hand_of("a"), "a", 0), "Added 8 samples.", "a: 3 samples, with a star", [1]),
    (hand_of("aaa"), "Added 6 samples.", "a: 3 samples", []),
  )

  laptop = open_tab("/", browser: "laptop")
  store_hand(laptop, own)
  load(laptop, tablet.downloads()[0].body, notice)
  laptop.reload()
  expect box_on_tile(laptop, label) == (stars.first() else 1)
  laptop.click(label)
  expect stars_of(laptop) == stars
}

// A hand as the page saved it, and backed it up, before there were stars.
const older_hand = `{"sheets":{"a":{"boxes":[`
  + `{"strokes":[[{"x":0,"y":0},{"x":60,"y":-100}]]},`
  + `{"strokes":[[{"x":0,"y":0},{"x":40,"y":-100},{"x":80,"y":0}]]},`
  + `{"strokes":[[{"x":0,"y":-100},{"x":50,"y":0},{"x":90,"y":-100}]]}]},"n":{"boxes":[`
  + `{"strokes":[[{"x":20,"y":-100},{"x":20,"y":0}],[{"x":20,"y":-150}]]},`
  + `{"strokes":[]},`
  + `{"strokes":[[{"x":0,"y":-50},{"x":70,"y":-90},{"x":70,"y":0}]]}]}}}`

fn fingerprint(tab: BrowserTab) -> Text { codec.hex(sha256.sha256(ink_of(tab).join("\n"))[..6]) }

test "a hand or a backup from before stars has all its samples, and its cards keep their ink" {
  set_time_limit(120s)
  tab = open_tab("/")
  if each(true, false) {
    store_hand_text(tab, older_hand)
    tab.reload()
  } else {
    load(tab, older_hand, "Added 5 samples.")
  }

  expect tab.is_visible("a: 3 samples") and tab.is_visible("n: 2 samples")
  expect tab.count(css(".tile .star")) == 0
  tab.click("My own")
  set_stack(tab, `naan {name}`, ["Name", "anna", "nana"])
  var prints = List<Text>()
  for turn in ["Next", "Previous"] {
    for humanity in ["0", "25", "62", "100"] {
      tab.type("How human", humanity)
      prints.push(fingerprint(tab))
    }

    tab.click(turn)
  }

  // These were taken from the last build that had no stars.
  expect prints == [
    "ff5862417b1f", "43b26a78683c", "6b7ef9cd70a0", "f28050ee7d32", "6a525a8593d1", "ae4665c1e8db",
    "d09af0c5b74c", "6981b38bc9da",
  ]
}
