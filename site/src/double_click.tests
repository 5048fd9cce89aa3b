import test_tabs { BrowserTab, css, open_blank_tab, open_tab, wait }
import ./driving { draw, pad, store_hand, tile }
import ./fixtures { hand_of, starring }
import ./reading { heading_of, ink_in, stored_hand, strokes_in }

with test_tabs

fn click_again(tab: BrowserTab, gap: Duration) {
  wait(gap)
  tab.pointer_down()
  tab.pointer_up()
}

// How many strokes each of the lesson's boxes has.
fn strokes_of(tab: BrowserTab) -> List<Int> { [1, 2, 3].map(box => strokes_in(ink_in(tab, box))) }

test "a double-click opens a lesson with empty boxes, and the character is still asked for" {
  set_time_limit(120s)
  tab = open_tab("/")
  tab.resize(1280, 900)
  tab.type("Your message", "Café for two?")
  tab.click("Write 1 character")
  click_again(tab, each(80ms, 150ms, 450ms))
  expect strokes_of(tab) == [0, 0, 0]
  tab.click("Close")
  expect tab.texts(css(".wanted li")) == ["é"]
}

const letters = "abcdefghijklmnopqrstuvwxyz"

// Each small letter has three samples, and the first is starred.
fn open_full_hand(width: Int, height: Int) -> BrowserTab {
  var hand = hand_of(letters.repeat(3))
  for letter in letters.chars { hand = starring(hand, "{letter}", 0) }
  tab = open_blank_tab()
  if width < 600 { tab.add_touch_screen() }
  tab.resize(width, height)
  tab.set_reduced_motion(true)
  tab.set_frame_rate(4)
  tab.visit("/")
  store_hand(tab, hand)
  tab
}

test "double-clicking a tile at the foot of the page changes no sample or star" {
  set_time_limit(120s)
  tab = open_full_hand(1280, 900)
  before = stored_hand(tab)
  for symbol in ["e", "m", "v"] {
    tab.scroll_by(css(".alphabet"), 0.0, 5000.0)
    tab.click(tile(symbol))
    click_again(tab, 150ms)
    expect tab.texts(css("dialog h2 b")) == [symbol] and stored_hand(tab) == before
    tab.press("escape")
    wait(1s)
  }
}

type Pointer = mouse | finger

// A place in the window, in pixels.
data Place { x: F64, y: F64 }

// Holds a pointer down at a place within an element, and slides it to the right before lifting it.
fn press(
  tab: BrowserTab,
  pointer: Pointer,
  frame: Str,
  at: Place,
  hold: Duration = 0ms,
  slide: F64 = 0.0,
) {
  corner = tab.bounding_box(frame)
  (x, y) = (at.x - corner.x, at.y - corner.y)
  match pointer {
    :mouse => {
      tab.point_at(frame, x, y)
      tab.pointer_down()
      wait(hold)
      tab.point_at(frame, x + slide, y)
      tab.pointer_up()
    }
    :finger => {
      tab.finger_down(frame, x, y)
      wait(hold)
      tab.finger_move(frame, x + slide, y)
      tab.finger_up()
    }
  }
}

// Scrolls a phone's page until a tile is where the middle of a part of its lesson will be. Gives
// that place, and the tile's letter.
fn line_up(tab: BrowserTab, part: Str) -> (Place, Text) {
  tab.click(tile("b"))
  goal = tab.bounding_box(part)
  tab.press("escape")
  wait(1s)

  (x, y) = (goal.x + goal.width / 2.0, goal.y + goal.height / 2.0)
  tiles = tab.bounding_boxes(css(".tile"))
  column = tiles.find_where(box => x < box.x + box.width) else panic("no tile is that far along")
  (box, symbol) = (tiles[column], letters[column..column + 1])
  tab.scroll_by(tile(symbol), 0.0, box.y + box.height / 2.0 - y)
  expect tab.bounding_box(tile(symbol)).y.is_near(y - box.height / 2.0, 1.0)
  (Place { x: x.clamp(box.x + 2.0, box.x + box.width - 2.0), y }, symbol)
}

test "double-tapping a tile on a phone changes no sample or star" {
  set_time_limit(120s)
  tab = open_full_hand(390, 844)
  before = stored_hand(tab)
  tab.hover(tile("c"))
  tab.scroll_by(tile("c"), 0.0, tab.bounding_box(tile("c")).y - 320.0)
  box = tab.bounding_box(tile("c"))
  expect box.y.is_near(320.0, 1.0)

  middle = Place { x: box.x + box.width / 2.0, y: box.y + box.height / 2.0 }
  press(tab, :finger, tile("c"), middle)
  wait(150ms)
  press(tab, :finger, css("dialog"), middle)
  expect tab.texts(css("dialog h2 b")) == ["c"] and stored_hand(tab) == before
}

test "a double-click or a double tap on Write my alphabet opens it at a, with empty boxes" {
  set_time_limit(120s)
  (pointer, width, height): (Pointer, Int, Int) = each((:mouse, 1280, 900), (:finger, 390, 844))
  tab = open_blank_tab()
  if pointer == :finger { tab.add_touch_screen() }
  tab.resize(width, height)
  tab.visit("/")
  tab.hover("Write my alphabet")
  box = tab.bounding_box("Write my alphabet")
  middle = Place { x: box.x + box.width / 2.0, y: box.y + box.height / 2.0 }
  press(tab, pointer, "Write my alphabet", middle)
  wait(150ms)
  press(tab, pointer, css("dialog"), middle)
  expect heading_of(tab) == ["Write a small a", "1 of 26"]
  expect strokes_of(tab) == [0, 0, 0]
}

test "a second click or tap does nothing, whatever part of the lesson it lands on" {
  set_time_limit(120s)
  tab = open_full_hand(390, 844)
  before = stored_hand(tab)
  pointer: Pointer = each(:mouse, :finger)

  // It may be a little aside, slip as it's held, and only lift once the half second is up.
  (gap, aside, slide) = each((80ms, 0.0, 0.0), (490ms, 6.0, 4.0))
  for part in [pad(1), pad(2), pad(3), "Clear sample 1", "Star sample 2", "Back", "Next", "Close"] {
    (at, symbol) = line_up(tab, part)
    press(tab, pointer, tile(symbol), at)
    wait(gap)
    press(tab, pointer, css("dialog"), Place { ..at, y: at.y + aside }, hold: 80ms, slide: slide)
    expect stored_hand(tab) == before
    expect tab.texts(css("dialog h2 b")) == [symbol] and tab.is_focused("Next")
    tab.press("escape")
    wait(1s)
  }
}

test "a dot that's later or elsewhere counts at once, and so does a line from the same place" {
  set_time_limit(120s)
  tab = open_full_hand(390, 844)
  pointer: Pointer = each(:mouse, :finger)
  for i, (gap, aside, slide) in [(510ms, 0.0, 0.0), (50ms, 45.0, 0.0), (50ms, 0.0, 20.0)] {
    (at, symbol) = line_up(tab, pad(1))
    press(tab, pointer, tile(symbol), at)
    wait(gap)
    press(tab, pointer, css("dialog"), Place { ..at, y: at.y + aside }, slide: slide)
    expect strokes_of(tab) == [2 + i, 1, 1]
    tab.press("escape")
    wait(1s)
  }
}

test "a button works at once if it's elsewhere, or if the keyboard presses it after a double-click" {
  set_time_limit(120s)
  tab = open_full_hand(1280, 900)
  tab.click(tile("b"))
  click_again(tab, 80ms)
  each(tab.click("Next"), tab.press_in("Next", "enter"))
  expect tab.is_visible("3 of 26")
}

test "a dot is a sample, and two quick dots are both kept, even at one spot" {
  set_time_limit(120s)
  tab = open_tab("/")
  tab.click(".: 0 samples")
  wait(1s)
  draw(tab, 1, [(150, 0)])
  tab.click("Close")
  expect tab.is_visible(".: 1 sample")

  tab.click(":: 0 samples")
  wait(1s)
  for (box, y) in [(1, -80), (1, 0), (2, 0), (2, 0)] {
    draw(tab, box, [(150, y)])
    wait(150ms)
  }

  expect strokes_of(tab) == [2, 2, 0]
}

test "in a lesson that the keyboard opened, a click is a dot at once, but a right click isn't" {
  tab = open_tab("/")
  tab.press_in("a: 0 samples", "enter")
  draw(tab, 1, [(150, 0)])
  tab.right_click(pad(2))
  expect strokes_of(tab) == [1, 0, 0]
}

test "a stylus's second tap leaves no mark and shuts out no finger, unless it goes on to write" {
  (start, slip, far) = (Spot { x: 150, y: 0 }, Spot { x: 160, y: 0 }, Spot { x: 200, y: 0 })
  writes = each(true, false)
  var presses = Presses()
  presses.press(1, :stylus, 0, start, hold_back: true)
  presses.drag(1, slip)
  if writes { presses.drag(1, far) }
  expect presses.lift(1, start) == if writes { [start, slip, far, start] } else { none }
  presses.press(2, :finger, 1, start)
  expect (presses.lift(2, start) is none) == writes
}
