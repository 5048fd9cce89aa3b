import test_tabs { BrowserTab, css, open_blank_tab, open_tab }
import ./driving { draw, pad }
import ./reading { ink_in, stars_of }

with test_tabs

fn open_sheet(symbol: Str) -> BrowserTab {
  tab = open_tab("/")
  tab.click("{symbol}: 0 samples")
  tab
}

fn marker(tab: BrowserTab, name: Str) -> List<Text?> {
  ["cx", "cy"].map(axis => tab.attribute(css(".pad .{name}"), axis))
}

test "a sample is drawn where it was written, and its entry and exit are marked" {
  tab = open_sheet("i")
  expect tab.texts(css("dialog h2")) == ["Write a small i"]
  draw(tab, 2, [(150, -16), (150, 0)])
  draw(tab, 2, [(150, -150)])
  expect ink_in(tab, 2) == "M150,-16 150,-8 150,0 M150,-150 150,-150" and ink_in(tab, 1) == ""
  expect marker(tab, "entry") == ["150", "-16"] and marker(tab, "exit") == ["150", "0"]
}

test "samples outlast Escape and a reload" {
  tab = open_sheet("l")
  draw(tab, 1, [(150, -200), (150, 0)])
  draw(tab, 3, [(160, -200), (140, 0)])
  tab.press("escape")
  tab.reload()
  expect tab.is_visible("l: 2 samples")
  expect tab.texts(css("h3"))[0].lower_ascii() == "small letters · 1 of 26"
}

test "Undo takes back a stroke or a Clear, but nothing on another sheet" {
  tab = open_sheet("a")
  draw(tab, 1, [(100, 0)])
  draw(tab, 1, [(200, 0)])
  tab.click("Undo")
  tab.click("Clear sample 1")
  expect ink_in(tab, 1) == ""
  tab.click("Undo")
  expect ink_in(tab, 1) == "M100,0 100,0"
  tab.click("Next")
  expect tab.is_visible("2 of 26") and ink_in(tab, 1) == "" and tab.is_disabled("Undo")
  tab.click("Back")
  expect ink_in(tab, 1) == "M100,0 100,0"
}

// The first and third boxes each have a dot.
fn open_with_two_dots() -> BrowserTab {
  tab = open_sheet("a")
  draw(tab, 1, [(100, 0)])
  draw(tab, 3, [(200, 0)])
  tab
}

test "a star is put on, moved and taken off from the keyboard, and no sample changes" {
  tab = open_with_two_dots()
  expect stars_of(tab) == [] and tab.is_disabled("Star sample 2")
  tab.press_in("Clear sample 1", "tab")
  tab.press("enter")
  expect stars_of(tab) == [1] and tab.is_focused("Star sample 1")
  tab.press_in("Star sample 3", "space")
  expect stars_of(tab) == [3]
  tab.press("space")
  expect stars_of(tab) == []
  expect [1, 2, 3].map(box => ink_in(tab, box)) == ["M100,0 100,0", "", "M200,0 200,0"]
}

test "a stroke keeps a star, Clear removes it, and Undo takes back each change in turn" {
  tab = open_with_two_dots()
  tab.click("Star sample 1")
  tab.click("Star sample 3")
  draw(tab, 3, [(250, 0)])
  expect stars_of(tab) == [3]
  tab.click("Clear sample 3")
  expect stars_of(tab) == [] and tab.is_disabled("Star sample 3")
  tab.click("Undo")
  expect stars_of(tab) == [3] and ink_in(tab, 3) == "M200,0 200,0 M250,0 250,0"
  tab.click("Undo")
  expect stars_of(tab) == [3] and ink_in(tab, 3) == "M200,0 200,0"
  tab.click("Undo")
  expect stars_of(tab) == [1]
  tab.click("Undo")
  expect stars_of(tab) == [] and ink_in(tab, 3) == "M200,0 200,0"
}

test "two tabs share one star, and either can clear its box" {
  set_time_limit(120s)
  (first, second) = (open_with_two_dots(), open_tab("/"))
  second.click("a: 2 samples")
  first.click("Star sample 1")
  second.click("Star sample 3")
  expect stars_of(first) == [3] and first.is_disabled("Undo")
  draw(first, 2, [(150, 0)])
  expect stars_of(second) == [3]
  first.click("Clear sample 3")
  expect stars_of(second) == [] and second.is_disabled("Star sample 3")
}

test "on a phone, each star is beside its Clear and under its own box" {
  set_time_limit(120s)
  tab = open_blank_tab()
  tab.add_touch_screen()
  tab.visit("/")
  (width, height) = each((320, 568), (390, 800), (568, 300), (740, 360))
  tab.resize(width, height)
  tab.click("Write my alphabet")
  expect not tab.overflows_horizontally(css("dialog, .sheet"))
  for box in 1..=3 {
    frame = tab.bounding_box(pad(box))
    (clear, star) = (tab.bounding_box("Clear sample {box}"), tab.bounding_box("Star sample {box}"))
    expect frame.x <= clear.x and clear.x + clear.width <= star.x and star.y == clear.y
    expect star.x + star.width <= frame.x + frame.width and min(star.width, star.height) >= 24.0
  }
}

test "an interrupted stroke is dropped, and a second finger leaves no mark" {
  tab = open_sheet("a")
  tab.finger_down(pad(1), 100.0, -100.0)
  tab.finger_move(pad(1), 200.0, 0.0)
  tab.cancel_touch()
  expect ink_in(tab, 1) == "" and tab.count(css(".wet")) == 0
  tab.finger_down(pad(1), 100.0, 0.0)
  tab.finger_down(pad(1), 300.0, 50.0, finger: 2)
  tab.finger_move(pad(1), 250.0, 50.0, finger: 2)
  tab.finger_up(finger: 2)
  tab.finger_up()
  expect ink_in(tab, 1) == "M100,0 100,0"
}

test "two tabs can write on one sheet, and Undo doesn't erase the other's work" {
  set_time_limit(120s)
  (first, second) = (open_sheet("a"), open_sheet("a"))
  draw(first, 1, [(100, 0)])
  draw(second, 2, [(200, 0)])
  expect ink_in(first, 1) == "M100,0 100,0" and ink_in(first, 2) == "M200,0 200,0"
  expect first.is_disabled("Undo")
}

// A page test has no stylus, but a mouse takes over from a finger in the same way, so it stands in.
test "a stylus takes over from a resting palm, in its own box or the next" {
  set_time_limit(120s)
  tab = open_sheet("a")
  tab.finger_down(pad(each(1, 2)), 300.0, 100.0)
  expect tab.count(css(".wet")) == 1
  draw(tab, 1, [(150, -16), (150, 0)])
  draw(tab, 1, [(150, -150)])
  tab.finger_up()
  expect ink_in(tab, 1) == "M150,-16 150,-8 150,0 M150,-150 150,-150" and ink_in(tab, 2) == ""
  expect tab.count(css(".wet")) == 0
}

test "a palm that lands, slides and lifts doesn't disturb the stylus" {
  set_time_limit(120s)
  tab = open_sheet("a")
  palm = pad(each(1, 2))
  tab.point_at(pad(1), 150.0, -16.0)
  tab.pointer_down()
  tab.finger_down(palm, 300.0, 100.0)
  tab.finger_move(palm, 250.0, 100.0)
  each(tab.finger_up(), tab.cancel_touch())
  tab.point_at(pad(1), 150.0, 0.0)
  tab.pointer_up()
  expect ink_in(tab, 1) == "M150,-16 150,-8 150,0" and ink_in(tab, 2) == ""
}

test "a finger still writes after a mouse has" {
  tab = open_sheet("a")
  draw(tab, 1, [(150, 0)])
  tab.finger_down(pad(2), 100.0, 0.0)
  tab.finger_up()
  expect ink_in(tab, 2) == "M100,0 100,0"
}

test "a stroke that runs into the next box stops at the edge of its own" {
  tab = open_sheet("a")
  tab.finger_down(pad(1), 345.0, 0.0)
  tab.finger_move(pad(2), 100.0, 0.0)
  tab.finger_up()
  tab.finger_down(pad(2), 100.0, 0.0)
  tab.finger_up()
  expect ink_in(tab, 1).ends_with(" 360,0") and ink_in(tab, 2) == "M100,0 100,0"
}

test "a finger that's down when the sheet is turned doesn't block the next sheet" {
  tab = open_sheet("a")
  tab.finger_down(pad(1), 200.0, 0.0)
  tab.press_in("Next", "enter")
  tab.finger_up()
  tab.finger_down(pad(1), 100.0, 0.0)
  tab.finger_up()
  expect tab.is_visible("2 of 26") and ink_in(tab, 1) == "M100,0 100,0"
}

// Whether all of an element is inside another, and so isn't scrolled out of sight.
fn is_in_view(tab: BrowserTab, target: Str, within: Str = css("dialog")) -> Bool {
  (frame, box) = (tab.bounding_box(within), tab.bounding_box(target))
  frame.y <= box.y and box.y + box.height <= frame.y + frame.height
}

test "a phone on its side shows which letter to write" {
  tab = open_tab("/")
  tab.resize(740, 360)
  tab.click("Write my alphabet")
  expect is_in_view(tab, css("dialog h2"))
}

test "in any window, the letter, a box that's big enough to write in and Next all show at once" {
  set_time_limit(120s)
  tab = open_tab("/")
  tab.set_reduced_motion(true)
  for width in [320, 400, 568, 600, 844, 1280] {
    for height in [300, 360, 440, 520, 568, 640, 800] {
      if width < 568 and height < 440 { continue }
      tab.resize(width, height)
      tab.click("Write my alphabet")
      expect [css("dialog h2"), pad(1), "Next"].all(target => is_in_view(tab, target))
      expect is_in_view(tab, pad(1), within: css(".sheet"))
      box = tab.bounding_box(pad(1))
      expect box.width >= 110.0 and box.height.is_near(box.width * 400.0 / 360.0, 1.0)
      tab.press("escape")
    }
  }
}
