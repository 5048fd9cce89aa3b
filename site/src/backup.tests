import json
import random
import test_tabs { BrowserTab, css, open_tab }
import ./driving { draw, load, store_hand }
import ./fixtures { hand_of, slash }

with test_tabs

test "a backup carries a hand to another device, and loading it twice adds nothing" {
  set_time_limit(120s)
  tablet = open_tab("/")
  tablet.click("q: 0 samples")
  draw(tablet, 1, [(150, -100), (150, 100)])
  tablet.click("Close")
  tablet.click("Back up my hand")

  laptop = open_tab("/", browser: "laptop")
  load(laptop, tablet.downloads()[0].body, "Added 1 sample.")
  load(laptop, tablet.downloads()[0].body, "Nothing was added.")
  expect laptop.is_visible("q: 1 sample")
}

test "a backup's samples that there's no room for are mentioned" {
  var backup = hand_of("b")
  for width in [1, 2] { _ = backup.add("a", slash(width)) }
  tab = open_tab("/")
  load(tab, json.encode(hand_of("aaa")), "Added 3 samples.")
  load(tab, json.encode(backup), "Added 1 sample.")
  expect tab.is_visible("Left out 2 samples whose boxes are full.")
}

// The page lists the newest first, and this gives them in the order that they came.
fn notices_of(tab: BrowserTab) -> List<Text> {
  tab.texts(css(".toasts > *")).map(toast => toast.replace(" ×", "")).reversed()
}

test "a backup gets a notice for each thing that became of its samples" {
  var backup = hand_of("ab")
  for key in ["a", "hello"] { _ = backup.add(key, slash(1)) }
  tab = open_tab("/")
  store_hand(tab, hand_of("aaa"))
  load(tab, json.encode(backup), "Added 1 sample.")
  expect notices_of(tab) == [
    "Added 1 sample.",
    "Left out 1 sample whose boxes are full.",
    "Left out 1 sample that wasn’t of one visible character.",
  ]
}

test "a sample that you have already isn't said to be left out, though its boxes are full" {
  tab = open_tab("/")
  store_hand(tab, hand_of("aaa"))
  load(tab, json.encode(hand_of("a")), "Nothing was added.")
  expect notices_of(tab) == ["Nothing was added. You have those samples already."]
}

// The number of samples in the notice that has these words, or 0 if there's no such notice.
fn figure(tab: BrowserTab, before: Str, after: Str) -> Int {
  for count in 1..=9 {
    if tab.is_visible("{before} {count.with_noun("sample", "samples")}{after}.") { return count }
  }

  0
}

test "each of a backup's samples is yours already, or is counted as added or left out" {
  set_time_limit(120s)
  var rng = random.new(each(0..24)), own = Hand(), backup = Hand()
  for symbol in ["a", "b", "é"] {
    for _ in 0..rng.below(5) { _ = own.add(symbol, slash(rng.below(6))) }
    for _ in 0..rng.below(5) { _ = backup.add(symbol, slash(rng.below(6))) }
  }

  var fresh = 0, fitting = 0
  for symbol in backup.sheets.keys() {
    count = backup.samples(symbol).count(sample => not own.samples(symbol).has(sample))
    fresh += count
    fitting += min(count, 3 - own.samples(symbol).size)
  }

  tab = open_tab("/")
  store_hand(tab, own)
  load(tab, json.encode(backup), "dded")
  expect figure(tab, "Added", "") == fitting
  expect figure(tab, "Left out", " whose boxes are full") == fresh - fitting
}

test "some other file is refused" {
  tab = open_tab("/")
  load(tab, each("", `{"name": "Edith"}`), "That file couldn’t be read as a backup of a hand.")
  expect tab.is_disabled("Back up my hand")
}

test "samples that aren't of one visible character are left out, and get no tile" {
  var hand = hand_of("")
  for key in ["hello", " ", ""] { _ = hand.add(key, slash(60)) }
  tab = open_tab("/")
  tiles = tab.count(css(".tile"))
  load(tab, json.encode(hand), "Left out 3 samples that weren’t of one visible character.")
  expect tab.is_visible("Nothing was added.") and tab.is_disabled("Back up my hand")
  expect tab.count(css(".tile")) == tiles

  _ = hand.add("e\u{301}", slash(60))
  load(tab, json.encode(hand), "Added 1 sample.")
  expect tab.is_visible("e\u{301}: 1 sample") and tab.count(css(".tile")) == tiles + 1
}

test "a backup with a stroke, a sheet, a spot or a star that the page couldn't have made is refused" {
  good = json.encode(hand_of("a"))
  (part, damage) = each(
    (`[{"x":0,"y":0},{"x":60,"y":-100}]`, "[]"),
    (`,{"strokes":[]}]`, "]"),
    (`"x":60`, `"x":361`),
    (`{"strokes":[]}]`, `{"strokes":[]}],"star":2`),
  )

  expect good.contains(part)
  tab = open_tab("/")
  load(tab, good.replace(part, damage), "That file couldn’t be read as a backup of a hand.")
  expect tab.is_disabled("Back up my hand")
}
