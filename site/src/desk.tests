import json
import random
import test_tabs { BrowserTab, css, open_tab }
import ./fixtures { hand_of, slash }
import ./hand { Hand }
import ./reading { finish, path_of }

with test_tabs

fn open_with(hand: Hand) -> BrowserTab {
  tab = open_tab("/")
  tab.store(:unsent, "hand", json.encode(hand))
  tab
}

// The strokes of each visible letter that ends up on the card.
fn ink_for(tab: BrowserTab, message: Str) -> List<Text> {
  tab.type("Your message", "")
  tab.paste("Your message", message)
  finish(tab)
  paths = List.filled_by(tab.count(css("#note .letter")), place => path_of(tab, place))
  paths.filter(path => not path.is_empty())
}

test "a soft hyphen in pasted text doesn't put a space in a word" {
  tab = open_tab("/")
  expect ink_for(tab, "hel\u{ad}lo") == ink_for(tab, "hello")
}

test "an unseen direction mark is left out, and refuses nothing" {
  tab = open_tab("/")
  ink = ink_for(tab, each("\u{200f}", "\u{61c}", "\u{202e}", "\u{2067}") + "Hello")
  expect ink.size == 5 and ink == ink_for(tab, "Hello")
}

test "a character that has a sample isn't asked for again when it's encoded another way" {
  tab = open_with(hand_of("é"))
  expect ink_for(tab, each("e\u{301}", "♥\u{fe0f}", "f\u{200c}")).size == 1
}

test "an unseen character after a letter is left out, and nothing is asked for" {
  tab = open_with(hand_of("é"))
  ink = ink_for(tab, "a" + each("\u{34f}", "\u{fe00}", "\u{e0041}") + "b")
  expect ink.size == 2 and ink == ink_for(tab, "ab")
}

test "an unseen character between a letter and its accent is left out" {
  tab = open_with(hand_of("é"))
  ink = ink_for(tab, "e\u{34f}\u{301}")
  expect ink.size == 1 and ink == ink_for(tab, "é")
}

test "the flags of Scotland and Wales are asked for as two characters" {
  flags: List<Text> = [
    "🏴\u{e0067}\u{e0062}\u{e0073}\u{e0063}\u{e0074}\u{e007f}",
    "🏴\u{e0067}\u{e0062}\u{e0077}\u{e006c}\u{e0073}\u{e007f}",
  ]
  tab = open_tab("/")
  expect ink_for(tab, flags.join("")).is_empty() and tab.texts(css(".wanted li")) == flags
}

// A reader can't tell the spellings in one of these lists apart.
const lookalikes: List<List<Text>> = [
  ["l", "l\u{200c}", "l\u{200d}"],
  ["é", "e\u{301}", "é\u{200d}"],
  ["ệ", "e\u{323}\u{302}", "e\u{302}\u{323}"],
  ["❤", "❤\u{fe0f}", "❤\u{fe0e}"],
  [" ", "\u{a0}", " \u{200d}"],
]

const unseen: List<Text> = ["", "", "\u{ad}", "\u{200b}", "\u{200e}", "\u{2060}", "\u{feff}"]

test "messages that look the same get the same ink, however the samples' keys are spelled" {
  set_time_limit(120s)
  var rng = random.new(each(0..24)), hand = Hand(), plain = "", disguised = ""
  for spellings in lookalikes[..4] {
    key = spellings[rng.below(3)]
    for width in [40, 80] { _ = hand.add(key, slash(width)) }
  }

  var letters = 0
  for _ in 0..6 {
    spellings = lookalikes[rng.below(lookalikes.size)]
    plain += spellings[0]
    disguised += unseen[rng.below(unseen.size)] + spellings[rng.below(3)]
    if spellings[0] != " " { letters += 1 }
  }

  tab = open_with(hand)
  tab.click("My own")
  ink = ink_for(tab, disguised)
  expect ink.size == letters and ink == ink_for(tab, plain)
}
