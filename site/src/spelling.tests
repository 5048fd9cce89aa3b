import random
import test_tabs { BrowserTab, css, open_tab }
import ./driving { set_message, store_hand }
import ./fixtures { hand_of, jumble, slash }
import ./reading { ink_of }
import ./script { characters, missing }
import ./symbols { is_line_break, is_writable, split }

test "a symbol's plain spelling is the same kind of symbol" (message: Text) {
  for symbol in split(message).filter(takes_room) {
    expect is_writable(plain(symbol)) == needs_ink(symbol)
    expect is_line_break(plain(symbol)) == is_line_break(symbol) and takes_room(plain(symbol))
  }
}

test "a Korean syllable with a blank for its vowel stays one character" {
  expect is_writable(plain("\u{1100}\u{1160}\u{11a8}"))
}

test "spelling plainly keeps different characters apart" {
  scotland = "🏴\u{e0067}\u{e0062}\u{e0073}\u{e0063}\u{e0074}\u{e007f}"
  symbol = each("e", "E", "é", "²", "ﬁ", "’", "👩‍👧", "1\u{fe0f}\u{20e3}", scotland)
  expect plain(symbol) == symbol
}

test "a sample under a character's plain spelling is used ahead of one under another" {
  var hand = hand_of("")
  _ = hand.add("e\u{301}", slash(60))
  expect characters(hand, "é e\u{301}") == ["e\u{301}", " ", "e\u{301}"]
  _ = hand.add("é", slash(80))
  expect characters(hand, "é e\u{301}") == ["é", " ", "é"]
}

test "a sample that was written for a character and an unseen one serves, but displaces no other" {
  var hand = hand_of("")
  keys: List<Text> = each(["❤\u{fe0f}", "❤\u{fe00}"], ["❤\u{fe00}", "❤\u{fe0f}"])
  for key in keys + ["ñ\u{34f}"] { _ = hand.add(key, slash(60)) }
  expect characters(hand, "❤ñ") == ["❤\u{fe0f}", "ñ\u{34f}"]
}

test "of several other spellings, the last with only shaping characters serves, or else the first" {
  (keys, used): (List<Text>, Text) = each(
    (["a\u{200c}", "a\u{200d}", "a\u{34f}"], "a\u{200d}"),
    (["a\u{34f}", "a\u{fe00}"], "a\u{34f}"),
  )

  var hand = Hand()
  for key in keys { _ = hand.add(key, slash(60)) }
  expect characters(hand, "a") == [used]
}

test "a message with nothing unseen in it is taken exactly as it's typed" (seed: u16) {
  message = "{jumble(seed, 50)}\n\t "
  expect characters(hand_of("abc"), message).join("") == message
}

// Every character that Unicode says is unseen, and some control characters.
fn all_unseen() -> List<Char> {
  var unseen: List<Char> = ['\u{0}', '\u{7}', '\u{7f}']
  for code in 0..0xe1000 {
    if Char.of(code) is some(character) and unicode.is_default_ignorable(character) {
      unseen.push(character)
    }
  }

  unseen
}

test "no unseen character changes what's written, wherever it is among letters and accents" {
  set_time_limit(120s)
  pieces: List<Text> = ["a", "b", " ", "e", "\u{323}", "\u{302}", "\n", "\u{301}", "字", "1", "❤"]
  expected: List<Text> = ["a", "b", " ", "ệ", "\n", "\u{301}", "字", "1", "❤"]
  for unseen in all_unseen() {
    expect characters(Hand(), "{unseen}{pieces.join("{unseen}")}{unseen}{unseen}") == expected
  }
}

test "no unseen character changes the flag or the emoji that it follows" {
  set_time_limit(120s)
  scotland = "🏴\u{e0067}\u{e0062}\u{e0073}\u{e0063}\u{e0074}\u{e007f}"
  symbols: List<Text> = ["🇫🇷", scotland, "🏴", "🏳\u{fe0f}\u{200d}🌈", "1\u{fe0f}\u{20e3}"]
  for unseen in all_unseen() {
    expect characters(Hand(), symbols.map(it => "{it}{unseen}").join(" ")).filter(needs_ink)
      == symbols
  }
}

// A sample is kept under its character's spelling, so these have to stay the same.
test "flags, joined emoji and joined letters are each one character, spelled as they're typed" {
  typed: List<Text> = [
    "🇫🇷",
    "🏴\u{e0067}\u{e0062}\u{e0073}\u{e0063}\u{e0074}\u{e007f}",
    "🏴\u{e0067}\u{e0062}\u{e0077}\u{e006c}\u{e0073}\u{e007f}",
    "👩🏽\u{200d}👧\u{200d}👦",
    "🏳\u{fe0f}\u{200d}🌈",
    "1\u{fe0f}\u{20e3}",
    "क्\u{200d}ष",
    "র\u{200d}\u{09cd}য",
  ]
  expect missing(Hand(), characters(Hand(), typed.join(""))) == typed
}

test "letters and emoji that an unseen character keeps apart stay apart" {
  expect characters(Hand(), "क्\u{200c}ष 🇫\u{200b}🇷") == ["क्", "ष", " ", "🇫", "🇷"]
}

fn open_with(hand: Hand) -> BrowserTab {
  tab = open_tab("/")
  store_hand(tab, hand)
  tab
}

// The strokes of each visible letter that ends up on the card.
fn ink_for(tab: BrowserTab, message: Str) -> List<Text> {
  set_message(tab, message)
  ink_of(tab).filter(path => not path.is_empty())
}

test "a soft hyphen in pasted text doesn't put a space in a word" with test_tabs {
  tab = open_tab("/")
  expect ink_for(tab, "hel\u{ad}lo") == ink_for(tab, "hello")
}

test "an unseen direction mark is left out, and refuses nothing" with test_tabs {
  tab = open_tab("/")
  ink = ink_for(tab, each("\u{200f}", "\u{61c}", "\u{202e}", "\u{2067}") + "Hello")
  expect ink.size == 5 and ink == ink_for(tab, "Hello")
}

test "a character that has a sample isn't asked for again when it's encoded another way"
    with test_tabs {
  tab = open_with(hand_of("é"))
  expect ink_for(tab, each("e\u{301}", "♥\u{fe0f}", "f\u{200c}")).size == 1
}

test "an unseen character after a letter is left out, and nothing is asked for" with test_tabs {
  tab = open_with(hand_of("é"))
  ink = ink_for(tab, "a" + each("\u{34f}", "\u{fe00}", "\u{e0041}") + "b")
  expect ink.size == 2 and ink == ink_for(tab, "ab")
}

test "an unseen character between a letter and its accent is left out" with test_tabs {
  tab = open_with(hand_of("é"))
  ink = ink_for(tab, "e\u{34f}\u{301}")
  expect ink.size == 1 and ink == ink_for(tab, "é")
}

test "the flags of Scotland and Wales are asked for as two characters" with test_tabs {
  flags: List<Text> = [
    "🏴\u{e0067}\u{e0062}\u{e0073}\u{e0063}\u{e0074}\u{e007f}",
    "🏴\u{e0067}\u{e0062}\u{e0077}\u{e006c}\u{e0073}\u{e007f}",
  ]
  tab = open_tab("/")
  expect ink_for(tab, flags.join("")).is_empty() and tab.texts(css(".wanted li")) == flags
}

// A reader can't tell the spellings in one of these lists apart.
const lookalikes: List<List<Text>> = [
  ["l", "l\u{200c}", "l\u{200d}"],
  ["é", "e\u{301}", "é\u{200d}"],
  ["ệ", "e\u{323}\u{302}", "e\u{302}\u{323}"],
  ["❤", "❤\u{fe0f}", "❤\u{fe0e}"],
  [" ", "\u{a0}", " \u{200d}"],
]

const disguises: List<Text> = ["", "", "\u{ad}", "\u{200b}", "\u{200e}", "\u{2060}", "\u{feff}"]

test "messages that look the same get the same ink, however the samples' keys are spelled"
    with test_tabs {
  set_time_limit(120s)
  var rng = random.new(each(0..24)), hand = Hand(), usual = "", disguised = ""
  for spellings in lookalikes[..4] {
    key = spellings[rng.below(3)]
    for width in [40, 80] { _ = hand.add(key, slash(width)) }
  }

  var letters = 0
  for _ in 0..6 {
    spellings = lookalikes[rng.below(lookalikes.size)]
    usual += spellings[0]
    disguised += disguises[rng.below(disguises.size)] + spellings[rng.below(3)]
    if spellings[0] != " " { letters += 1 }
  }

  tab = open_with(hand)
  tab.click("My own")
  ink = ink_for(tab, disguised)
  expect ink.size == letters and ink == ink_for(tab, usual)
}
