import test_tabs { BrowserTab, css, open_tab }
import ./edith { ediths_hand }
import ./fixtures { note_of }
import ./manner { Humanity }
import ./reading { has_part, path_of, points_of, written }

with test_tabs

// Each letter and each join of the note is on the card, point for point, and there's nothing else.
fn expect_card_shows(tab: BrowserTab, message: Str, humanity: Humanity) {
  note = note_of(ediths_hand, message, humanity)
  expect written(tab) == message
  var joins = 0
  for place, letter in note.letters {
    strokes = letter.ink.strokes.map(line => "M" + line.map(it => "{it.x},{it.y}").join(" "))
    expect path_of(tab, place) == strokes.join(" ")
    expect has_part(tab, place, "join") == (letter.link is :joined(_))
    :joined(line) = letter.link else continue
    expect points_of(tab, place, "join") == line.map(it => (Int(it.x), Int(it.y)))
    joins += 1
  }

  expect tab.count(css("#note g *:not(g)")) == 2 * note.letters.size + joins
}

test "the card shows just the note, as the dial is turned and the message is cut short" {
  set_time_limit(120s)
  tab = open_tab("/")
  message = "A unit,\nall tiny!"
  tab.type("Your message", message)
  for humanity in [62, 0, 100] {
    tab.type("How human", "{humanity}")
    expect_card_shows(tab, message, humanity)
  }

  tab.type("Your message", "A unit")
  expect_card_shows(tab, "A unit", 100)
}
