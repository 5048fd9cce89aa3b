import json
import test_tabs { BrowserTab, becomes_true, css, open_tab }
import ./driving { draw, set_message, set_stack, store_hand }
import ./fixtures { hand_of }
import ./pdf_reader { pages_of }
import ./reading { place_of, points_of, written }

with test_tabs

// Whether a letter on the card ends higher than it starts.
fn rises(tab: BrowserTab, place: Int) -> Bool {
  points = points_of(tab, place)
  points[points.size - 1].1 < points[0].1
}

test "missing samples are asked for, and nothing is written until the last is given" {
  tab = open_tab("/")
  tab.type("Your message", "ill i")
  tab.click("My own")
  expect tab.texts(css(".wanted li")) == ["i", "l"] and written(tab) == ""

  // The i is skipped.
  tab.click("Write 2 characters")
  tab.click("Next")
  draw(tab, 1, [(150, -200), (150, 0)])
  tab.click("Done")
  expect tab.texts(css(".wanted li")) == ["i"] and written(tab) == ""

  tab.click("Write 1 character")
  draw(tab, 3, [(150, -100), (150, 0)])
  tab.click("Done")
  expect written(tab) == "ill i" and tab.count(css(".slip")) == 0
}

test "a doubled letter shows both of your samples, wherever the dial is" {
  tab = open_tab("/")
  tab.type("Your message", "lll")
  tab.click("l: 0 samples")
  draw(tab, 1, [(150, -200), (150, 0)])
  draw(tab, 3, [(150, 0), (160, -200)])
  tab.click("Close")
  tab.click("Write the note in my hand")
  for setting in ["0", "30", "100"] {
    tab.type("How human", setting)
    expect rises(tab, 0) != rises(tab, 1) and rises(tab, 1) != rises(tab, 2)
  }
}

test "what Edith never wrote is asked of you, and asked again if you clear it" {
  tab = open_tab("/")
  tab.type("Your message", "café")
  tab.click("Write 1 character")
  draw(tab, 1, [(150, -100), (150, 0)])
  tab.click("Done")
  expect written(tab) == "café"
  tab.click("é: 1 sample")
  tab.click("Clear sample 1")
  tab.click("Close")
  expect tab.texts(css(".wanted li")) == ["é"] and written(tab) == ""
}

test "the alphabet picks up where it was left" {
  tab = open_tab("/")
  tab.click("Write my alphabet")
  draw(tab, 1, [(150, -100), (150, 0)])
  tab.click("Close")
  expect tab.attribute("My own", "aria-pressed") == "true"
  tab.click("Write my alphabet")
  expect tab.texts(css("dialog h2")) == ["Write a small b"]
}

// The card's one slip gives this reason. There's no note to save, and nothing is asked for.
fn expect_refused(tab: BrowserTab, reason: Str) {
  expect tab.count(css(".slip")) == 1 and tab.texts(css(".slip p")) == [reason]
  expect written(tab) == ""
  expect tab.is_disabled("Save the card") and tab.is_disabled("Save as SVG")
  expect tab.count(css(".wanted, .slip button")) == 0
}

const wrong_way = "This page only writes from left to right. Take out:"

test "Hebrew is refused, and a missing sample is only asked for once it's gone" {
  tab = open_tab("/")
  set_message(tab, "Dear Zoë, מזל טוב")
  expect_refused(tab, wrong_way)
  expect tab.texts(css(".slip li")) == ["מ", "ז", "ל", "ט", "ו", "ב"]
  set_message(tab, "Dear Zoë, ")
  expect tab.texts(css(".wanted li")) == ["ë"] and tab.is_visible("Write 1 character")
}

test "Arabic is refused though it has its samples, and they stay in the backup" {
  hand = hand_of("سلام")
  tab = open_tab("/")
  store_hand(tab, hand)
  tab.click(each("Borrow Edith’s", "My own"))
  set_message(tab, "سلام")
  expect_refused(tab, wrong_way)
  tab.click("Back up my hand")
  expect tab.downloads()[0].text() == json.encode(hand)
}

test "Cyrillic is asked for like any other letters" {
  tab = open_tab("/")
  set_message(tab, "Привет")
  expect tab.texts(css(".wanted li")) == ["П", "р", "и", "в", "е", "т"]
}

fn love(lines: Size) -> Text { List.filled(lines, "Love").join("\n") }

test "20 lines are written, whatever blank lines are around them" {
  set_time_limit(120s)
  blanks = "\n".repeat(30)
  message = each(love(20), blanks + love(20) + blanks, "a" + "\n".repeat(19) + "b")
  tab = open_tab("/")
  set_message(tab, message)
  expect written(tab) == message and tab.count(css(".slip")) == 0
  expect tab.is_enabled("Save the card") and tab.is_enabled("Save as SVG")
}

test "past 20 lines, the slip says how many to take out" {
  tab = open_tab("/")
  set_message(tab, love(21))
  expect_refused(tab, "Take out 1 line, and it will fit.")
  set_message(tab, love(40))
  expect_refused(tab, "Take out 20 lines, and it will fit.")
}

test "blank lines between two letters count, and that's said before a sample is asked for" {
  tab = open_tab("/")
  set_message(tab, "a" + "\n".repeat(20) + each("b", "é"))
  expect_refused(tab, "Take out 1 line, and it will fit.")
}

test "too many characters comes before right to left, and that before too many lines" {
  tab = open_tab("/")
  set_message(tab, "a" + "\n".repeat(20) + "ב")
  expect_refused(tab, wrong_way)
  tab.paste("Your message", "é".repeat(379))
  expect_refused(tab, "Take out 1 character, and it will fit.")
}

fn held_up(tab: BrowserTab) -> List<Text> { tab.texts(css(".held-up p")) }

fn write_both(tab: BrowserTab) {
  tab.click("Write 2 characters")
  draw(tab, 1, [(150, -100), (150, 0)])
  tab.click(css("dialog button", text: "Next"))
  draw(tab, 1, [(150, 0), (180, -100)])
  tab.click("Done")
}

test "one lesson serves every card that lacks samples, and the others are written meanwhile" {
  tab = open_tab("/")
  set_stack(tab, `Dear {name}`, ["Name|Town", "Zoë|Köln", "Ann|York", "José|", "Chloë|Bath"])
  expect held_up(tab) == ["3 cards are held up."]
  tab.click("Next")
  expect written(tab) == "Dear Ann" and tab.is_enabled("Save the card")
  expect tab.is_disabled("Save all the cards")
  for name in ["José", "Chloë", "Zoë"] {
    tab.click("Go to the next held up")
    expect place_of(tab)[1] == name and written(tab) == ""
    expect tab.texts(css(".wanted li")) == ["ë", "é"]
  }

  write_both(tab)
  expect held_up(tab).is_empty() and written(tab) == "Dear Zoë"
  tab.click("Save all the cards")
  expect becomes_true(30s, () => tab.downloads().size == 1)
  expect pages_of(tab.downloads()[0].body).size == 4
}

test "each card is judged alone, and the button goes round those that are held up" {
  tab = open_tab("/")
  list = ["Name|Gift", "Ann", "Ben|jam|York", "Cy|jam||", "Zoë|", "דן|vase"]
  set_stack(tab, "Dear \{name},\nThank you for the \{Gift}.", list)
  expect held_up(tab) == ["4 cards are held up."]
  expect_refused(tab, "This line’s “Gift” is empty.")
  tab.click("Go to the next held up")
  expect_refused(tab, "It has text beyond the last column.")
  tab.click("Next")
  expect written(tab) == "Dear Cy,\nThank you for the jam."
  tab.click("Go to the next held up")
  expect place_of(tab) == ["Card 4 of 5", "Zoë"]
  expect_refused(tab, "This line’s “Gift” is empty.")
  tab.click("Go to the next held up")
  expect_refused(tab, wrong_way)
  tab.click("Go to the next held up")
  expect place_of(tab) == ["Card 1 of 5", "Ann"]
}

test "a name that matches no column, or several, is shown on the slip" {
  tab = open_tab("/")
  set_stack(tab, `Dear {nmae}`, ["Name", "Ann"])
  expect_refused(tab, "No column is named “nmae”.")
  set_stack(tab, `Dear {name}`, ["Name|name", "Ann|Bo"])
  expect_refused(tab, "More than one column is named “name”.")
  expect held_up(tab) == ["1 card is held up."]
}

test "a card's length is that of its filled-in message" {
  set_time_limit(120s)
  tab = open_tab("/")
  set_stack(tab, "a".repeat(397) + `{name}`, ["Name", "Ann", "Anna"])
  expect written(tab) == "a".repeat(397) + "Ann" and tab.is_visible("400 / 400")
  tab.click("Next")
  expect_refused(tab, "Take out 1 character, and it will fit.")
  expect tab.texts(css(".message .danger")) == ["401 / 400"]
}

test "a cell's braces are written as they are" {
  tab = open_tab("/")
  set_stack(tab, `Bel{end}`, ["End|Gift", "la|jam", `{gift}|jam`])
  expect written(tab) == "Bella"
  tab.click("Next")
  expect tab.texts(css(".wanted li")) == [`{`, `}`]
  write_both(tab)
  expect written(tab) == `Bel{gift}`
}

test "past 100 cards, none is written and the slip says how many to take out" {
  tab = open_tab("/")
  set_stack(tab, `Dear {name}`, ["Name", "Ann\n".repeat(100)])
  expect written(tab) == "Dear Ann" and held_up(tab).is_empty()
  tab.paste("Your list", "Ben")
  expect_refused(tab, "Take out 1 card, and the rest will be written.")
  expect held_up(tab) == ["101 cards are held up."] and tab.is_disabled("Save all the cards")
}

test "a slip with a very long name stays on a phone's card" {
  tab = open_tab("/")
  tab.resize(360, 740)
  set_stack(tab, `{` + "name".repeat(100) + `}`, ["Name", "Ann"])
  (slip, card) = (tab.bounding_box(css(".slip")), tab.bounding_box(css("#note")))
  expect slip.width <= card.width and slip.height <= card.height
  expect not tab.overflows_horizontally(css("html, main, .slip, .slip p"))
}

test "a column's name that has a line break needs it in braces too" {
  tab = open_tab("/")
  set_stack(tab, "\{big\nday}", ["Name\t\"Big\nday\"", "Ann\tMonday"])
  expect place_of(tab) == ["Card 1 of 1", "Ann"] and written(tab) == "Monday"
  set_message(tab, `{big day}`)
  expect_refused(tab, "No column is named “big day”.")
}

test "the lesson leaves out what a card lacks if something else holds it up first" {
  tab = open_tab("/")
  set_stack(tab, `Dear {name}`, ["Name", "Ann", "Zoë", "José|York"])
  expect held_up(tab) == ["2 cards are held up."]
  tab.click("Next")
  expect place_of(tab)[1] == "Zoë" and tab.texts(css(".wanted li")) == ["ë"]
  tab.click("Next")
  expect_refused(tab, "It has text beyond the last column.")
}
