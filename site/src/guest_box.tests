import codec
import sha256
import test_tabs { BrowserTab, css, open_tab, wait }
import ./driving { set_list, set_stack }
import ./edith { ediths_hand }
import ./fixtures { note_of }
import ./paths { line_path }
import ./reading { ink_of, place_of, saved_pages, shown_lines, written, written_so_far }

with test_tabs

test "the list is folded away until it's wanted, and is still there after a reload" {
  tab = open_tab("/")
  expect not tab.is_visible("Your list") and place_of(tab).is_empty()
  set_list(tab, ["Name", "Ann"])
  expect tab.is_visible("Your list") and tab.is_visible(`{gift}`)
  tab.reload()
  tab.click("Guest list")
  expect tab.value("Your list") == "Name\nAnn" and place_of(tab) == ["Card 1 of 1", "Ann"]
}

test "each line is a card, with its own cells and its own count" {
  tab = open_tab("/")
  lines = "Name|Gift\nAnn|teapot\n\n | \n Ben & Jo | towels, blue ".replace("|", each("|", "\t"))
  set_stack(tab, "Dear \{name},\nThank you for the \{Gift}.", [lines])
  expect place_of(tab) == ["Card 1 of 2", "Ann"] and tab.is_disabled("Previous")
  expect written(tab) == "Dear Ann,\nThank you for the teapot."
  tab.click("Next")
  expect place_of(tab) == ["Card 2 of 2", "Ben & Jo"] and tab.is_disabled("Next")
  expect written(tab) == "Dear Ben & Jo,\nThank you for the towels, blue."
  expect tab.is_visible("46 / 400")
  tab.click("Previous")
  expect tab.is_visible("35 / 400")
}

// The ink of every card, which leaves the last one showing.
fn inks_of(tab: BrowserTab) -> List<List<Text>> {
  while tab.is_enabled("Previous") { tab.click("Previous") }
  var inks: List<List<Text>> = [ink_of(tab)]
  while tab.is_enabled("Next") {
    tab.click("Next")
    inks.push(ink_of(tab))
  }

  inks
}

test "each card has its own ink, and keeps it whatever happens to the others" {
  set_time_limit(120s)
  tab = open_tab("/")
  set_stack(tab, `Dear {name}, thank you for coming.`, ["Name", "Ann", "Ann", "Ben"])
  first = inks_of(tab)

  // This is the t of "thank".
  expect first.size == 3 and Set.of(first.map(ink => ink[10])).size == 3
  tab.click("Write it again")
  second = inks_of(tab)
  expect second[..2] == first[..2] and second[2][10] != first[2][10]

  // Ben's line is cut, and then pasted.
  set_list(tab, ["Name", "Cy", "Ann", "Ann", "Ben"])
  set_list(tab, ["Name", "Cy", "Ann"])
  set_list(tab, ["Name", "Cy", "Ben", "Ann"])
  tab.reload()
  tab.click("Next")
  expect place_of(tab) == ["Card 2 of 3", "Ben"] and ink_of(tab) == second[2]
}

const addresses = "Name\tAddress\nGran\t\"Rose Cottage\nMill Lane\nYork\"\nTom\tLeeds"

test "an address of three lines in one cell makes one card, and one page" {
  set_time_limit(120s)
  tab = open_tab("/")
  set_stack(tab, `Dear {name}`, [addresses])
  expect place_of(tab) == ["Card 1 of 2", "Gran"] and written(tab) == "Dear Gran"
  tab.click("Next")
  expect written(tab) == "Dear Tom"
  tab.click("Save all the cards")
  expect saved_pages(tab).size == 2
}

test "a cell's line breaks are written, and count toward a message's limits" {
  set_time_limit(120s)
  tab = open_tab("/")
  set_stack(tab, `{address}`, [addresses])
  expect written(tab) == "Rose Cottage\nMill Lane\nYork" and tab.is_visible("27 / 400")
  set_stack(tab, "x".repeat(374) + `{address}`, [addresses])
  expect tab.is_visible("Take out 1 character, and it will fit.")
  set_stack(tab, "x\n".repeat(18) + `{address}`, [addresses])
  expect tab.is_visible("Take out 1 line, and it will fit.")
  tab.click("Next")
  expect written(tab) == "x\n".repeat(18) + "Leeds"
}

const thanks = `Dear {name}, thanks for the {gift}.`

test "a bar is part of a spreadsheet's cell, and still divides a line that's added by hand" {
  tab = open_tab("/")
  lines = ["Name\tAddress\tGift\tSent", "Ann\tFlat 2 | High St\tteapot\t", "Ben | Leeds | jam"]
  set_stack(tab, thanks, lines)
  expect written(tab) == "Dear Ann, thanks for the teapot."
  tab.click("Next")
  expect written(tab) == "Dear Ben, thanks for the jam."
}

test "a quoted cell has its own quotes and blank lines, and the guest's line goes on after it" {
  tab = open_tab("/")
  lines: List<Text> = ["Name\tNote\tGift", "Ann\t" + `"the ""blue"" one`, "", "chipped\"\tteapot"]
  set_stack(tab, thanks, [lines.join("\n")])
  expect place_of(tab)[0] == "Card 1 of 1" and written(tab) == "Dear Ann, thanks for the teapot."
  tab.type("Your message", `{note}`)
  expect written(tab) == "the \"blue\" one\n\nchipped"
}

// People's cards depend on these fingerprints, which are from a build that gave quotes no meaning.
test "quotes that enclose no line break are written, and those cards keep their ink" {
  set_time_limit(120s)
  tab = open_tab("/")
  lines = [`Name|Gift`, `"Bunny" Jones|12" pan`, `Ann|"pot"`, `Ben|"jam`, `Tom|tea`]
  set_stack(tab, `{name}: {gift}`, [lines.join("\n").replace("|", each("\t", " | "))])
  var cards = List<(Text, Text)>()
  for card in 0..4 {
    if card > 0 { tab.click("Next") }
    cards.push((written(tab), codec.hex(sha256.sha256(shown_lines(tab))[..6])))
  }

  expect tab.is_disabled("Next")
  expect cards == [
    (`"Bunny" Jones: 12" pan`, "d92e6aa71731"),
    (`Ann: "pot"`, "f34712d8ead8"),
    (`Ben: "jam`, "5b8d74c36190"),
    (`Tom: tea`, "da9d217a3337"),
  ]
}

test "with no cards, braces are ordinary and a note has the ink that it always had" {
  tab = open_tab("/")
  set_stack(tab, "Dear Ann", ["Name", "Ann"])
  tab.click("Write it again")
  set_stack(tab, `Dear {name}`, [each("", "Name")])
  expect tab.texts(css(".wanted li")) == [`{`, `}`] and place_of(tab).is_empty()
  tab.type("Your message", "Dear Ann")
  note = note_of(ediths_hand, "Dear Ann", 62)
  expect ink_of(tab) == note.letters.map(letter => line_path(letter.ink.strokes))
}

test "writing the single note again leaves the stack's cards alone" {
  tab = open_tab("/")
  set_stack(tab, "Hello", ["Name", "Ann"])
  liked = ink_of(tab)
  set_list(tab, [])
  tab.click("Write it again")
  set_list(tab, ["Name", "Ann"])
  expect ink_of(tab) == liked
}

test "two tabs can each rewrite a card, and both cards are kept" {
  first = open_tab("/")
  set_stack(first, "Hello", ["Name", "Ann", "Ben"])
  before = inks_of(first)
  second = open_tab("/")
  first.click("Write it again")
  second.click("Write it again")
  liked = [ink_of(second), ink_of(first)]
  first.reload()
  expect inks_of(first) == liked and liked[0] != before[0] and liked[1] != before[1]
}

test "a draft from before there were lists still opens" {
  tab = open_tab("/")
  tab.store(:local, "draft", `{"message":"Hi","humanity":70,"writer":"edith","seed":4}`)
  tab.reload()
  note = note_of(ediths_hand, "Hi", 70, seed: 4)
  expect ink_of(tab) == note.letters.map(letter => line_path(letter.ink.strokes))
}

test "a card that's turned to is whole, and one that's written again has the pen" {
  tab = open_tab("/")
  set_stack(tab, `Dear {name}`, ["Name", "Ann", "Benjamin"])
  expect written_so_far(tab) != "Dear Ann"
  tab.click("Next")
  expect written_so_far(tab) == "Dear Benjamin"
  tab.click("Write it again")
  expect written_so_far(tab) == ""
  wait(5s)
  expect written_so_far(tab) == "Dear Benjamin"
}

test "when the shown card's line goes, the last card is shown" {
  tab = open_tab("/")
  set_stack(tab, `{name}`, ["Name", "Ann", "B"])
  tab.click("Next")
  tab.press_in("Your list", "backspace")
  expect place_of(tab) == ["Card 1 of 1", "Ann"] and written(tab) == "Ann"
  tab.paste("Your list", "Cy")
  expect place_of(tab) == ["Card 1 of 2", "Ann"]
}

test "the cards can be turned on a phone, however long a first cell is" {
  tab = open_tab("/")
  tab.resize(360, 740)
  set_stack(tab, "Hi", ["Name", "Ann", "Ben".repeat(60), "Cy"])
  tab.click("Next")
  expect place_of(tab)[0] == "Card 2 of 3" and not tab.overflows_horizontally(css("html, main"))
  for box in tab.bounding_boxes(css(".pager button, .pager p > *, .guests textarea")) {
    expect box.x >= 0.0 and box.x + box.width <= 360.0
  }
}

test "a reload keeps the paper, but not the card that was turned to, the joins or the open list" {
  tab = open_tab("/")
  set_stack(tab, `Dear {name}`, ["Name", "Ann", "Ben"])
  for button in ["Next", "Black on kraft", "Show the joins"] { tab.click(button) }
  expect place_of(tab) == ["Card 2 of 2", "Ben"] and tab.count(css("#note circle")) > 0
  tab.reload()
  expect place_of(tab) == ["Card 1 of 2", "Ann"] and written(tab) == "Dear Ann"
  expect tab.attribute("Black on kraft", "aria-pressed") == "true"
  expect tab.attribute(css("#note > rect"), "fill") == "#cfab7b"
  expect tab.count(css("#note circle")) == 0 and not tab.is_visible("Your list")
}
