import test_tabs { BrowserTab, css, open_tab }
import ./driving { paste_list, set_stack }
import ./edith { ediths_hand }
import ./fixtures { note_of }
import ./paths { line_path }
import ./reading { ink_of, place_of, saved_pages, written }

with test_tabs

test "README.md's stack works just as it's shown" {
  set_time_limit(120s)
  tab = open_tab("/")
  tab.click("Borrow Edith’s")
  lines = ["Name | Gift", "Ann | teapot", "Ben | towels"]
  set_stack(tab, "Dear \{name},\nThank you for the \{gift}.", lines)
  expect written(tab) == "Dear Ann,\nThank you for the teapot."
  tab.click("Next")
  expect written(tab) == "Dear Ben,\nThank you for the towels."
  tab.click("Save all the cards")
  expect saved_pages(tab).size == 2
}

test "each line is a card, with its own cells and its own count" {
  tab = open_tab("/")
  lines = "Name|Gift\nAnn|teapot\n\n | \n Ben & Jo | towels, blue ".replace("|", each("|", "\t"))
  set_stack(tab, "Dear \{name},\nThank you for the \{Gift}.", [lines])
  expect place_of(tab) == ["Card 1 of 2", "Ann"] and tab.is_disabled("Previous")
  expect written(tab) == "Dear Ann,\nThank you for the teapot."
  tab.click("Next")
  expect place_of(tab) == ["Card 2 of 2", "Ben & Jo"] and tab.is_disabled("Next")
  expect written(tab) == "Dear Ben & Jo,\nThank you for the towels, blue."
  expect tab.is_visible("46 / 400")
  tab.click("Previous")
  expect tab.is_visible("35 / 400")
}

// The ink of every card, which leaves the last one showing.
fn inks_of(tab: BrowserTab) -> List<List<Text>> {
  while tab.is_enabled("Previous") { tab.click("Previous") }
  var inks: List<List<Text>> = [ink_of(tab)]
  while tab.is_enabled("Next") {
    tab.click("Next")
    inks.push(ink_of(tab))
  }

  inks
}

test "each card has its own ink, and keeps it whatever happens to the others" {
  set_time_limit(120s)
  tab = open_tab("/")
  set_stack(tab, `Dear {name}, thank you for coming.`, ["Name", "Ann", "Ann", "Ben"])
  first = inks_of(tab)

  // This is the t of "thank".
  expect first.size == 3 and Set.of(first.map(ink => ink[10])).size == 3
  tab.click("Write it again")
  second = inks_of(tab)
  expect second[..2] == first[..2] and second[2][10] != first[2][10]

  // Ben's line is cut, and then pasted.
  paste_list(tab, ["Name", "Cy", "Ann", "Ann", "Ben"])
  paste_list(tab, ["Name", "Cy", "Ann"])
  paste_list(tab, ["Name", "Cy", "Ben", "Ann"])
  tab.reload()
  tab.click("Next")
  expect place_of(tab) == ["Card 2 of 3", "Ben"] and ink_of(tab) == second[2]
}

test "with no cards, braces are ordinary and a note has the ink that it always had" {
  tab = open_tab("/")
  set_stack(tab, "Dear Ann", ["Name", "Ann"])
  tab.click("Write it again")
  set_stack(tab, `Dear {name}`, [each("", "Name")])
  expect tab.texts(css(".wanted li")) == [`{`, `}`] and place_of(tab).is_empty()
  tab.type("Your message", "Dear Ann")
  expected = note_of(ediths_hand, "Dear Ann", 62)
  expect ink_of(tab) == expected.letters.map(letter => line_path(letter.ink.strokes))
}

test "writing the single note again leaves the stack's cards alone" {
  tab = open_tab("/")
  set_stack(tab, "Hello", ["Name", "Ann"])
  liked = ink_of(tab)
  paste_list(tab, [])
  tab.click("Write it again")
  paste_list(tab, ["Name", "Ann"])
  expect ink_of(tab) == liked
}

test "two tabs can each rewrite a card, and both cards are kept" {
  first = open_tab("/")
  set_stack(first, "Hello", ["Name", "Ann", "Ben"])
  before = inks_of(first)
  second = open_tab("/")
  first.click("Write it again")
  second.click("Write it again")
  liked = [ink_of(second), ink_of(first)]
  first.reload()
  expect inks_of(first) == liked and liked[0] != before[0] and liked[1] != before[1]
}

test "a draft from before there were lists still opens" {
  tab = open_tab("/")
  tab.store(:local, "draft", `{"message":"Hi","humanity":70,"writer":"edith","seed":4}`)
  tab.reload()
  expected = note_of(ediths_hand, "Hi", 70, seed: 4)
  expect ink_of(tab) == expected.letters.map(letter => line_path(letter.ink.strokes))
}

test "when the shown card's line goes, the last card is shown" {
  tab = open_tab("/")
  set_stack(tab, `{name}`, ["Name", "Ann", "B"])
  tab.click("Next")
  tab.press_in("Your list", "backspace")
  expect place_of(tab) == ["Card 1 of 1", "Ann"] and written(tab) == "Ann"
  tab.paste("Your list", "Cy")
  expect place_of(tab) == ["Card 1 of 2", "Ann"]
}

test "a reload keeps the paper, but not the card that was turned to, the joins or the open list" {
  tab = open_tab("/")
  set_stack(tab, `Dear {name}`, ["Name", "Ann", "Ben"])
  for button in ["Next", "Black on kraft", "Show the joins"] { tab.click(button) }
  expect place_of(tab) == ["Card 2 of 2", "Ben"] and tab.count(css("#note circle")) > 0
  tab.reload()
  expect place_of(tab) == ["Card 1 of 2", "Ann"] and written(tab) == "Dear Ann"
  expect tab.attribute("Black on kraft", "aria-pressed") == "true"
  expect tab.attribute(css("#note > rect"), "fill") == "#cfab7b"
  expect tab.count(css("#note circle")) == 0 and not tab.is_visible("Your list")
}
