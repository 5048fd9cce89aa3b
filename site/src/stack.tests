import ./edith { ediths_hand }

fn stack_of(message: Str, lines: [Str]) -> Stack {
  Stack.of(message, GuestList.parse(lines.join("\n")))
}

fn obstacles_to(message: Str, lines: [Str]) -> List<Obstacle?> {
  stack_of(message, lines).obstacles(ediths_hand)
}

test "too many cards holds them all up, and comes before a name that matches no column" {
  lines = "Ann\n".repeat(100)
  expect obstacles_to(`{name}`, ["Name", lines]) == List.filled(100, none)
  expect obstacles_to(each(`{name}`, `{nmae}`), ["Name", lines, "Ben", "Cy"])
    == List.filled(102, some(Obstacle.too_many_cards(2)))
}

test "the first name that doesn't pick out one column holds them all up" {
  list = ["Name|name|Gift", "Ann|Bo|jam", "Cy|||York"]
  expect obstacles_to(`{gift} {nmae} {name}`, list) == List.filled(2, some(:unknown_name("nmae")))
  expect obstacles_to(`{NAME} {nmae}`, list) == List.filled(2, some(:ambiguous_name("NAME")))
  expect obstacles_to(`{}`, list) == List.filled(2, some(:unknown_name("")))

  // Columns that the message doesn't use may share a name.
  expect obstacles_to(`{gift}`, list) == [none, some(:stray_text)]
}

test "stray text comes before an empty cell, and that before a single note's reasons" {
  long = "a".repeat(400)
  list = ["A|B|C|", "{long}|||x", "{long}", "||c", "{long}|ב", "a|ב", "a|é", "a|b"]
  expect obstacles_to(`{b}{a}`, list) == [
    some(:stray_text),
    some(:empty_cell("B")),
    some(:empty_cell("B")),
    some(:too_long(1)),
    some(:right_to_left(['ב'])),
    some(:missing(["é"])),
    none,
  ]
}

test "a blank message and too many lines hold up a card as they do a note" {
  expect obstacles_to(" ", ["Name", "Ann"]) == [some(:blank)]
  expect obstacles_to("a" + "\n".repeat(20) + `{name}`, ["Name", "Ann"])
    == [some(:too_many_lines(1))]
}

test "the lesson is for the cards that only lack samples, and for the cells that they use" {
  list = ["Näme|Gift|Town", "Åsa", "Zoë|café|Köln", "Ann|jam|Łódź", "José|piña", "ü|ב", "Chloë|£5"]
  expect lesson_for(obstacles_to(`{gift} from {näme}`, list)) == ["é", "ë", "ñ", "£"]
}

test "a cell's accent lands on the message's letter before it" {
  stack = stack_of(`caf{end}{mark}`, ["End|Mark", "e|\u{301}"])
  expect stack.typed(ediths_hand, 0) == ["c", "a", "f", "é"]
}
