import ./edith { ediths_hand }
import ./sittings { write_again }

fn stack_of(message: Str, lines: [Str]) -> Stack {
  Stack.of(message, GuestList.parse(lines.join("\n")))
}

fn obstacles_to(message: Str, lines: [Str]) -> List<Obstacle?> {
  stack_of(message, lines).obstacles(ediths_hand)
}

test "too many cards holds them all up, and comes before a name that matches no column" {
  lines = "Ann\n".repeat(100)
  expect obstacles_to(`{name}`, ["Name", lines]) == List.filled(100, none)
  expect obstacles_to(each(`{name}`, `{nmae}`), ["Name", lines, "Ben", "Cy"])
    == List.filled(102, some(Obstacle.too_many_cards(2)))
}

test "the first name that doesn't pick out one column holds them all up" {
  list = ["Name|name|Gift", "Ann|Bo|jam", "Cy|||York"]
  expect obstacles_to(`{gift} {nmae} {name}`, list) == List.filled(2, some(:unknown_name("nmae")))
  expect obstacles_to(`{NAME} {nmae}`, list) == List.filled(2, some(:ambiguous_name("NAME")))
  expect obstacles_to(`{}`, list) == List.filled(2, some(:unknown_name("")))

  // Columns that the message doesn't use may share a name.
  expect obstacles_to(`{gift}`, list) == [none, some(:extra_text)]
}

test "extra text comes before an empty cell, and that before a single note's reasons" {
  long = "a".repeat(400)
  list = ["A|B|C|", "{long}|||x", "{long}", "||c", "{long}|ב", "a|ב", "a|é", "a|b"]
  expect obstacles_to(`{b}{a}`, list) == [
    some(:extra_text),
    some(:empty_cell("B")),
    some(:empty_cell("B")),
    some(:too_long(1)),
    some(:right_to_left(['ב'])),
    some(:missing(["é"])),
    none,
  ]
}

test "a blank message and too many lines hold up a card as they do a note" {
  expect obstacles_to(" ", ["Name", "Ann"]) == [some(:blank)]
  expect obstacles_to("a" + "\n".repeat(20) + `{name}`, ["Name", "Ann"])
    == [some(:too_many_lines(1))]
}

test "the lesson is for the cards that only lack samples, and for the cells that they use" {
  list = ["Näme|Gift|Town", "Åsa", "Zoë|café|Köln", "Ann|jam|Łódź", "José|piña", "ü|ב", "Chloë|£5"]
  expect lesson_for(obstacles_to(`{gift} from {näme}`, list)) == ["é", "ë", "ñ", "£"]
}

test "a cell's accent lands on the message's letter before it" {
  stack = stack_of(`caf{end}{mark}`, ["End|Mark", "e|\u{301}"])
  expect stack.typed(ediths_hand, 0) == ["c", "a", "f", "é"]
}

fn note_on(stack: Stack, card: Size, rewrites: Rewrites = Map()) -> Note {
  stack.note(ediths_hand, card, Manner.at(62), rewrites) else panic("the card is held up")
}

test "a letter that's doubled across a brace uses two samples" {
  note = note_on(stack_of(`Bel{end}`, ["End|Gift", "la|{each(0..20)}"]), 0)
  expect note.letters.map(it => it.pick.symbol).join("") == "Bella"
  expect note.letters[2].pick.choice != note.letters[3].pick.choice
}

test "a hundred cards all differ, whether their lines are identical or nearly so" {
  are_identical = each(true, false)
  lines = List.filled_by(100, i => if are_identical { "Ann" } else { "Ann|{i}" })
  stack = stack_of("thanks", ["Name|Table", lines.join("\n")])
  inks = List.filled_by(100, card => note_on(stack, card).letters[0].ink.strokes[0])
  expect Set.of(inks).size == 100
}

type Guest = ann | ben | cy | di
type Edit = add(Guest, u8) | remove(u8) | replace(u8, Guest) | move(u8, u8) | rewrite(u8)
type Edits = List<Edit> where it.size <= 12

// The ink of each guest's cards, in the list's order.
fn inks_by_guest(guests: [Guest], rewrites: Rewrites) -> List<List<Note>> {
  stack = stack_for(guests)
  var inks = List.filled(Guest.all.size, List<Note>())
  for card, guest in guests { inks[Int(guest)].push(note_on(stack, card, rewrites)) }
  inks
}

fn stack_for(guests: [Guest]) -> Stack {
  stack_of("x", ["Name", guests.map(guest => Text(guest.name)).join("\n")])
}

test "an edit to the list changes no card that stays, and a rewrite only its own" (edits: Edits) {
  var guests: List<Guest> = [:ann, :ben, :ann], rewrites: Rewrites = Map()
  for step in edits {
    if guests.is_empty() { return }
    var expected = inks_by_guest(guests, rewrites)
    match step {
      :add(guest, at) => guests.insert(Int(at) % (guests.size + 1), guest)
      :remove(at) => _ = guests.remove(Int(at) % guests.size)
      :replace(at, guest) => guests[Int(at) % guests.size] = guest
      :move(from, to) => {
        guest = guests.remove(Int(from) % guests.size)
        guests.insert(Int(to) % (guests.size + 1), guest)
      }
      :rewrite(at) => {
        card = Int(at) % guests.size
        write_again(edit rewrites, stack_for(guests).list.lines, card)
        fresh = note_on(stack_for(guests), card, rewrites)
        expect not expected.any(notes => notes.has(fresh))
        expected[Int(guests[card])][guests[..card].count(it => it == guests[card])] = fresh
      }
    }

    for guest, notes in inks_by_guest(guests, rewrites) {
      kept = min(notes.size, expected[guest].size)
      expect notes[..kept] == expected[guest][..kept]
    }
  }
}
