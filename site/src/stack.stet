// A stack is one message, to be written on a card for each line of a guest list.
import ./form { Form }
import ./guests { GuestList, most_cards }
import ./hand { Hand }
import ./job { Job }
import ./manner { Manner }
import ./note { Note }
import ./obstacle { Obstacle, note_for }
import ./script
import ./sittings { Rewrites, seed_of }

pub data Stack { form: Form, list: GuestList }

pub fn Stack.of(message: Str, list: GuestList) -> Stack {
  Stack { form: Form.of(message, list.columns), list }
}

pub fn Stack.size(self) -> Size { @list.lines.size }

// The characters of one card.
pub fn Stack.typed(self, hand: Hand, card: Size) -> List<Text> {
  script.characters(hand, @form.filled(@list.lines[card]))
}

// The reason that no card at all is written, if there is one.
pub fn Stack.refusal(self) -> Obstacle? {
  claim (result is none) == (@size() <= 100 and @form.fields.all(field => field.columns.size == 1))
  claim if @size() > 100 { result == some(:too_many_cards(@size() - 100)) }
  claim if @size() <= 100 and result is some(reason) {
    any field in @form.fields {
      (field.columns.size == 0 and reason == :unknown_name(field.name))
        or (field.columns.size > 1 and reason == :ambiguous_name(field.name))
    }
  }

  if @size() > most_cards { return :too_many_cards(@size() - most_cards) }
  field = try @form.fields.first_where(field => field.columns.size != 1)
  if field.columns.is_empty() { :unknown_name(field.name) } else { :ambiguous_name(field.name) }
}

// The first reason that a card isn't written.
pub fn Stack.obstacle(self, hand: Hand, card: Size) -> Obstacle? {
  claim match @refusal() {
    some(reason) => result == some(reason)
    none => {
      line = @list.lines[card]
      if line.size > @list.columns.size {
        result == some(:extra_text)
      } else if @form.fields.any(field => field.cell(line).is_empty()) {
        any field in @form.fields {
          field.cell(line).is_empty()
            and result is some(:empty_cell(name))
            and @list.columns.get(field.columns[0]) == name
        }
      } else {
        result == Obstacle.first(hand, @typed(hand, card))
      }
    }
  }

  if @refusal() is some(reason) { return reason }

  line = @list.lines[card]
  if line.size > @list.columns.size { return :extra_text }
  if @form.fields.first_where(field => field.cell(line).is_empty()) is some(field) {
    return :empty_cell(@list.columns[field.columns[0]])
  }

  Obstacle.first(hand, @typed(hand, card))
}

pub fn Stack.obstacles(self, hand: Hand) -> List<Obstacle?> {
  claim result.size == @size()
  claim every card in 0..@size() { result[card] == @obstacle(hand, card) }

  List.filled_by(@size(), card => @obstacle(hand, card))
}

pub fn Stack.job(self, hand: Hand, card: Size, rewrites: Rewrites) -> Job {
  Job {
    typed: @typed(hand, card),
    seed: seed_of(@list.lines, card, rewrites),
    obstacle: @obstacle(hand, card),
  }
}

pub fn Stack.note(self, hand: Hand, card: Size, manner: Manner, rewrites: Rewrites) -> Note? {
  // A card has either a note or a reason, and its note is a single one's, with all of those rules.
  claim (result is none) == (@obstacle(hand, card) is not none)
  claim result is none
    or identical(
      result,
      note_for(hand, @typed(hand, card), manner, seed_of(@list.lines, card, rewrites)),
    )

  // Nobody is sent a card with a gap in it, or one that part of their line was left off.
  claim if result is not none {
    @list.lines[card].size <= @list.columns.size
      and @form.fields.all(field => not field.cell(@list.lines[card]).is_empty())
  }

  @job(hand, card, rewrites).note(hand, manner)
}

// Changing other lines never changes a card's ink, though identical lines may trade cards.
pub proof fn keeps_its_ink(
  before: Stack,
  after: Stack,
  from: Size,
  to: Size,
  hand: Hand,
  manner: Manner,
  rewrites: Rewrites,
) {
  require from < before.size() <= 100 and to < after.size() <= 100
  require identical(before.form, after.form) and before.list.columns == after.list.columns
  require before.list.lines[from] == after.list.lines[to]
  require before.list.lines[..from].count(line => line == before.list.lines[from])
    == after.list.lines[..to].count(line => line == after.list.lines[to])
  claim identical(before.note(hand, from, manner, rewrites), after.note(hand, to, manner, rewrites))

  prove seed_of(before.list.lines, from, rewrites) == seed_of(after.list.lines, to, rewrites)
}

// One lesson for all the cards that only lack samples, in order of first use.
pub fn lesson_for(obstacles: [Obstacle?]) -> List<Text> {
  claim every symbol: Text {
    result.has(symbol) == obstacles.any(it => it is some(:missing(lacked)) and lacked.has(symbol))
  }

  claim every later in 0..result.size { not result[..later].has(result[later]) }

  var wanted = List<Text>()
  for obstacle in obstacles {
    some(:missing(lacked)) = obstacle else continue
    for symbol in lacked {
      if not wanted.has(symbol) { wanted.push(symbol) }
    }
  }

  wanted
}

// The next card that's held up, going round from the last card to the first.
pub fn next_held_up(obstacles: [Obstacle?], shown: Size) -> Size? {
  require shown < obstacles.size
  claim (result is none) == obstacles.all(it => it is none)
  claim if result is some(next) {
    next < obstacles.size and obstacles[next] is not none and every passed in 0..obstacles.size {
      is_between = if shown < next {
        shown < passed < next
      } else {
        shown < passed or passed < next
      }

      if is_between { obstacles[passed] is none }
    }
  }

  for card in shown + 1..obstacles.size {
    if obstacles[card] is not none { return card }
  }

  for card in 0..=shown {
    if obstacles[card] is not none { return card }
  }

  none
}
