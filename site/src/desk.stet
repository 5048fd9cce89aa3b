// The desk holds the message that's being written, and the note or the cards that it becomes.
import json { Json }
import storage
import ./batch { Batch }
import ./copybook
import ./edith
import ./guests { GuestList }
import ./manner { Humanity, Manner }
import ./obstacle { Obstacle, note_for }
import ./script
import ./sittings { Rewrites, seed_of }
import ./stack { Stack, lesson_for }
import ./stationery { Stationery }

const first_message = """
  Dear Website,
  I have clicked on all the traffic lights. I have found the little buses. Please accept this note as proof.
  Yours in the flesh, Edith
  """

pub type Writer = edith | me

// What's on the desk, which is still there after a reload.
data Draft {
  message: Text,
  humanity: Humanity,
  writer: Writer,
  seed: Int,
  stationery: Stationery = :cream,
  list: Text = "",
  rewrites: Rewrites = Map(),
}

Draft is Json

live draft =
  storage.slot("draft", Draft { message: first_message, humanity: 62, writer: :edith, seed: 1 })

pub live message = @draft.value.message
pub live humanity = @draft.value.humanity
pub live writer = @draft.value.writer
pub live stationery = @draft.value.stationery
pub live list = @draft.value.list
live rewrites = @draft.value.rewrites

pub var shows_joins = false
pub var turns = 0
var turned_to: Size = 0

live writing_hand = if @writer == :me { copybook.own } else { edith.borrow(copybook.own) }

live guests = GuestList.parse(@list)
pub live stack = Stack.of(@message, @guests)
pub live obstacles = @stack.obstacles(@writing_hand)
live wanted = lesson_for(@obstacles)

// The card that's shown, or none while the list has no cards and the message is a single note.
pub live card: Size? = if @stack.size() == 0 { none } else { min(@turned_to, @stack.size() - 1) }

pub live guest: Text? = @card.map(card => @guests.lines[card][0])

pub live seed = match @card {
  some(card) => seed_of(@guests.lines, card, @rewrites)
  none => @draft.value.seed
}

pub live typed = match @card {
  some(card) => @stack.typed(@writing_hand, card)
  none => script.characters(@writing_hand, @message)
}

pub live obstacle: Obstacle? = match @card {
  some(card) => if @obstacles[card] is some(:missing(_)) {
    :missing(@wanted)
  } else {
    @obstacles[card]
  }
  none => Obstacle.first(@writing_hand, @typed)
}

pub live note = match @card {
  some(card) => @stack.note(@writing_hand, card, Manner.at(@humanity), @rewrites)
  none => note_for(@writing_hand, @typed, Manner.at(@humanity), @seed)
}

pub fn batch() -> Batch {
  Batch {
    stack: @stack,
    hand: @writing_hand,
    manner: Manner.at(@humanity),
    rewrites: @rewrites,
    stationery: @stationery,
  }
}

pub fn set_message(text: Str) { @draft.change(it => it.message = text) }
pub fn turn_dial(setting: Humanity) { @draft.change(it => it.humanity = setting) }
pub fn show_joins(is_on: Bool) { @shows_joins = is_on }
pub fn choose_writer(choice: Writer) { @draft.change(it => it.writer = choice) }
pub fn choose_stationery(choice: Stationery) { @draft.change(it => it.stationery = choice) }

pub fn set_list(text: Str) {
  @draft.change(it => it.list = text)

  // If the list has shrunk past the card that was shown, adding to it doesn't turn back there.
  @turned_to = @card else 0
}

pub fn turn_to(place: Size) {
  @turned_to = place
  @turns += 1
}

// No two sittings come out the same.
pub fn write_again() {
  place = @card else return @draft.change(it => it.seed += 1)
  lines = copy @guests.lines
  @draft.change(it => sittings.write_again(edit it.rewrites, lines, place))
}
