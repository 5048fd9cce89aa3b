// The desk holds the message that's being written, and the note or the cards that it becomes.
import json { Json }
import storage
import ./batch { Batch }
import ./copybook
import ./edith
import ./guests { GuestList }
import ./job { Job }
import ./manner { Humanity, Manner }
import ./sittings { Rewrites }
import ./stack { Stack, lesson_for }
import ./stationery { Stationery }

const first_message = """
  Dear Website,
  I have clicked on all the traffic lights. I have found the little buses. Please accept this note as proof.
  Yours in the flesh, Edith
  """

pub type Writer = edith | me

// What's on the desk, which is still there after a reload.
data Draft {
  message: Text,
  humanity: Humanity,
  writer: Writer,
  seed: Int,
  stationery: Stationery = :cream,
  list: Text = "",
  rewrites: Rewrites = Map(),
}

Draft is Json

live draft =
  storage.slot("draft", Draft { message: first_message, humanity: 62, writer: :edith, seed: 1 })

pub live message = @draft.value.message
pub live humanity = @draft.value.humanity
pub live writer = @draft.value.writer
pub live stationery = @draft.value.stationery
pub live list = @draft.value.list
live single_seed = @draft.value.seed
live rewrites = @draft.value.rewrites

pub var shows_joins = false
var turned_to: Size = 0

live writing_hand = if @writer == :me { copybook.own } else { edith.borrow(copybook.own) }

live guests = GuestList.parse(@list)
pub live stack = Stack.of(@message, @guests)
pub live obstacles = @stack.obstacles(@writing_hand)
live whole_lesson = lesson_for(@obstacles)

// The card that's shown, or none while the list has no cards and the message is a single note.
pub live card: Size? = if @stack.size() == 0 { none } else { min(@turned_to, @stack.size() - 1) }

pub live guest: Text? = @card.map(card => @guests.lines[card][0])

live job = match @card {
  some(card) => with_whole_lesson(@stack.job(@writing_hand, card, @rewrites))
  none => Job.single(@writing_hand, @message, @single_seed)
}

pub live typed = @job.typed
pub live seed = @job.seed
pub live obstacle = @job.obstacle
pub live note = @job.note(@writing_hand, Manner.at(@humanity))

// A card that lacks samples asks for all that any card is waiting for, so that one lesson is enough
// for the whole stack.
fn with_whole_lesson(take alone: Job) -> Job {
  if alone.obstacle is some(:missing(_)) { alone.obstacle = :missing(@whole_lesson) }
  alone
}

pub fn batch() -> Batch {
  Batch {
    stack: @stack,
    hand: @writing_hand,
    manner: Manner.at(@humanity),
    rewrites: @rewrites,
    stationery: @stationery,
  }
}

pub fn set_message(text: Str) { @draft.change(it => it.message = text) }
pub fn turn_dial(setting: Humanity) { @draft.change(it => it.humanity = setting) }
pub fn show_joins(is_on: Bool) { @shows_joins = is_on }
pub fn choose_writer(choice: Writer) { @draft.change(it => it.writer = choice) }
pub fn choose_stationery(choice: Stationery) { @draft.change(it => it.stationery = choice) }

pub fn set_list(text: Str) {
  @draft.change(it => it.list = text)

  // If the list has shrunk past the card that was shown, adding to it doesn't turn back there.
  @turned_to = @card else 0
}

pub fn turn_to(place: Size) { @turned_to = place }

// No two sittings come out the same. A single note keeps its own seed, and a card's goes with its
// line.
pub fn write_again() {
  place = @card else return @draft.change(it => it.seed += 1)
  lines = copy @guests.lines
  @draft.change(it => sittings.write_again(edit it.rewrites, lines, place))
}
