// The desk holds the message that's being written, and the note that it becomes.
import json { Json }
import storage
import ./copybook
import ./edith
import ./manner { Humanity, Manner }
import ./obstacle { Obstacle, note_for }
import ./script
import ./stationery { Stationery }

const first_message = """
  Dear Website,
  I have clicked on all the traffic lights. I have found the little buses. Please accept this note as proof.
  Yours in the flesh, Edith
  """

pub type Writer = edith | me

// What's on the desk, which is still there after a reload.
data Draft {
  message: Text,
  humanity: Humanity,
  writer: Writer,
  seed: Int,
  stationery: Stationery = :cream,
}

Draft is Json

live draft =
  storage.slot("draft", Draft { message: first_message, humanity: 62, writer: :edith, seed: 1 })

pub live message = @draft.value.message
pub live humanity = @draft.value.humanity
pub live writer = @draft.value.writer
pub live seed = @draft.value.seed
pub live stationery = @draft.value.stationery

pub var shows_joins = false

live writing_hand = if @writer == :me { copybook.own } else { edith.borrow(copybook.own) }

pub live typed = script.characters(@writing_hand, @message)
pub live obstacle = Obstacle.first(@writing_hand, @typed)
pub live note = note_for(@writing_hand, @typed, Manner.at(@humanity), @seed)

pub fn set_message(text: Str) { @draft.change(it => it.message = text) }
pub fn turn_dial(setting: Humanity) { @draft.change(it => it.humanity = setting) }
pub fn show_joins(is_on: Bool) { @shows_joins = is_on }
pub fn choose_writer(choice: Writer) { @draft.change(it => it.writer = choice) }
pub fn choose_stationery(choice: Stationery) { @draft.change(it => it.stationery = choice) }

// No two sittings come out the same.
pub fn write_again() { @draft.change(it => it.seed += 1) }
