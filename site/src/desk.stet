// The desk holds the message that's being written, and the note that it becomes.
import ./edith { ediths_hand }
import ./manner { Humanity, Manner }
import ./note { compose }
import ./symbols

const first_message = """
  Dear Website,
  I have clicked on all the traffic lights. I have found the little buses. Please accept this note as proof.
  Yours in the flesh, Edith
  """

pub const most_characters = 400

pub var message: Text = first_message
pub var humanity: Humanity = 55

pub live typed = symbols.split(@message)
pub live is_too_long = @typed.size > most_characters

pub live note = if @is_too_long {
  none
} else {
  compose(ediths_hand, @typed, Manner.at(@humanity), 1)
}

pub fn set_message(text: Str) { @message = text }
pub fn turn_dial(setting: Humanity) { @humanity = setting }
