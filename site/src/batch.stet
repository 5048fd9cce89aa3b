// A batch is all that decides how a stack's cards look, as it stood at one moment.
import ./hand { Hand }
import ./manner { Manner }
import ./pdf
import ./sittings { Rewrites }
import ./stack { Stack }
import ./stationery { Picture, Stationery }

pub data Batch {
  stack: Stack,
  hand: Hand,
  manner: Manner,
  rewrites: Rewrites,
  stationery: Stationery,
}

pub fn Batch.page(self, card: Size) -> Text? {
  // A card that's held up has no page, and any other's is of the note that the screen shows.
  claim match @stack.note(@hand, card, @manner, @rewrites) {
    some(note) => result == pdf.page_of(Picture.of(note, @stationery))
    none => result is none
  }

  pdf.page_of(Picture.of(try @stack.note(@hand, card, @manner, @rewrites), @stationery))
}
