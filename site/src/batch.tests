import ./edith { ediths_hand }
import ./guests { GuestList }

test "a card that's held up has no page" {
  stack = Stack.of(`{name}`, GuestList.parse("Name\nAnn\nZoë\nBen|York"))
  batch = Batch {
    stack,
    hand: ediths_hand,
    manner: Manner.at(62),
    rewrites: Map(),
    stationery: :cream,
  }

  expect batch.page(0) is not none and batch.page(1) is none and batch.page(2) is none
}
