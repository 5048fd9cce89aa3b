import test_tabs { open_tab }
import ./driving { store_hand }
import ./fixtures { hand_of }
import ./reading { heading_of }

with test_tabs

test "a tile opens its own sheet, among those of its group" {
  (symbol, title, place) = each(
    ("Q", "Write a capital Q", "17 of 26"),
    ("7", "Write the digit 7", "8 of 20"),
    ("&", "Write the sign &", "18 of 20"),
  )

  tab = open_tab("/")
  tab.click("{symbol}: 0 samples")
  expect heading_of(tab) == [title, place]
}

test "once every small letter has a sample, the alphabet starts again from a" {
  tab = open_tab("/")
  store_hand(tab, hand_of("abcdefghijklmnopqrstuvwxyz"))
  expect tab.is_visible("z: 1 sample")
  tab.click("Write my alphabet")
  expect heading_of(tab) == ["Write a small a", "1 of 26"]
}
