import json
import test_tabs { BrowserTab, css, open_tab }
import ./fixtures { hand_of }
import ./hand { Hand }
import ./reading { finish, path_of }

with test_tabs

fn open_with(hand: Hand) -> BrowserTab {
  tab = open_tab("/")
  tab.store(:unsent, "hand", json.encode(hand))
  tab
}

// The strokes of each visible letter that ends up on the card.
fn ink_for(tab: BrowserTab, message: Str) -> List<Text> {
  tab.type("Your message", "")
  tab.paste("Your message", message)
  finish(tab)
  paths = List.filled_by(tab.count(css("#note .letter")), place => path_of(tab, place))
  paths.filter(path => not path.is_empty())
}

test "a soft hyphen in pasted text doesn't put a space in a word" {
  tab = open_tab("/")
  expect ink_for(tab, "hel\u{ad}lo") == ink_for(tab, "hello")
}

test "a character that has a sample isn't asked for again when it's encoded another way" {
  tab = open_with(hand_of("é"))
  expect ink_for(tab, each("e\u{301}", "♥\u{fe0f}", "f\u{200c}")).size == 1
}
