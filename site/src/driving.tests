// These type, write and store things on the page, for the page tests.
import json
import test_tabs { BrowserTab, becomes_true, css }
import ./hand { Hand }

pub fn tile(symbol: Str) -> Text { css(".tile[aria-label^=\"{symbol}:\"]") }
pub fn pad(box: Int) -> Text { css(".box:nth-child({box}) .pad") }

pub fn set_message(tab: BrowserTab, message: Str) {
  tab.type("Your message", "")
  tab.paste("Your message", message)
}

pub fn paste_list(tab: BrowserTab, lines: [Str]) {
  if not tab.is_visible("Your list") { tab.click("Guest list") }
  tab.type("Your list", "")
  tab.paste("Your list", lines.join("\n"))
}

pub fn set_stack(tab: BrowserTab, message: Str, lines: [Str]) {
  tab.type("Your message", "")
  paste_list(tab, lines)
  tab.paste("Your message", message)
}

// Writes one stroke with the mouse, in one of the lesson's boxes.
pub fn draw(tab: BrowserTab, box: Int, places: [(Int, Int)]) {
  for i, (x, y) in places {
    tab.point_at(pad(box), F64(x), F64(y))
    if i == 0 { tab.pointer_down() }
  }

  tab.pointer_up()
}

// Adds a file as a backup, and waits for the notice.
pub fn load(tab: BrowserTab, contents: [u8], notice: Str) {
  tab.add_file("hand.json", "application/json", contents)
  tab.type(css("input[type=file]"), "hand.json")
  expect becomes_true(2s, () => tab.has_text(css(".toasts"), notice))
}

// The page hears of this as another tab's save.
pub fn store_hand(tab: BrowserTab, hand: Hand) { store_hand_text(tab, json.encode(hand)) }

pub fn store_hand_text(tab: BrowserTab, text: Str) { tab.store(:unsent, "hand", text) }
