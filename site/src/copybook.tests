import json
import test_tabs { BrowserTab, css, open_tab, wait }
import ./driving { draw, load, store_hand, store_hand_text, tile }
import ./fixtures { hand_of, slash }
import ./reading { written }

with test_tabs

const warning = "Your latest samples aren’t saved."

// The a is saved, and then storage fills up before the b is written. The lesson is left open.
fn write_past_the_limit() -> BrowserTab {
  tab = open_tab("/")
  tab.set_reduced_motion(true)
  tab.click("a: 0 samples")
  draw(tab, 1, [(150, -100), (150, 0)])
  expect not tab.is_visible(warning)
  tab.set_storage_full(true)
  tab.click("Next")
  draw(tab, 1, [(150, -200), (150, 0)])
  tab
}

test "a sample that couldn't be saved is warned of until the reload that loses it" {
  set_time_limit(120s)
  tab = write_past_the_limit()
  expect tab.has_text(css("dialog .unsaved"), warning)
  tab.click("Close")
  tab.type("Your message", "ab")
  tab.click("My own")
  wait(1m)
  expect tab.is_visible(warning) and tab.is_visible("b: 1 sample") and written(tab) == "ab"
  tab.reload()
  expect tab.is_visible("a: 1 sample") and tab.is_visible("b: 0 samples")
  expect not tab.is_visible(warning)
}

test "the warning's backup has the samples that couldn't be saved" {
  set_time_limit(120s)
  tab = write_past_the_limit()
  tab.click("Back them up")
  hand = json.try_decode<Hand>(tab.downloads()[0].text()) else panic("it isn't a backup")
  expect hand.knows("a") and hand.knows("b")
}

test "once there's room, trying again or another stroke saves them all" {
  set_time_limit(120s)
  tab = write_past_the_limit()
  tab.click("Try again")
  expect tab.is_visible(warning)
  tab.set_storage_full(false)
  tab.click("Next")
  each(tab.click("Try again"), draw(tab, 1, [(150, 0)]))
  expect not tab.is_visible(warning)
  tab.reload()
  expect tab.is_visible("a: 1 sample") and tab.is_visible("b: 1 sample")
}

test "a backup that's added while storage is full is warned of too" {
  tab = open_tab("/")
  tab.set_storage_full(true)
  load(tab, json.encode(hand_of("a")), "Added 1 sample.")
  expect tab.is_visible("a: 1 sample") and tab.is_visible(warning)
}

test "an unsaved sample and another tab's save don't erase each other" {
  set_time_limit(120s)
  tab = write_past_the_limit()
  tab.click("Close")
  tab.set_storage_full(false)
  store_hand(tab, hand_of("ac"))
  tab.click("Try again")
  expect tab.is_visible("b: 1 sample") and tab.is_visible(warning)
  tab.reload()
  expect tab.is_visible("c: 1 sample")
}

const way_out = "If trying again doesn’t work, back them up, reload, and add the backup."

fn write_c_in_another_tab() {
  other = open_tab("/")
  other.click(tile("c"))
  draw(other, 1, [(150, 0)])
  expect not other.is_visible(warning)
}

// Does as the warning says. The last reload leaves only what was really saved.
fn take_the_way_out(tab: BrowserTab) {
  expect tab.is_visible(warning) and tab.has_text(css(".unsaved"), way_out)
  tab.click("Back them up")
  backup = tab.downloads()[0].body
  tab.reload()
  load(tab, backup, "Added 1 sample.")
  expect not tab.is_visible(warning)
  tab.reload()
}

test "when another tab's save stops Try again from working, the warning gives the way out" {
  set_time_limit(120s)
  tab = write_past_the_limit()
  tab.set_storage_full(false)
  write_c_in_another_tab()
  tab.click("Try again")
  take_the_way_out(tab)
  expect tab.is_visible("b: 1 sample") and tab.is_visible("c: 1 sample")
}

type Meanwhile = other_tab_saves | try_again | close_lesson

test "whatever follows a failed save, doing as the warning says keeps every sample" {
  set_time_limit(120s)
  events = [Meanwhile.all[each(0..3)], Meanwhile.all[each(0..3)], :try_again]
  tab = write_past_the_limit()
  tab.set_storage_full(false)
  for event in events {
    match event {
      :other_tab_saves => write_c_in_another_tab()
      :try_again => if tab.is_visible(warning) { tab.click("Try again") }
      :close_lesson => tab.press("escape")
    }
  }

  if tab.is_visible(warning) { take_the_way_out(tab) } else { tab.reload() }
  expect tab.is_visible("a: 1 sample") and tab.is_visible("b: 1 sample")
  expect tab.is_visible("c: 1 sample") == events.has(:other_tab_saves)
}

const unreadable = "Your saved samples couldn’t be read."

fn open_with_stored(text: Str) -> BrowserTab {
  tab = open_tab("/")
  store_hand_text(tab, text)
  tab.reload()
  tab
}

test "a stored hand that can't be read is warned of" {
  tab = open_with_stored(json.encode(hand_of("ab")).replace(`"x":60`, `"x":361`))
  expect tab.is_visible(unreadable)
}

test "however a stored hand is cut short, the page has it all or warns, and keeps the text" {
  set_time_limit(120s)
  whole = json.encode(hand_of("abc"))
  lost = each(0..16).pow(2)
  text = whole[..whole.size - lost]
  tab = open_with_stored(text)
  expect tab.is_visible("c: 1 sample") == (lost == 0) and tab.is_visible(unreadable) == (lost > 0)

  load(tab, json.encode(hand_of("d")), "Added 1 sample.")
  expect tab.is_visible("d: 1 sample") and not tab.is_visible(unreadable)
  if lost > 0 { expect tab.stored(:unsent, "hand.unread") == text }
}

test "whatever an older build took from a backup has a tile, by which it can be cleared" {
  var hand = hand_of("")
  _ = hand.add(each("hello", " ", "ab", "12", ""), slash(60))
  tab = open_with_stored(json.encode(hand))
  tab.click(css(".tile.written"))
  tab.click("Clear sample 1")
  tab.click("Close")
  expect tab.count(css(".tile.written")) == 0 and tab.is_disabled("Back up my hand")
}
