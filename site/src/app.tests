import test_tabs { css, open_tab }
import ./driving { set_message }
import ./reading { finish, points_of, written }

with test_tabs

test "the card says what was typed" {
  tab = open_tab("/")
  tab.type("Your message", "Hi, Jo!\n2 buses")
  expect written(tab) == "Hi, Jo!\n2 buses"
  expect tab.is_visible("15 / 400")
}

test "a join is drawn from the end of one letter to the start of the next" {
  tab = open_tab("/")
  tab.type("Your message", "un")
  join = points_of(tab, 1, "join")
  expect join.first() == points_of(tab, 0).last()
  expect join.last() == points_of(tab, 1).first()
}

test "an empty card says what to do" {
  tab = open_tab("/")
  tab.type("Your message", "")
  expect tab.is_visible("Type a message, and it will be written here.")
}

test "a message that's too long is refused, and not cut short" {
  tab = open_tab("/")
  set_message(tab, "word ".repeat(80))
  finish(tab)
  expect tab.count(css("#note .letter")) == 400
  tab.paste("Your message", "s")
  expect tab.is_visible("Take out 1 character, and it will fit.")
  expect written(tab) == ""
  expect tab.is_disabled("Save the card") and tab.is_disabled("Save as SVG")
}

test "a reload brings back the same note" {
  tab = open_tab("/")
  tab.type("Your message", "again")
  tab.type("How human", "90")
  before = points_of(tab, 4)
  tab.reload()
  expect tab.value("Your message") == "again" and points_of(tab, 4) == before
}

test "a note can still be written when storage is full" {
  tab = open_tab("/")
  tab.set_storage_full(true)
  tab.type("Your message", "full")
  tab.type("How human", "90")
  expect written(tab) == "full"
}

test "the joins can be shown, with the one that would have cut a t's crossbar" {
  tab = open_tab("/")
  tab.type("Your message", "unit")
  tab.type("How human", "25")
  finish(tab)
  expect tab.count(css("#note circle")) == 0
  tab.click("Show the joins")
  expect tab.is_visible("2 joined") and tab.is_visible("1 refused, to avoid cutting a letter")
  expect tab.count(css("#note .join")) == 2 and tab.count(css("#note circle")) == 8
  expect points_of(tab, 3, "blocked").last() == points_of(tab, 3).first()
}

test "the page and the lesson fit a phone" {
  tab = open_tab("/")
  tab.resize(360, 740)
  finish(tab)
  expect not tab.overflows_horizontally(css("html, main"))
  tab.click("Write my alphabet")
  expect not tab.overflows_horizontally(css("dialog"))
  expect tab.bounding_boxes(css(".pad")).all(box => box.width >= 140.0)
}

test "the message box grows to show every line, and never widens" {
  tab = open_tab("/")
  tab.resize(each(360, 1280), 740)
  tab.type("Your message", "")
  empty = tab.bounding_box("Your message")

  // A line is at least 20 pixels high.
  tab.paste("Your message", "Love\n".repeat(39) + "m".repeat(100))
  full = tab.bounding_box("Your message")
  expect empty.height >= 130.0 and full.height >= 42.0 * 20.0 and full.width == empty.width
}

test "nothing that someone does at random breaks the page" {
  set_time_limit(120s)
  tab = open_tab("/")
  tab.set_frame_rate(4)
  tab.run_random_steps(60)
}
