import test_tabs { css, open_tab, wait }
import ./driving { set_stack }
import ./reading { path_of, written, written_so_far }

with test_tabs

test "the note writes itself in order, and then the pen is put away" {
  tab = open_tab("/")
  message = "slowly does it, dear"
  tab.type("Your message", message)
  wait(1s)
  part = written_so_far(tab)
  expect message.starts_with(part) and 3 < part.size < message.size
  expect tab.count(css(".pen")) == 1
  wait(3s)
  expect written_so_far(tab) == message and tab.count(css(".pen")) == 0
  expect tab.is_disabled("Skip to the end")
}

test "typing more carries on from what's written, and a correction is written afresh" {
  tab = open_tab("/")
  tab.type("Your message", "one")
  expect written(tab) == "one"
  tab.press_in("Your message", "backspace")
  tab.paste("Your message", "ward")
  expect written_so_far(tab) == "on"
  wait(2s)
  expect written_so_far(tab) == "onward"
}

test "writing it again starts over, and comes out differently" {
  tab = open_tab("/")
  tab.type("Your message", "hello")
  first = path_of(tab, 0)
  tab.click("Write it again")
  tab.click("Write it again")
  expect written_so_far(tab) == ""
  expect written(tab) == "hello" and path_of(tab, 0) != first
}

test "someone who asks for less motion gets the whole note at once" {
  tab = open_tab("/")
  tab.set_reduced_motion(true)
  tab.type("Your message", "no fuss, please")
  wait(100ms)
  expect written_so_far(tab) == "no fuss, please"
}

test "a card that's turned to stays whole when it's like the last, and an edit carries on from it" {
  tab = open_tab("/")
  set_stack(tab, `Dear {name}`, ["Name", "Ann", "Ann"])
  for turn in ["Next", "Previous"] {
    tab.click(turn)
    expect written_so_far(tab) == "Dear Ann" and tab.count(css(".pen")) == 0
  }

  tab.paste("Your message", "ie")
  expect written_so_far(tab) == "Dear Ann" and written(tab) == "Dear Annie"
}

test "a card that's turned to is whole, and one that's written again has the pen" {
  tab = open_tab("/")
  set_stack(tab, `Dear {name}`, ["Name", "Ann", "Benjamin"])
  expect written_so_far(tab) != "Dear Ann"
  tab.click("Next")
  expect written_so_far(tab) == "Dear Benjamin"
  tab.click("Write it again")
  expect written_so_far(tab) == ""
  wait(5s)
  expect written_so_far(tab) == "Dear Benjamin"
}
