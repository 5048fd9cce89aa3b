import test_tabs { css, open_tab }
import ./reading { path_of, written }

with test_tabs

test "the dial follows the pointer only while it's held" {
  tab = open_tab("/")
  tab.point_at(css("#dial"), 160.0, 30.0)
  tab.pointer_down()
  expect tab.value("How human") == "50"
  tab.point_at(css("#dial"), 230.0, 60.0)
  expect tab.value("How human") == "75"
  expect tab.attribute(css(".needle"), "transform") == "rotate(45)"
  tab.point_at(css("#dial"), 300.0, 165.0)
  tab.pointer_up()
  tab.point_at(css("#dial"), 20.0, 100.0)
  expect tab.value("How human") == "100"
}

test "a robot fails the test and a human passes, with the same words" {
  tab = open_tab("/")
  tab.type("Your message", "minimum")
  tab.type("How human", "0")
  expect tab.name_of(css(".tick")) == "Failed" and tab.is_visible("Beep. Access denied.")
  expect written(tab) == "minimum" and tab.count(css("#note .join")) == 0
  tab.type("How human", "40")
  expect tab.name_of(css(".tick")) == "Passed" and tab.is_visible("Probably a person.")
  expect written(tab) == "minimum" and tab.count(css("#note .join")) == 6
}

test "turning the dial back gives the same writing again" {
  tab = open_tab("/")
  tab.type("Your message", "hello")
  tab.type("How human", "70")
  before = path_of(tab, 4)
  tab.type("How human", "100")
  expect path_of(tab, 4) != before
  tab.type("How human", "70")
  expect path_of(tab, 4) == before
}

test "each verdict has its own stretch of the dial, and the pass mark is 40" {
  tab = open_tab("/")
  for (settings, words, tick) in [
    ([0, 12], "Beep. Access denied.", "Failed"),
    ([13, 39], "Suspiciously neat.", "Failed"),
    ([40, 64], "Probably a person.", "Passed"),
    ([65, 87], "Has had a long day.", "Passed"),
    ([88, 100], "No machine is this tired.", "Passed"),
  ] {
    for setting in settings {
      tab.type("How human", "{setting}")
      expect tab.texts(css(".verdict small")) == [words] and tab.name_of(css(".tick")) == tick
    }
  }
}
