import test_tabs { becomes_true, css, open_tab }
import ./driving { set_stack }
import ./reading { saved_pages, shown_lines }

with test_tabs

test "the PDF has each card as it's shown, whatever is changed while it's being made" {
  set_time_limit(120s)
  tab = open_tab("/")
  set_stack(tab, `Hi {name}`, ["Name", "Ann", "Ben", "Ann"])
  tab.type("How human", "80")
  tab.click("Gold on midnight")
  var shown: List<Text> = [shown_lines(tab)]
  tab.click("Next")
  tab.click("Write it again")
  shown.push(shown_lines(tab))
  tab.click("Next")
  shown.push(shown_lines(tab))

  tab.click("Save all the cards")
  expect tab.is_visible("Saving card 1 of 3") and tab.is_disabled("Save all the cards")
  tab.click("Write it again")
  tab.type("How human", "5")
  tab.click("Black on kraft")
  tab.click("My own")
  set_stack(tab, "Bye", [])
  expect tab.count(css("progress")) == 1 and tab.downloads().is_empty()

  pages = saved_pages(tab)
  expect pages.map(marks => marks[1]) == shown
  expect pages.all(marks => marks.size == 3 and marks[0] == "fill #161d38 rect 0 0 14000 10000")
  expect not tab.is_visible("Save all the cards")
}

test "a hundred cards give a hundred pages, and ink only has no background" {
  set_time_limit(120s)
  tab = open_tab("/")
  set_stack(tab, `{n}`, ["N", List.filled_by(100, i => "{i + 1}").join("\n")])
  tab.click("Ink only, for a card of your own")
  for _ in 1..37 { tab.click("Next") }
  shown = shown_lines(tab)
  expect tab.is_visible("Card 37 of 100")
  tab.click("Save all the cards")
  expect becomes_true(60s, () => tab.is_visible("Saving card 20 of 100"))
  tab.type("How human", "100")

  pages = saved_pages(tab)
  expect pages.size == 100 and Set.of(pages).size == 100 and pages[36][0] == shown
  expect pages.all(marks => marks[0].starts_with("stroke #17171c "))
  expect tab.is_enabled("Save all the cards")
}
