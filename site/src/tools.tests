import test_tabs { css, open_tab }
import ./driving { set_stack }
import ./reading { place_of }

with test_tabs

test "the cards can be turned on a phone, however long a first cell is" {
  tab = open_tab("/")
  tab.resize(360, 740)
  set_stack(tab, "Hi", ["Name", "Ann", "Ben".repeat(60), "Cy"])
  tab.click("Next")
  expect place_of(tab)[0] == "Card 2 of 3" and not tab.overflows_horizontally(css("html, main"))
  for box in tab.bounding_boxes(css(".pager button, .pager p > *, .guests textarea")) {
    expect box.x >= 0.0 and box.x + box.width <= 360.0
  }
}
