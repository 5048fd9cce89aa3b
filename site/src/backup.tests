import test_tabs { BrowserTab, becomes_true, css, open_tab }
import ./reading { draw }

with test_tabs

fn load(tab: BrowserTab, contents: [u8], notice: Str) {
  tab.add_file("hand.json", "application/json", contents)
  tab.type(css("input[type=file]"), "hand.json")
  expect becomes_true(2s, () => tab.has_text(css(".toasts"), notice))
}

test "a backup carries a hand to another device, and loading it twice adds nothing" {
  set_time_limit(120s)
  tablet = open_tab("/")
  tablet.click("q: 0 samples")
  draw(tablet, 1, [(150, -100), (150, 100)])
  tablet.click("Close")
  tablet.click("Back up my hand")

  laptop = open_tab("/", browser: "laptop")
  load(laptop, tablet.downloads()[0].body, "Added 1 sample.")
  load(laptop, tablet.downloads()[0].body, "Nothing was added.")
  expect laptop.is_visible("q: 1 sample")
}

test "some other file is refused" {
  tab = open_tab("/")
  load(tab, each("", `{"name": "Edith"}`), "That file couldn’t be read as a backup of a hand.")
  expect tab.is_disabled("Back up my hand")
}
