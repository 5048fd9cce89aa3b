import test_tabs { BrowserTab, css, open_tab, wait }

with test_tabs

fn click_again(tab: BrowserTab, gap: Duration) {
  wait(gap)
  tab.pointer_down()
  tab.pointer_up()
}

// How many strokes each of the lesson's boxes has.
fn strokes_of(tab: BrowserTab) -> List<Int> {
  [1, 2, 3].map(box => {
    path = tab.attribute(css(".box:nth-child({box}) .dry"), "d") else ""
    path.bytes.count(it => it == 'M')
  })
}

test "a double-click opens a lesson with empty boxes, and the character is still asked for" {
  set_time_limit(120s)
  tab = open_tab("/")
  tab.resize(1280, 900)
  tab.type("Your message", "Café for two?")
  tab.click("Write 1 character")
  click_again(tab, each(80ms, 150ms, 450ms))
  expect strokes_of(tab) == [0, 0, 0]
  tab.click("Close")
  expect tab.texts(css(".wanted li")) == ["é"]
}
