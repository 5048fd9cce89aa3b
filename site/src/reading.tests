// These read back what the page shows and saves, for the page tests. Those that read the card skip
// the pen to the end first.
import test_tabs { BrowserTab, becomes_true, css }
import ./inflating { inflate }
import ./pdf_reader { marks_of }

fn letter_at(place: Int) -> Text { "#note .letter:nth-of-type({place + 1})" }

pub fn finish(tab: BrowserTab) {
  if tab.is_enabled("Skip to the end") { tab.click("Skip to the end") }
}

// The characters that end up on the card.
pub fn written(tab: BrowserTab) -> Text {
  finish(tab)
  written_so_far(tab)
}

pub fn written_so_far(tab: BrowserTab) -> Text {
  count = tab.count(css("#note .letter"))
  List.filled_by(count, i => tab.attribute(css(letter_at(i)), "data-symbol") else "?").join("")
}

pub fn has_part(tab: BrowserTab, place: Int, part: Str) -> Bool {
  tab.count(css("{letter_at(place)} .{part}")) > 0
}

// The path data of a letter's "strokes", its "swells" or its "join".
pub fn path_of(tab: BrowserTab, place: Int, part: Str = "strokes") -> Text {
  finish(tab)
  tab.attribute(css("{letter_at(place)} .{part}"), "d") else panic("the path has no data")
}

pub fn points_of(tab: BrowserTab, place: Int, part: Str = "strokes") -> List<(Int, Int)> {
  path_of(tab, place, part).replace("M", "").split_text(" ").map(pair => {
    [some(x), some(y)] = pair.split_text(",").map(it => it.to_int()) else panic("it isn't x,y")
    (x, y)
  })
}

// The strokes of each letter that ends up on the card.
pub fn ink_of(tab: BrowserTab) -> List<Text> {
  finish(tab)
  List.filled_by(tab.count(css("#note .letter")), place => path_of(tab, place))
}

// The card's number, and its line's first cell.
pub fn place_of(tab: BrowserTab) -> List<Text> { tab.texts(css(".pager p > *")) }

pub fn strokes_in(path: Str) -> Int { path.bytes.count(it => it == 'M') }

// The lesson's title, and its place among the characters to write.
pub fn heading_of(tab: BrowserTab) -> List<Text> { tab.texts(css("dialog h2, dialog .place")) }

// The path data of the sample in one of the lesson's boxes.
pub fn ink_in(tab: BrowserTab, box: Int) -> Text {
  tab.attribute(css(".box:nth-child({box}) .dry"), "d") else ""
}

// The boxes of the lesson whose stars are lit.
pub fn stars_of(tab: BrowserTab) -> List<Int> {
  [1, 2, 3].filter(box => tab.attribute("Star sample {box}", "aria-pressed") == "true")
}

pub fn stored_hand(tab: BrowserTab) -> Text? { tab.stored(:unsent, "hand") }

// What each page of the one download paints.
pub fn saved_pages(tab: BrowserTab) -> List<List<Text>> {
  expect becomes_true(60s, () => tab.downloads().size == 1)
  file = tab.downloads()[0]
  expect file.name == "cards.pdf" and tab.count(css("progress")) == 0
  pdf_reader.pages_of(file.body).map(page => {
    expect page.box == "0 0 504 360"
    marks_of(inflate(page.stream[2..]))
  })
}

// The lines of the card that's shown, as a page's marks have them.
pub fn shown_lines(tab: BrowserTab) -> Text {
  finish(tab)
  var paths = List<Text>()
  for place in 0..tab.count(css("#note .letter")) {
    if has_part(tab, place, "join") { paths.push(path_of(tab, place, "join")) }
    paths.push(path_of(tab, place))
  }

  (color, width) =
    (tab.attribute(css("#note > g"), "color"), tab.attribute(css("#note > g"), "stroke-width"))
  "stroke {color else ""} {width else ""} {paths.filter(path => not path.is_empty()).join(" ")}"
}
