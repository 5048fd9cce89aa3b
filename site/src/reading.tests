// These write samples and read the card back, for the page tests.
import test_tabs { BrowserTab, becomes_true, css }
import ./pdf_reader { marks_of }
import ./pixels { inflate }

fn letter_at(place: Int) -> Text { "#note .letter:nth-of-type({place + 1})" }

pub fn finish(tab: BrowserTab) {
  if tab.is_enabled("Skip to the end") { tab.click("Skip to the end") }
}

// The characters that end up on the card.
pub fn written(tab: BrowserTab) -> Text {
  finish(tab)
  written_so_far(tab)
}

pub fn written_so_far(tab: BrowserTab) -> Text {
  count = tab.count(css("#note .letter"))
  List.filled_by(count, i => tab.attribute(css(letter_at(i)), "data-symbol") else "?").join("")
}

pub fn has_part(tab: BrowserTab, place: Int, part: Str) -> Bool {
  tab.count(css("{letter_at(place)} .{part}")) > 0
}

// The path data of a letter's "strokes", its "swells" or its "join".
pub fn path_of(tab: BrowserTab, place: Int, part: Str = "strokes") -> Text {
  finish(tab)
  tab.attribute(css("{letter_at(place)} .{part}"), "d") else panic("the path has no data")
}

pub fn points_of(tab: BrowserTab, place: Int, part: Str = "strokes") -> List<(Int, Int)> {
  path_of(tab, place, part).replace("M", "").split_text(" ").map(pair => {
    [some(x), some(y)] = pair.split_text(",").map(it => it.to_int()) else panic("it isn't x,y")
    (x, y)
  })
}

// The strokes of each letter that ends up on the card.
pub fn ink_of(tab: BrowserTab) -> List<Text> {
  finish(tab)
  List.filled_by(tab.count(css("#note .letter")), place => path_of(tab, place))
}

pub fn set_list(tab: BrowserTab, lines: [Str]) {
  if not tab.is_visible("Your list") { tab.click("Guest list") }
  tab.type("Your list", "")
  tab.paste("Your list", lines.join("\n"))
}

pub fn set_stack(tab: BrowserTab, message: Str, lines: [Str]) {
  tab.type("Your message", "")
  set_list(tab, lines)
  tab.paste("Your message", message)
}

// The card's number, and its line's first cell.
pub fn place_of(tab: BrowserTab) -> List<Text> { tab.texts(css(".pager p > *")) }

// Writes one stroke with the mouse, in one of the lesson's boxes.
pub fn draw(tab: BrowserTab, box: Int, places: [(Int, Int)]) {
  for i, (x, y) in places {
    tab.point_at(pad(box), F64(x), F64(y))
    if i == 0 { tab.pointer_down() }
  }

  tab.pointer_up()
}

pub fn pad(box: Int) -> Text { css(".box:nth-child({box}) .pad") }

// Adds a file as a backup, and waits for the notice.
pub fn load(tab: BrowserTab, contents: [u8], notice: Str) {
  tab.add_file("hand.json", "application/json", contents)
  tab.type(css("input[type=file]"), "hand.json")
  expect becomes_true(2s, () => tab.has_text(css(".toasts"), notice))
}

// The boxes of the lesson whose stars are lit.
pub fn stars_of(tab: BrowserTab) -> List<Int> {
  [1, 2, 3].filter(box => tab.attribute("Star sample {box}", "aria-pressed") == "true")
}

// What each page of the one download paints.
pub fn saved_pages(tab: BrowserTab) -> List<List<Text>> {
  expect becomes_true(60s, () => tab.downloads().size == 1)
  file = tab.downloads()[0]
  expect file.name == "cards.pdf" and tab.count(css("progress")) == 0
  pdf_reader.pages_of(file.body).map(page => {
    expect page.box == "0 0 504 360"
    marks_of(inflate(page.stream[2..]))
  })
}

// The lines of the card that's shown, as a page's marks have them.
pub fn shown_lines(tab: BrowserTab) -> Text {
  finish(tab)
  var paths = List<Text>()
  for place in 0..tab.count(css("#note .letter")) {
    if has_part(tab, place, "join") { paths.push(path_of(tab, place, "join")) }
    paths.push(path_of(tab, place))
  }

  (color, width) =
    (tab.attribute(css("#note > g"), "color"), tab.attribute(css("#note > g"), "stroke-width"))
  "stroke {color else ""} {width else ""} {paths.filter(path => not path.is_empty()).join(" ")}"
}
