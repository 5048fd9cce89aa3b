import codec
import random
import sha256
import test_tabs { open_tab }
import ./driving { set_stack }
import ./reading { place_of, saved_pages, shown_lines, written }

test "the first line names the columns, cells are trimmed, and empty lines are skipped" {
  text = "Name|Gift\nAnn|teapot\n\n | \n Ben & Jo | towels, blue "
  list = GuestList.parse(text.replace("|", each("|", "\t")).replace("\n", each("\n", "\r\n")))
  expect list.columns == ["Name", "Gift"]
  expect list.lines == [["Ann", "teapot"], ["Ben & Jo", "towels, blue"]]
}

test "a list with no more than its columns has no cards" {
  expect GuestList.parse(each("", "\n", " |\t", "Name", "\n||\nName|Gift\n \n")).lines.is_empty()
}

test "a cell keeps its quotes and braces, and an empty one keeps its place" {
  list = GuestList.parse("A||C|\n" + `|"Jo|{x}"||`)
  expect list.columns == ["A", "", "C"] and list.lines == [["", `"Jo`, `{x}"`]]
}

test "a cell with nothing to see is empty" {
  list = GuestList.parse("A|B\n\u{200b} \u{200e}|x|\u{ad}\n\u{feff}")
  expect list.lines == [["", "x"]]
}

const cells: List<Text> = ["", "", "Ann", "Ben & Jo", "Zoë", `"a`, `{gift}`]
const padding: List<Text> = ["", "", " ", "  ", "\u{a0}"]

test "any table reads back, however it's padded and divided" (seed: u16) {
  var rng = random.new(seed), text = "", expected = List<List<Text>>()
  for _ in 0..rng.below(8) {
    var row = List.filled_by(1 + rng.below(4), _ => cells[rng.below(cells.size)])
    divider = ["|", "\t"][rng.below(2)]
    for i, cell in row {
      if i > 0 { text += divider }
      text += padding[rng.below(padding.size)] + cell + padding[rng.below(padding.size)]
    }

    text += "\n"
    while row.last() == "" { _ = row.pop() }
    if not row.is_empty() { expected.push(row) }
  }

  list = GuestList.parse(text)
  expect list.columns == (expected.first() else [])
  expect list.lines.size == max(expected.size - 1, 0)
  for i, line in list.lines { expect line == expected[i + 1] }
}

const words: List<Text> = [
  "Ann",
  "Zoë",
  "Flat 2 | High St",
  "|",
  `12" pan`,
  `"pot"`,
  `""`,
  `"Bo" Li`,
]

const breaks: List<Text> = ["\n", "\n\n", "\"\n", "\n\"", "\t\n", "\"\t\n\t\"", " | \n"]

// A cell that's empty, or has one line, or has several.
fn any_cell(edit rng: random.Rng) -> Text {
  var cell = ""
  for i in 0..rng.below(4) {
    if i > 0 { cell += breaks[rng.below(breaks.size)] }
    cell += words[rng.below(words.size)]
  }

  cell
}

fn as_copied(cell: Str) -> Text {
  if cell.has('\n') { `"` + cell.replace(`"`, `""`) + `"` } else { cell }
}

test "whatever a spreadsheet copies reads back cell for cell, among lines added by hand" (
  seed: u16,
) {
  var rng = random.new(seed), lines = List<Text>(), expected = List<List<Text>>()
  for _ in 0..=rng.below(6) {
    if rng.below(4) == 0 {
      lines.push(`Ben | "jam" | Leeds`)
      expected.push(["Ben", `"jam"`, "Leeds"])
    }

    var row = List<Text>()
    for _ in 0..2 + rng.below(3) { row.push(any_cell(edit rng)) }
    lines.push(row.map(as_copied).join("\t"))
    while row.last() == "" { _ = row.pop() }
    if not row.is_empty() { expected.push(row) }
  }

  list = GuestList.parse(lines.join("\n").replace("\n", each("\n", "\r\n")) + each("", "\n"))
  expect list.columns == (expected.first() else [])
  expect list.lines.size == max(expected.size - 1, 0)
  for i, line in list.lines { expect line == expected[i + 1] }
}

// This shows each line's cells in brackets. ⇥ is a tab, and ⏎ is a line break.
fn read_as(text: Str) -> Text {
  list = GuestList.parse(text.replace("⇥", "\t").replace("⏎", "\n"))
  var lines: List<Text> = ["[{list.columns.join("][")}]"]
  for line in list.lines { lines.push("[{line.join("][")}]") }
  lines.join(" ").replace("\t", "⇥").replace("\n", "⏎")
}

test read_as {
  `"a⏎b|c⇥d"⏎e|f`       => `[a⏎b|c⇥d] [e][f]`
  `"a⏎b"⇥c|d`           => `[a⏎b][c|d]`
  `a|b⇥⏎⇥c|d`           => `[a|b] [][c|d]`
  `" ⏎a⏎ "⇥"⏎"⇥b`       => `[a][][b]`
  `"""a⏎b"""`           => `["a⏎b"]`
  "\u{feff}\"a⏎b\""     => `[a⏎b]`
  // These quotes enclose no cell.
  `"a⇥b"⇥"c""d"`        => `["a][b"]["c""d"]`
  `a|"b⏎c"`             => `[a]["b] [c"]`
  `a⇥ "b⏎c"`            => `[a]["b] [c"]`
  `"a⏎b" ⇥c`            => `["a] [b"][c]`
  `"a⏎b"|c`             => `["a] [b"][c]`
  `"a⏎b""`              => `["a] [b""]`
  `""⏎b"`               => `[""] [b"]`
  // A stray quote leaves a later cell alone, but two of them can look like one cell's.
  `a⇥"jam⏎b⇥"c⏎d"`      => `[a]["jam] [b][c⏎d]`
  `Ben⇥"jam⏎Tom⇥12"⏎Cy` => `[Ben][jam⏎Tom⇥12] [Cy]`
}

fn named(name: Str) -> List<Size> {
  columns_named(["Name", "", "Prénom", "NAME", "Big day"], name)
}

test named {
  "name"          => [0, 3]
  "PRÉNOM"        => [2]
  "pre\u{301}nom" => [2]
  "pré\u{ad}nom"  => [2]
  "pr\u{34f}énom" => [2]
  "prenom"        => []
  " big DAY "     => [4]
  "big"           => []
  ""              => []
}

// The rest paste a list into the page, and read its cards back.
const addresses = "Name\tAddress\nGran\t\"Rose Cottage\nMill Lane\nYork\"\nTom\tLeeds"

test "an address of three lines in one cell makes one card, and one page" with test_tabs {
  set_time_limit(120s)
  tab = open_tab("/")
  set_stack(tab, `Dear {name}`, [addresses])
  expect place_of(tab) == ["Card 1 of 2", "Gran"] and written(tab) == "Dear Gran"
  tab.click("Next")
  expect written(tab) == "Dear Tom"
  tab.click("Save all the cards")
  expect saved_pages(tab).size == 2
}

test "a cell's line breaks are written, and count toward a message's limits" with test_tabs {
  set_time_limit(120s)
  tab = open_tab("/")
  set_stack(tab, `{address}`, [addresses])
  expect written(tab) == "Rose Cottage\nMill Lane\nYork" and tab.is_visible("27 / 400")
  set_stack(tab, "x".repeat(374) + `{address}`, [addresses])
  expect tab.is_visible("Take out 1 character, and it will fit.")
  set_stack(tab, "x\n".repeat(18) + `{address}`, [addresses])
  expect tab.is_visible("Take out 1 line, and it will fit.")
  tab.click("Next")
  expect written(tab) == "x\n".repeat(18) + "Leeds"
}

const thanks = `Dear {name}, thanks for the {gift}.`

test "a bar is part of a spreadsheet's cell, and still divides a line that's added by hand"
    with test_tabs {
  tab = open_tab("/")
  lines = ["Name\tAddress\tGift\tSent", "Ann\tFlat 2 | High St\tteapot\t", "Ben | Leeds | jam"]
  set_stack(tab, thanks, lines)
  expect written(tab) == "Dear Ann, thanks for the teapot."
  tab.click("Next")
  expect written(tab) == "Dear Ben, thanks for the jam."
}

test "a quoted cell has its own quotes and blank lines, and the guest's line goes on after it"
    with test_tabs {
  tab = open_tab("/")
  lines: List<Text> = ["Name\tNote\tGift", "Ann\t" + `"the ""blue"" one`, "", "chipped\"\tteapot"]
  set_stack(tab, thanks, [lines.join("\n")])
  expect place_of(tab)[0] == "Card 1 of 1" and written(tab) == "Dear Ann, thanks for the teapot."
  tab.type("Your message", `{note}`)
  expect written(tab) == "the \"blue\" one\n\nchipped"
}

// People's cards depend on these fingerprints, which are from a build that gave quotes no meaning.
test "quotes that enclose no line break are written, and those cards keep their ink"
    with test_tabs {
  set_time_limit(120s)
  tab = open_tab("/")
  lines = [`Name|Gift`, `"Bunny" Jones|12" pan`, `Ann|"pot"`, `Ben|"jam`, `Tom|tea`]
  set_stack(tab, `{name}: {gift}`, [lines.join("\n").replace("|", each("\t", " | "))])
  var cards = List<(Text, Text)>()
  for card in 0..4 {
    if card > 0 { tab.click("Next") }
    cards.push((written(tab), codec.hex(sha256.sha256(shown_lines(tab))[..6])))
  }

  expect tab.is_disabled("Next")
  expect cards == [
    (`"Bunny" Jones: 12" pan`, "d92e6aa71731"),
    (`Ann: "pot"`, "f34712d8ead8"),
    (`Ben: "jam`, "5b8d74c36190"),
    (`Tom: tea`, "da9d217a3337"),
  ]
}
