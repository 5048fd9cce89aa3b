import random

test "the first line names the columns, cells are trimmed, and empty lines are skipped" {
  text = "Name|Gift\nAnn|teapot\n\n | \n Ben & Jo | towels, blue "
  list = GuestList.parse(text.replace("|", each("|", "\t")).replace("\n", each("\n", "\r\n")))
  expect list.columns == ["Name", "Gift"]
  expect list.lines == [["Ann", "teapot"], ["Ben & Jo", "towels, blue"]]
}

test "a list with no more than its columns has no cards" {
  expect GuestList.parse(each("", "\n", " |\t", "Name", "\n||\nName|Gift\n \n")).lines.is_empty()
}

test "a cell keeps its quotes and braces, and an empty one keeps its place" {
  list = GuestList.parse("A||C|\n" + `|"Jo|{x}"||`)
  expect list.columns == ["A", "", "C"] and list.lines == [["", `"Jo`, `{x}"`]]
}

test "a cell with nothing to see is empty" {
  list = GuestList.parse("A|B\n\u{200b} \u{200e}|x|\u{ad}\n\u{feff}")
  expect list.lines == [["", "x"]]
}

const cells: List<Text> = ["", "", "Ann", "Ben & Jo", "Zoë", `"a`, `{gift}`]
const padding: List<Text> = ["", "", " ", "  ", "\u{a0}"]

test "any table reads back, however it's padded and divided" (seed: u16) {
  var rng = random.new(seed), text = "", expected = List<List<Text>>()
  for _ in 0..rng.below(8) {
    var row = List.filled_by(1 + rng.below(4), _ => cells[rng.below(cells.size)])
    for i, cell in row {
      if i > 0 { text += ["|", "\t"][rng.below(2)] }
      text += padding[rng.below(padding.size)] + cell + padding[rng.below(padding.size)]
    }

    text += "\n"
    while row.last() == "" { _ = row.pop() }
    if not row.is_empty() { expected.push(row) }
  }

  list = GuestList.parse(text)
  expect list.columns == (expected.first() else [])
  expect list.lines.size == max(expected.size - 1, 0)
  for i, line in list.lines { expect line == expected[i + 1] }
}

fn named(name: Str) -> List<Size> {
  columns_named(["Name", "", "Prénom", "NAME", "Big day"], name)
}

test named {
  "name"          => [0, 3]
  "PRÉNOM"        => [2]
  "pre\u{301}nom" => [2]
  "pré\u{ad}nom"  => [2]
  "prenom"        => []
  " big DAY "     => [4]
  "big"           => []
  ""              => []
}
