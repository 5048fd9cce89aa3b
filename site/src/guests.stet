// A guest list is a line of column names, and then a line of cells for each card.
import unicode
import ./spelling
import ./symbols { has_ink }

// A list with more guests than this gets no cards.
pub const most_cards = 100

const cell_ends = ascii_set("\t\n")

// A line's cells, up to the last that has any text.
pub type Line = List<Text> where it.size >= 1

pub data GuestList { columns: List<Text> = [], lines: List<Line> = [] }

pub fn GuestList.parse(text: Str) -> GuestList {
  lines = lines_of(text).filter_map(trimmed_line)
  columns = lines.first() else return GuestList {}
  GuestList { columns, lines: lines[1..] }
}

// Each line's cells, untrimmed.
fn lines_of(text: Str) -> List<List<Text>> {
  // Every line now ends with one line feed.
  whole = text.lines().join("\n") + "\n"
  var lines = List<List<Text>>(), rest = whole[..]
  while not rest.is_empty() {
    (cells, after) = first_line(rest)
    lines.push(cells)
    rest = after
  }

  lines
}

// The first line's cells, and the text after it. Only a line that has no tab is divided by bars,
// and not even that one if it's a quoted cell.
fn first_line(text: Str) -> (List<Text>, Str) {
  (line, after) = text.cut('\n')
  if line.has('\t') or closing_quote(text) is not none { return divide_by_tabs(text) }
  (line.split('|').list().map(cell => Text(cell)), after else "")
}

// The line goes on past the line breaks of a quoted cell.
fn divide_by_tabs(text: Str) -> (List<Text>, Str) {
  var cells = List<Text>(), rest = text
  loop {
    (cell, end) = first_cell(rest)
    cells.push(cell)
    if rest[end] == '\n' { return (cells, rest[end + 1..]) }
    rest = rest[end + 1..]
  }
}

// The first cell's text, and the place of the tab or the line break that ends it.
fn first_cell(text: Str) -> (Text, Size) {
  if closing_quote(text) is some(at) { return (text[1..at].replace(`""`, `"`), at + 1) }
  end = text.find_in(cell_ends) else panic("a line has no end")
  (text[..end], end)
}

// If some text begins with a quoted cell, this is where that closes. A spreadsheet only quotes a
// cell that has a line break, so any other quote is an ordinary character.
fn closing_quote(text: Str) -> Size? {
  if not text.starts_with(`"`) { return none }

  var at: Size = 1
  loop {
    at += try text.bytes[at..].find('"')
    next = try text.bytes.get(at + 1)
    if next != '"' {
      return if cell_ends.has(next) and text[..at].has('\n') { at } else { none }
    }

    at += 2
  }
}

// This is none if all of the cells are empty.
fn trimmed_line(untrimmed: List<Text>) -> Line? {
  // A line has more cells than there are columns only if there's text in one of those.
  claim if result is some(cells) { not cells[cells.size - 1].is_empty() }

  cells = untrimmed.map(trimmed)
  last = try cells.find_last_where(cell => not cell.is_empty())
  List.filled_by(last + 1, i => cells[i])
}

fn trimmed(cell: Str) -> Text {
  if has_ink(cell) { unicode.trim(cell) } else { "" }
}

// The places of the columns that a name in braces could mean.
pub fn columns_named(columns: [Text], name: Str) -> List<Size> {
  claim every column: Size {
    result.has(column) == (column < columns.size and is_same_name(columns[column], name))
  }

  claim every i in 1..result.size { result[i - 1] < result[i] }

  var found = List<Size>()
  for column, heading in columns {
    if is_same_name(heading, name) { found.push(column) }
  }

  found
}

// A column that has no name can't be asked for.
fn is_same_name(heading: Str, name: Str) -> Bool {
  not heading.is_empty() and name_key(heading) == name_key(name)
}

fn name_key(name: Str) -> Text { unicode.name_key(spelling.seen_in(name).join("")) }
