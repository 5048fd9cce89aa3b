// A guest list is a line of column names, and then a line of cells for each card.
import unicode
import ./spelling
import ./symbols { has_ink }

const cell_ends = ascii_set("\t\n")

// A line's cells, up to the last that has any text.
pub type Line = List<Text> where it.size >= 1

pub data GuestList { columns: List<Text> = [], lines: List<Line> = [] }

pub fn GuestList.parse(text: Str) -> GuestList {
  lines = rows_of(text).filter_map(cells_of)
  columns = lines.first() else return GuestList {}
  GuestList { columns, lines: lines[1..] }
}

// Each line's cells, untrimmed. A line goes on past the line breaks of a quoted cell.
fn rows_of(text: Str) -> List<List<Text>> {
  whole = text.lines().join("\n") + "\n"
  var rows = List<List<Text>>(), row = List<Text>(), rest = whole[..]
  while rest.find_in(cell_ends) is some(plain_end) {
    closing = closing_quote(rest)
    end = if closing is some(at) { at + 1 } else { plain_end }
    is_last = rest[end] == '\n'
    if closing is some(at) {
      row.push(rest[1..at].replace(`""`, `"`))
    } else if is_last and row.is_empty() {
      // Only a line that has no tab is divided by bars.
      for cell in rest[..end].split('|') { row.push(cell) }
    } else {
      row.push(rest[..end])
    }

    if is_last { rows.push(replace(edit row, [])) }
    rest = rest[end + 1..]
  }

  rows
}

// If some text begins with a quoted cell, this is where that closes. A spreadsheet only quotes a
// cell that has a line break, so any other quote is an ordinary character.
fn closing_quote(text: Str) -> Size? {
  if not text.starts_with(`"`) { return none }

  var at: Size = 1
  loop {
    at += try text.bytes[at..].find('"')
    next = try text.bytes.get(at + 1)
    if next != '"' {
      return if cell_ends.has(next) and text[..at].has('\n') { at } else { none }
    }

    at += 2
  }
}

fn cells_of(row: List<Text>) -> Line? {
  // A line has more cells than there are columns only if there's text in one of those.
  claim if result is some(cells) { not cells[cells.size - 1].is_empty() }

  cells = row.map(trimmed)
  last = try cells.find_last_where(cell => not cell.is_empty())
  List.filled_by(last + 1, i => cells[i])
}

fn trimmed(cell: Str) -> Text {
  if has_ink(cell) { unicode.trim(cell) } else { "" }
}

// The places of the columns that a name in braces could mean.
pub fn columns_named(columns: [Text], name: Str) -> List<Size> {
  claim every column: Size {
    result.has(column) == (column < columns.size and is_same_name(columns[column], name))
  }

  claim every i in 1..result.size { result[i - 1] < result[i] }

  var found = List<Size>()
  for column, heading in columns {
    if is_same_name(heading, name) { found.push(column) }
  }

  found
}

// A column that has no name can't be asked for.
fn is_same_name(heading: Str, name: Str) -> Bool {
  not heading.is_empty() and name_key(heading) == name_key(name)
}

fn name_key(name: Str) -> Text { unicode.name_key(spelling.seen_in(name).join("")) }
