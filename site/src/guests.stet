// A guest list is a line of column names, and then a line of cells for each card.
import unicode
import ./symbols { has_ink, plain, takes_room }

const dividers = ascii_set("\t|")

// A line's cells, up to the last that has any text.
pub type Line = List<Text> where it.size >= 1

pub data GuestList { columns: List<Text> = [], lines: List<Line> = [] }

pub fn GuestList.parse(text: Str) -> GuestList {
  lines = text.lines().filter_map(cells_of)
  columns = lines.first() else return GuestList {}
  GuestList { columns, lines: lines[1..] }
}

fn cells_of(line: Str) -> Line? {
  // A line has more cells than there are columns only if there's text in one of those.
  claim if result is some(cells) { not cells[cells.size - 1].is_empty() }

  cells = line.split_in(dividers).map(trimmed)
  last = try cells.find_last_where(cell => not cell.is_empty())
  List.filled_by(last + 1, i => cells[i])
}

fn trimmed(cell: Str) -> Text {
  if has_ink(cell) { unicode.trim(cell) } else { "" }
}

// The places of the columns that a name in braces could mean.
pub fn columns_named(columns: [Text], name: Str) -> List<Size> {
  claim every column: Size {
    result.has(column) == (column < columns.size and is_same_name(columns[column], name))
  }

  claim every i in 1..result.size { result[i - 1] < result[i] }

  var found = List<Size>()
  for column, heading in columns {
    if is_same_name(heading, name) { found.push(column) }
  }

  found
}

// A column that has no name can't be asked for.
fn is_same_name(heading: Str, name: Str) -> Bool {
  not heading.is_empty() and name_key(heading) == name_key(name)
}

fn name_key(name: Str) -> Text {
  unicode.name_key(symbols.split(name).filter(takes_room).map(plain).join(""))
}
