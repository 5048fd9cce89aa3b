// A form is a message that has been cut up at its names in braces, ready for a line's cells.
import ./guests { columns_named }

// A name in braces, the text that leads up to it, and the columns that have that name.
pub data Field { before: Text, name: Text, columns: List<Size> }

pub data Form { fields: List<Field>, ending: Text }

pub fn Form.of(message: Str, columns: [Text]) -> Form {
  // Nothing of the message is lost or added.
  claim as_typed(result.fields) + result.ending.bytes == message.bytes

  // Every brace that has a partner is round a name, and no other is.
  claim not has_pair(result.ending) and result.fields.all(field => not has_pair(field.before))
  claim result.fields.all(field => not field.name.has('{') and not field.name.has('}'))
  claim result.fields.all(field => field.columns == columns_named(columns, field.name))

  var fields = List<Field>(), start = 0, opening: Int? = none
  for at, byte in message.bytes {
    invariant 0 <= start <= at and as_typed(fields) == message.bytes[..start]
    invariant match opening {
      some(from) => start <= from < at
        and message[from] == '{'
        and (every i in from + 1..at { message[i] != '{' and message[i] != '}' })
      none => every i in start..at { message[i] != '{' }
    }

    if byte == '{' { opening = at }
    if byte == '}' and opening is some(from) {
      (before, name) = (message[start..from], message[from + 1..at])
      fields.push(Field { before, name, columns: columns_named(columns, name) })
      (start, opening) = (at + 1, none)
    }
  }

  Form { fields, ending: message[start..] }
}

// The cells go in as they are, and aren't searched for names.
pub fn Form.filled(self, line: [Text]) -> Text {
  claim result.bytes
    == @fields.flat_map(field => field.before.bytes + field.cell(line).bytes) + @ending.bytes

  var text = ""
  for field in @fields {
    text.add(field.before)
    text.add(field.cell(line))
  }

  text + @ending
}

// This is empty if the line stops short of the column, or the name doesn't pick out just one.
pub fn Field.cell(self, line: [Text]) -> Text {
  claim result
    == if @columns.size == 1 and @columns[0] < line.size { line[@columns[0]] } else { "" }

  [column] = @columns else return ""
  line.get(column) else ""
}

spec fn as_typed(fields: [Field]) -> [u8] {
  fields.flat_map(field => field.before.bytes + ['{'] + field.name.bytes + ['}'])
}

spec fn has_pair(text: [u8]) -> Bool {
  any closing in 0..text.size {
    text[closing] == '}' and any opening in 0..closing { text[opening] == '{' }
  }
}
