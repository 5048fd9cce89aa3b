// This reads a PDF back for the tests, as a viewer would: from its index to its catalog, and so to
// each page in turn. It only knows the few instructions that draw a card.

// A page's size, and its content as it's stored.
pub data StoredPage { box: Text, stream: List<u8> }

pub fn pages_of(file: [u8]) -> List<StoredPage> {
  expect file.starts_with("%PDF-1.") and file.ends_with("\n%%EOF\n")
  index = text_of(file[number_after(file[file.size - 30..], "startxref")..]).lines()
  count = number_after(index[1], "0")
  expect index[0] == "xref" and index[2] == "0000000000 65535 f " and index[2 + count] == "trailer"
  trailer = index[3 + count]
  expect number_after(trailer, "/Size") == count

  var objects: List<List<u8>> = [[]]
  for number in 1..count {
    entry = index[2 + number]
    expect entry[10..] == " 00000 n "
    body = file[number_of(entry[..10])..].strip_prefix("{number} 0 obj\n")
    objects.push(object_at(body else panic("the index points somewhere else")))
  }

  tree_number = number_after(objects[number_after(trailer, "/Root")], "/Pages")
  tree = objects[tree_number]
  kids = between(tree, "/Kids [", "]").replace(" 0 R", "").words().list().map(number_of)
  expect number_after(tree, "/Count") == kids.size
  kids.map(kid => {
    page = objects[kid]
    expect page.contains("/Type /Page ") and number_after(page, "/Parent") == tree_number
    (head, some(rest)) = objects[number_after(page, "/Contents")].cut_bytes("\nstream\n")
      else panic("a page has no content")
    expect head.contains("/Filter /FlateDecode")
    StoredPage { box: between(page, "/MediaBox [", "]"), stream: rest }
  })
}

// An object up to its end, which for a stream is found by its length.
fn object_at(rest: [u8]) -> List<u8> {
  (head, _) = rest.cut('\n')
  var end = head.size
  if head.contains("/Length") {
    end += "\nstream\n".size + number_after(head, "/Length")
    expect rest[end..].starts_with("\nendstream\nendobj\n")
  } else {
    expect rest[end..].starts_with("\nendobj\n")
  }

  rest[..end]
}

fn text_of(bytes: [u8]) -> Text { bytes.utf8() else panic("it isn't text") }
fn number_of(word: Str) -> Int { word.to_int() else panic("{word} isn't a number") }

fn between(bytes: [u8], start: Str, end: Str) -> Text {
  (_, some(rest)) = bytes.cut_bytes(start) else panic("there's no {start}")
  text_of(rest.cut_bytes(end).0)
}

fn number_after(bytes: [u8], key: Str) -> Int {
  (_, some(rest)) = bytes.cut_bytes(key) else panic("there's no {key}")
  number_of(text_of(rest).words().list()[0])
}

// What a page paints, in order and in the words of an SVG, such as "fill #ffffff M0,0 9,0 9,9".
pub fn marks_of(content: [u8]) -> List<Text> {
  var marks = List<Text>(), numbers = List<Text>(), path = List<Text>(), pen = Map<Text, Text>()
  for word in text_of(content).words() {
    if word.to_float() is not none {
      numbers.push(word)
      continue
    }

    match word {
      "cm" => {
        // The card fills the page, the right way up.
        expect marks.is_empty() and numbers.join(" ") == "0.036000 0 0 -0.036000 0 360"
        pen[word] = ""
      }
      "rg" | "RG" => pen[word] = "#" + numbers.map(hex_of).join("")
      "w" | "J" | "j" => pen[word] = numbers.join(" ")
      "re" => path.push("rect " + numbers.join(" "))
      "m" => path.push("M" + numbers.join(","))
      "l" => path.push(numbers.join(","))
      "f" => marks.push("fill {pen["rg"]} {path.join(" ")}")
      "S" => {
        // Its ends and corners are round.
        expect pen.has("cm") and pen["J"] == "1" and pen["j"] == "1"
        marks.push("stroke {pen["RG"]} {pen["w"]} {path.join(" ")}")
      }
      else => panic("{word} isn't known")
    }

    if word is "f" | "S" { path.clear() }
    numbers.clear()
  }

  expect path.is_empty() and numbers.is_empty()
  marks
}

fn hex_of(share: Str) -> Text {
  ((share.to_float() else panic("it isn't a number")) * 255.0).round().to_int_clamped().hex(2)
}
