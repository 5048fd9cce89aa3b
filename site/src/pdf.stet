// This writes a PDF that has a card on each page, drawn in lines as it is on the screen.
import ./layout { card_height, card_width, inches_high, inches_wide }
import ./path_data { Move, read_move, read_moves }
import ./stationery { Picture }

const points_per_inch = 72
const page_width = inches_wide * points_per_inch
const page_height = inches_high * points_per_inch

// The instructions that draw one page.
pub fn page_of(picture: Picture) -> Text {
  // A PDF measures up from the foot of the page, and a card measures down from its top.
  scale = (F64(page_width) / F64(card_width)).to_fixed(6)
  var steps: List<Text> = ["{scale} 0 0 -{scale} 0 {page_height} cm"]
  if picture.stationery != :bare {
    steps.push("{color_of(picture.stationery.paper)} rg 0 0 {card_width} {card_height} re f")
  }

  ink = color_of(picture.stationery.ink)
  steps.push("{ink} RG {ink} rg {picture.nib.to_fixed(1)} w 1 J 1 j")
  steps.extend([path_of(picture.lines), "S"])

  // Filling an outline closes it.
  if not picture.swells.is_empty() {
    steps.extend([path_of(picture.swells.replace("Z", "")), "f"])
  }

  steps.join("\n")
}

// Turns "#ff8000" into its shares of red, green and blue.
fn color_of(hex: Str) -> Text {
  shares = [1, 3, 5].map(at => {
    level = hex[at..at + 2].parse_digits(16) else panic("a color isn't in hex")
    (F64(level) / 255.0).to_fixed(4)
  })

  shares.join(" ")
}

// Turns SVG path data into the same path in a PDF's words, with a line for each point.
fn path_of(path: Str) -> Text {
  claim read_segments(result) == read_moves(path)

  path.split(' ').list().map(segment_of).join("\n")
}

fn segment_of(word: Str) -> Text {
  claim read_segment(result) == read_move(word)
  claim not result.has('\n')

  is_lifted = word.starts_with("M")
  (across, down) = (if is_lifted { word[1..] } else { word }).cut(',')
  (some(x), some(y)) = (across.to_int(), (down else "").to_int()) else panic("a place isn't x,y")
  if is_lifted { "{x} {y} m" } else { "{x} {y} l" }
}

// After a place, m lifts the pen on its way there, and l draws a line.
spec fn read_segment(line: [u8]) -> Move {
  (x, rest) = line.cut(' ')
  (y, verb) = (rest else "").cut(' ')
  is_known = verb == "m".bytes or verb == "l".bytes
  Move {
    is_lifted: verb == "m".bytes,
    x: parsed_int(x),
    y: if is_known { parsed_int(y) } else { none },
  }
}

spec fn read_segments(path: [u8]) -> List<Move> { path.parts('\n').map(line => read_segment(line)) }

// The whole file. Each page is what `page_of` gave, compressed in zlib's format.
pub fn document(pages: [List<u8>]) -> List<u8> {
  // The first two objects are the catalog and the list of pages, and then each page has two.
  kids = List.filled_by(pages.size, i => "{3 + 2 * i} 0 R").join(" ")
  var objects: List<List<u8>> = [
    "<< /Type /Catalog /Pages 2 0 R /ViewerPreferences << /PrintScaling /None >> >>".bytes,
    "<< /Type /Pages /Count {pages.size} /Kids [{kids}] >>".bytes,
  ]

  for i, page in pages {
    box = "/MediaBox [0 0 {page_width} {page_height}]"
    objects.push(
      "<< /Type /Page /Parent 2 0 R {box} /Resources << >> /Contents {4 + 2 * i} 0 R >>".bytes
    )

    objects.push(concat([
      "<< /Length {page.size} /Filter /FlateDecode >>\nstream\n",
      page,
      "\nendstream",
    ]))
  }

  with_index(objects)
}

// Numbers the objects from 1, and ends with the table of where each one begins.
fn with_index(objects: [List<u8>]) -> List<u8> {
  // The second line tells other programs that the file isn't plain text.
  var file = concat(["%PDF-1.6\n%éé\n"]), index = "0000000000 65535 f \n"
  for i, object in objects {
    index.add("{file.size.zero_pad(10)} 00000 n \n")
    file.extend(concat(["{i + 1} 0 obj\n", object, "\nendobj\n"]))
  }

  (count, start) = (objects.size + 1, file.size)
  file.extend("xref\n0 {count}\n{index}trailer\n<< /Size {count} /Root 1 0 R >>\n")
  file.extend("startxref\n{start}\n%%EOF\n")
  file
}
