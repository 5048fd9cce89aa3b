import ./edith { ediths_hand }
import ./fixtures { note_of }
import ./pdf_reader { marks_of, pages_of }
import ./stationery { Stationery }

fn picture_of(message: Str, stationery: Stationery) -> Picture {
  Picture.of(note_of(ediths_hand, message, 62), stationery)
}

test "a page is the paper, the card's lines and its swellings, and ink only has no paper" {
  stationery = each(Stationery.all)
  picture = picture_of("A unit,\nmini.", stationery)
  paper = "fill {stationery.paper} rect 0 0 14000 10000"
  lines = "stroke {stationery.ink} 52.5 {picture.lines}"
  swells = "fill {stationery.ink} {picture.swells.replace("Z", "")}"
  expected: List<Text> = if stationery == :bare { [lines, swells] } else { [paper, lines, swells] }
  expect marks_of(page_of(picture)) == expected
}

test "a card with no swellings has just its lines" {
  picture = Picture { stationery: :bare, lines: "M1,2 3,2", swells: "", nib: 7.5 }
  expect marks_of(page_of(picture)) == ["stroke #17171c 7.5 M1,2 3,2"]
}

test "the file has each page once, in order, at seven inches by five" (pages: List<List<u8>>) {
  found = pages_of(document(pages))
  expect found.map(page => page.stream) == pages
  expect found.all(page => page.box == "0 0 504 360")
}

test "a page may hold the words that end it" {
  pages: List<List<u8>> = ["\nendstream\nendobj\n".bytes, "startxref\n1\n".bytes]
  expect pages_of(document(pages)).map(page => page.stream) == pages
}
