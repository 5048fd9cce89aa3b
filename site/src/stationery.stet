// These are the papers and inks to choose from, and the picture of a whole note on one.
import markup
import ./layout { card_height, card_width, inches_high, inches_wide }
import ./note { Letter, Note }
import ./path_data { draws }
import ./paths { line_path, nib_width, swell_path }

pub table Stationery | label: Str                         | paper: Literal | ink: Literal {
  cream              | "Navy on cream"                    | "#fdf8ec"      | "#1f2f5c"
  blush              | "Oxblood on blush"                 | "#f9e0da"      | "#7c1d28"
  kraft              | "Black on kraft"                   | "#cfab7b"      | "#211a15"
  midnight           | "Gold on midnight"                 | "#161d38"      | "#efcf85"
  bare               | "Ink only, for a card of your own" | "none"         | "#17171c"
}

// One letter as the card on the page shows it, where its join can be picked out in another color.
pub data Drawing { join: Text?, strokes: Text, swells: Text }

pub fn Drawing.of(letter: Letter, nib: F64) -> Drawing {
  claim draws(result.strokes, letter.ink.strokes)
  claim draws(result.join else "", letter.made_join())

  Drawing {
    join: if letter.link is :joined(line) { line_path([line]) } else { none },
    strokes: line_path(letter.ink.strokes),
    swells: swell_path(letter.ink.strokes, nib),
  }
}

// The SVG, the PNG and the PDF are all made from this, so they can't disagree.
pub data Picture { stationery: Stationery, lines: Text, swells: Text, nib: F64 }

pub fn Picture.of(note: Note, stationery: Stationery) -> Picture {
  // It has every letter and every join of the note, in the order that they're written, and no more.
  claim draws(result.lines, note.letters.flat_map(it => it.made_join() + it.ink.strokes))
  claim result.stationery == stationery

  nib = nib_width(note.scale)
  Picture {
    stationery,
    lines: line_path(note.letters.flat_map(letter => letter.trails())),
    swells: swell_path(note.letters.flat_map(letter => letter.ink.strokes), nib),
    nib,
  }
}

pub fn Picture.svg(self) -> Text {
  file: Html = """
    <svg xmlns="http://www.w3.org/2000/svg" width="{inches_wide}in" height="{inches_high}in"
      viewBox="0 0 {card_width} {card_height}">
      <rect width="100%" height="100%" fill="{@stationery.paper}"/>
      <path fill="none" stroke="{@stationery.ink}" stroke-width="{@nib.to_fixed(1)}"
        stroke-linecap="round" stroke-linejoin="round" d="{@lines}"/>
      <path fill="{@stationery.ink}" d="{@swells}"/>
    </svg>
    """
  file.xml()
}
