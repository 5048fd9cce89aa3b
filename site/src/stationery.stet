// These are the papers and inks to choose from, and the picture of a whole note on one.
import markup
import ./layout { card_height, card_width }
import ./note { Note }
import ./paths { line_path, nib_width, swell_path }

pub table Stationery | label: Str                         | paper: Literal | ink: Literal {
  cream              | "Navy on cream"                    | "#fdf8ec"      | "#1f2f5c"
  blush              | "Oxblood on blush"                 | "#f9e0da"      | "#7c1d28"
  kraft              | "Black on kraft"                   | "#cfab7b"      | "#211a15"
  midnight           | "Gold on midnight"                 | "#161d38"      | "#efcf85"
  bare               | "Ink only, for a card of your own" | "none"         | "#17171c"
}

// Both kinds of file are made from this, so they can't disagree.
pub data Picture { stationery: Stationery, lines: Text, swells: Text, nib: F64 }

pub fn Picture.of(note: Note, stationery: Stationery) -> Picture {
  nib = nib_width(note.scale)
  Picture {
    stationery,
    lines: line_path(note.letters.flat_map(letter => letter.trails())),
    swells: swell_path(note.letters.flat_map(letter => letter.ink.strokes), nib),
    nib,
  }
}

pub fn Picture.svg(self) -> Text {
  file: Html = """
    <svg xmlns="http://www.w3.org/2000/svg" width="7in" height="5in"
      viewBox="0 0 {card_width} {card_height}">
      <rect width="100%" height="100%" fill="{@stationery.paper}"/>
      <path fill="none" stroke="{@stationery.ink}" stroke-width="{@nib.to_fixed(1)}"
        stroke-linecap="round" stroke-linejoin="round" d="{@lines}"/>
      <path fill="{@stationery.ink}" d="{@swells}"/>
    </svg>
    """
  file.xml()
}
