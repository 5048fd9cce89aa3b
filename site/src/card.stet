// This draws the card, with the note on it or else the reason that there isn't one.
import ./desk
import ./holdup { Holdup }
import ./layout { card_height, card_width }
import ./note { Letter }
import ./paths { line_path, nib_width, swell_path }
import ./pen { FountainPen }
import ./stationery { Drawing }

pub view Card() {
  <div class="note-card">
    <svg
      id="note"
      class="see-through"
      class.shows-joins={desk.shows_joins}
      viewBox="0 0 {card_width} {card_height}"
      role="img"
      aria-label="The handwritten note"
    >
      <rect width="100%" height="100%" fill={desk.stationery.paper}/>
      if desk.note is some(note) {
        <g color={desk.stationery.ink} stroke-width={nib_width(note.scale)}>
          for i, letter in note.letters[..pen.done] key i {
            <WrittenLetter letter={letter} nib={nib_width(note.scale)}/>
          }
          <WetInk nib={nib_width(note.scale)}/>
        </g>
      }
    </svg>
    <Holdup/>
  </div>
}

// Only this changes at every frame.
view WetInk(nib: F64) {
  if pen.glimpse is some(glimpse) {
    <path class="line" d={line_path(glimpse.trails)}/>
    <path fill="currentColor" d={swell_path(glimpse.trails, nib)}/>
    <FountainPen at={glimpse}/>
  }
}

view WrittenLetter(letter: Letter, nib: F64) {
  live drawing = Drawing.of(letter, nib)

  <g class="letter" data-symbol={letter.pick.symbol}>
    if @drawing.join is some(join) { <path class="line join" d={join}/> }
    <path class="line strokes" d={@drawing.strokes}/>
    <path class="swells" fill="currentColor" d={@drawing.swells}/>
    if desk.shows_joins { <Workings letter={letter} nib={nib}/> }
  </g>
}

// These marks show where the pen enters and leaves, and any join that was refused.
view Workings(letter: Letter, nib: F64) {
  <g stroke-width={nib * 0.6}>
    if letter.link is :blocked(line) {
      <path class="line blocked" stroke-dasharray={nib * 1.3} d={line_path([line])}/>
    }
    if letter.ink.entry_point() is some(at) {
      <circle class="entry" cx={at.x} cy={at.y} r={nib * 1.3}/>
    }
    if letter.ink.exit_point() is some(at) {
      <circle class="exit" cx={at.x} cy={at.y} r={nib * 1.1}/>
    }
  </g>
}
