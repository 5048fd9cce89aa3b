// These are the controls above and below the card.
import icons { Icon }
import ./desk
import ./note { Note }
import ./pen
import ./printing
import ./saving
import ./stack { next_held_up }
import ./stationery { Stationery }

pub view Pager(card: Size) {
  <div class="tools pager">
    <button disabled={card == 0} on.click={turn_to(card - 1)}>
      <Icon name={icons.chevron_left}/>"Previous"
    </button>
    <p aria-live="polite">
      <span class="number">"Card {card + 1} of {desk.stack.size()}"</span>
      <bdi class="guest">{desk.guest else ""}</bdi>
    </p>
    <button disabled={card == desk.stack.size() - 1} on.click={turn_to(card + 1)}>
      "Next"<Icon name={icons.chevron_right}/>
    </button>
  </div>
}

// A card that's turned to is there to be read, so the pen doesn't write it out.
fn turn_to(card: Size) {
  desk.turn_to(card)
  pen.show_whole()
}

pub view WritingTools() {
  <div class="tools">
    <button disabled={desk.note is none} on.click={desk.write_again()}>
      <Icon name={icons.rotate_ccw}/>"Write it again"
    </button>
    <button disabled={not pen.is_writing} on.click={pen.finish()}>
      <Icon name={icons.fast_forward}/>"Skip to the end"
    </button>
    <button
      class="reveal"
      aria-pressed={desk.shows_joins}
      on.click={desk.show_joins(not desk.shows_joins)}
    >
      <Icon name={icons.spline}/>"Show the joins"
    </button>
  </div>
}

pub view JoinsLegend(note: Note) {
  live joined = note.letters.count(letter => letter.link is :joined(_))
  live blocked = note.letters.count(letter => letter.link is :blocked(_))

  <p class="legend">
    <span class="enters">"Pen enters"</span>
    <span class="leaves">"Pen leaves"</span>
    <span class="joined">"{@joined} joined"</span>
    <span class="refused">"{@blocked} refused, to avoid cutting a letter"</span>
  </p>
}

pub view SavingTools() {
  <div class="tools">
    <div class="swatches" role="group" aria-label="Stationery">
      for choice in Stationery.all {
        <button
          class="swatch"
          aria-label={choice.label}
          aria-pressed={choice == desk.stationery}
          on.click={desk.choose_stationery(choice)}
        >
          <svg class="see-through" viewBox="0 0 30 30" aria-hidden="true">
            <rect width="30" height="30" fill={choice.paper}/>
            <path class="line" color={choice.ink} d="M7,20 C20,17 19,5 14,9 S12,25 23,18"/>
          </svg>
        </button>
      }
    </div>
    <span class="chosen">{desk.stationery.label}</span>
    <div class="saves">
      <button disabled={desk.note is none} on.click={saving.save_svg()}>"Save as SVG"</button>
      <button class="main" disabled={desk.note is none} on.click={saving.save_png()}>
        <Icon name={icons.download}/>"Save the card"
      </button>
    </div>
  </div>
}

// The progress stays if the list is emptied, since the stack is saved as it stood.
pub view PrintingTools() {
  if desk.card is none and printing.progress is none { return }
  <div class="tools printing">
    if desk.card is some(card) { <HeldUp card={card}/> }
    if printing.progress is some(progress) {
      <label>
        "Saving card {progress.done + 1} of {progress.total}"
        <progress value={progress.done} max={progress.total}></progress>
      </label>
    }
    <button
      class="main"
      disabled={printing.save_all.running or desk.obstacles.any(it => it is not none)}
      on.click={printing.save_all()}
    >
      <Icon name={icons.printer}/>"Save all the cards"
    </button>
  </div>
}

view HeldUp(card: Size) {
  if next_held_up(desk.obstacles, card) is some(next) {
    count = desk.obstacles.count(it => it is not none)
    <div class="tools held-up">
      <p>"{count.with_noun("card is", "cards are")} held up."</p>
      <button on.click={turn_to(next)}>"Go to the next held up"</button>
    </div>
  }
}
