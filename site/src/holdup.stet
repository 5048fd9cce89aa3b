// When there's no note, a slip on the card says why, and what to do about it.
import ./copybook
import ./desk

pub view Holdup() {
  <div class="holdup" role="status">
    if desk.is_too_long {
      extra = desk.typed.size - desk.most_characters
      <Slip title="That’s a letter, not a card.">
        <p>"Take out {extra.with_noun("character", "characters")}, and it will fit."</p>
      </Slip>
    } else if desk.is_blank {
      <Slip title="Lost for words? How human.">
        <p>"Type a message, and it will be written here."</p>
      </Slip>
    } else if not desk.missing.is_empty() {
      <Slip title="First, show me how you write…">
        <ul class="wanted">
          for symbol in desk.missing { <li>{symbol}</li> }
        </ul>
        <button class="primary" on.click={copybook.open(desk.missing)}>
          "Write {desk.missing.size.with_noun("character", "characters")}"
        </button>
      </Slip>
    }
  </div>
}

view Slip(title: Str, children: view()) {
  <div class="slip">
    <h2>{title}</h2>
    children()
  </div>
}
