// When there's no note, a slip on the card says why, and what to do about it.
import ./copybook
import ./desk

pub view Holdup() {
  <div class="holdup" role="status">
    match desk.obstacle {
      none => {}
      some(:too_long(extra)) => <Slip title="That’s a letter, not a card.">
        <p>"Take out {extra.with_noun("character", "characters")}, and it will fit."</p>
      </Slip>
      some(:right_to_left(letters)) => <Slip title="That would come out backward.">
        <p>"This page only writes from left to right. Take out:"</p>
        <ul class="characters" dir="rtl">
          for letter in letters { <li>"{letter}"</li> }
        </ul>
      </Slip>
      some(:too_many_lines(extra)) => <Slip title="That would be too small to read.">
        <p>"Take out {extra.with_noun("line", "lines")}, and it will fit."</p>
      </Slip>
      some(:blank) => <Slip title="Lost for words? How human.">
        <p>"Type a message, and it will be written here."</p>
      </Slip>
      some(:missing(symbols)) => <Slip title="First, show me how you write…">
        <ul class="characters wanted">
          for symbol in symbols { <li>{symbol}</li> }
        </ul>
        <button class="primary" on.click={copybook.open(symbols)}>
          "Write {symbols.size.with_noun("character", "characters")}"
        </button>
      </Slip>
    }
  </div>
}

view Slip(title: Str, children: view()) {
  <div class="slip">
    <h2>{title}</h2>
    children()
  </div>
}
