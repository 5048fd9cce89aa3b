// When there's no note, a slip on the card says why, and what to do about it.
import ./copybook
import ./desk

pub view Holdup() {
  <div class="holdup" role="status">
    match desk.obstacle {
      none => {}
      some(:too_long(extra)) => <Slip title="That’s a letter, not a card.">
        <p>"Take out {extra.with_noun("character", "characters")}, and it will fit."</p>
      </Slip>
      some(:right_to_left(letters)) => <Slip title="That would come out backward.">
        <p>"This page only writes from left to right. Take out:"</p>
        <ul class="characters" dir="rtl">
          for letter in letters { <li>"{letter}"</li> }
        </ul>
      </Slip>
      some(:too_many_lines(extra)) => <Slip title="That would be too small to read.">
        <p>"Take out {extra.with_noun("line", "lines")}, and it will fit."</p>
      </Slip>
      some(:blank) => <Slip title="Lost for words? How human.">
        <p>"Type a message, and it will be written here."</p>
      </Slip>
      some(:missing(symbols)) => <Slip title="First, show me how you write…">
        <ul class="characters wanted">
          for symbol in symbols { <li>{symbol}</li> }
        </ul>
        <button class="primary" on.click={copybook.open(symbols, 0, event)}>
          "Write {symbols.size.with_noun("character", "characters")}"
        </button>
      </Slip>
      some(:too_many_cards(extra)) => <Slip title="Nobody has that many friends.">
        <p>"Take out {extra.with_noun("card", "cards")}, and the rest will be written."</p>
      </Slip>
      some(:unknown_name(name)) => <Slip title="That isn’t on the list.">
        <p>"No column is named “" <bdi>{name}</bdi> "”."</p>
      </Slip>
      some(:ambiguous_name(name)) => <Slip title="Which one?">
        <p>"More than one column is named “" <bdi>{name}</bdi> "”."</p>
      </Slip>
      some(:extra_text) => <Slip title="This line has too much to say.">
        <p>"It has text beyond the last column."</p>
      </Slip>
      some(:empty_cell(column)) => <Slip title="That would leave a gap.">
        <p>"This line’s “" <bdi>{column}</bdi> "” is empty."</p>
      </Slip>
    }
  </div>
}

view Slip(title: Str, children: view()) {
  <div class="slip">
    <h2>{title}</h2>
    children()
  </div>
}
