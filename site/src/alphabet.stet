// This shows every character of your hand, each as a tile that opens its sheet.
import icons { Icon }
import ./backup { Backup, UnsavedWarning }
import ./copybook
import ./desk
import ./hand { Hand, Sample, boxes_per_sheet }
import ./paths { curve_path }
import ./shape { Bounds, Shape }
import ./symbols

pub table Group | title: Str         | characters: Str {
  small         | "Small letters"    | "abcdefghijklmnopqrstuvwxyz"
  capital       | "Capitals"         | "ABCDEFGHIJKLMNOPQRSTUVWXYZ"
  other         | "Digits and signs" | "0123456789.,!?'-:&()"
}

// The last group also has whatever else you've been asked to write.
pub fn Group.members(self, hand: Hand) -> List<Text> {
  usual = symbols.split(@characters)
  if self != :other { return usual }
  usual + hand.sheets.keys().filter(symbol => hand.knows(symbol) and not is_usual(symbol))
}

fn is_usual(symbol: Str) -> Bool {
  Group.all.any(group => symbols.split(group.characters).has(symbol))
}

pub view Alphabet() {
  <section class="alphabet" aria-label="Your alphabet">
    <header>
      <hgroup>
        <h2>"Your alphabet"</h2>
        <p>
          "Pick a tile, and write it with a finger, a stylus or a mouse. It stays in this browser."
        </p>
      </hgroup>
      <div class="row">
        <Backup/>
        if desk.writer == :edith and not copybook.own.is_empty() {
          <button class="primary" on.click={try_it_out()}>"Write the note in my hand"</button>
        }
      </div>
    </header>
    if copybook.lesson is none { <UnsavedWarning/> }
    for group in Group.all { <Tiles group={group}/> }
  </section>
}

fn try_it_out() {
  desk.choose_writer(:me)
  Window.scroll_into_view("note")
}

view Tiles(group: Group) {
  live members = group.members(copybook.own)
  live known = @members.count(symbol => copybook.own.knows(symbol))

  <h3 class="caption">"{group.title} · {@known} of {@members.size}"</h3>
  <div class="tiles">
    for i, symbol in @members key symbol {
      <Tile
        symbol={symbol}
        samples={copybook.own.samples(symbol)}
        starred={copybook.own.starred_choice(symbol)}
        on.open={copybook.open(@members, i, value)}
      />
    }
  </div>
}

view Tile(symbol: Str, samples: [Sample], starred: Size?, on.open: PointerEvent) {
  live mention = if starred is none { "" } else { ", with a star" }

  <button
    class="plain tile"
    class.written={not samples.is_empty()}
    aria-label="{symbol}: {samples.size.with_noun("sample", "samples")}{@mention}"
    on.click={on.open(event)}
  >
    if samples.get(starred else 0) is some(sample) {
      strokes = Shape.of(sample).strokes
      box = Bounds.of(strokes)
      <svg viewBox="{(box.left + box.right) / 2.0 - 140.0} -225 280 335" aria-hidden="true">
        <path class="line" d={curve_path(strokes)}/>
      </svg>
    } else {
      <span class="unwritten">{symbol}</span>
    }
    if starred is not none { <span class="star"><Icon name={icons.star}/></span> }
    <span class="pips">
      for box in 0..boxes_per_sheet { <i class.filled={box < samples.size}></i> }
    </span>
  </button>
}
