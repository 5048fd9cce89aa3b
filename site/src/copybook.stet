// The copybook holds your own hand, and the lesson in which you're adding to it. Every stroke is
// saved as the pen lifts, so there's never anything left to confirm.
import storage
import extra/undo
import ./double_click
import ./hand { BoxIndex, Hand, Sheet, Stroke, Tally }

// Some characters to write, and the one that's open.
pub data Lesson { symbols: List<Text>, at: Int } where 0 <= at < symbols.size

pub fn Lesson.symbol(self) -> Str { @symbols[@at] }
pub fn Lesson.is_at_end(self) -> Bool { @at == @symbols.size - 1 }

live saved = storage.slot(
  "hand",
  Hand(),
  area: :unsent,
  shows_notice: false,
  on.outside_change: @history.clear(),
)

pub live own = @saved.value

// The hand still works when storage is full or refused, but only until the page is left.
pub live is_unsaved = @saved.has_failed

// The hand is then empty. Stet sets the stored text aside at the next save.
pub live is_unreadable = @saved.is_unreadable

pub var lesson: Lesson? = none

// These are earlier versions of the open sheet only, so Undo never changes what can't be seen.
var history = undo.History<Sheet>.new()
pub live can_undo = @history.can_undo()

pub fn open(symbols: [Text], at: Int, click: PointerEvent) {
  double_click.begin(click)
  show_sheet(symbols, at)
}

pub fn turn_to(at: Int) {
  if @lesson is some(lesson) { show_sheet(lesson.symbols, at) }
}

fn show_sheet(symbols: [Text], at: Int) {
  if not (0 <= at < symbols.size) { return }
  @lesson = Lesson { symbols, at }
  @history.clear()
}

pub fn close() { @lesson = none }

pub fn add_stroke(symbol: Str, box: BoxIndex, stroke: Stroke) {
  revise(symbol, sheet => sheet.add_stroke(box, stroke))
}

pub fn clear(symbol: Str, box: BoxIndex) { revise(symbol, sheet => sheet.clear(box)) }

pub fn toggle_star(symbol: Str, box: BoxIndex) { revise(symbol, sheet => sheet.toggle_star(box)) }

// Makes a change that Undo can take back.
fn revise(symbol: Str, change: fn(edit Sheet)) {
  var sheet = @own.sheet(symbol)
  @history.record(sheet)
  change(edit sheet)
  save(symbol, sheet)
}

pub fn take_back(symbol: Str) {
  var sheet = @own.sheet(symbol)
  if @history.undo(edit sheet) { save(symbol, sheet) }
}

fn save(symbol: Str, sheet: Sheet) { @saved.change(it => it.sheets[symbol] = sheet) }

// Any save includes the changes that failed before it.
pub fn save_again() {
  @saved.change(_ => {})
}

pub fn absorb(other: Hand) -> Tally {
  @history.clear()
  @saved.change(it => it.absorb(other))
}
