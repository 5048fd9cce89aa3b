// This is the dialog in which samples are written, a character at a time.
import browser
import icons { Icon }
import unicode
import widgets/dialog
import ./backup { UnsavedWarning }
import ./copybook { Lesson }
import ./double_click { Presses }
import ./hand { BoxIndex, boxes_per_sheet }
import ./pad { Pad }

pub view LessonDialog(lesson: Lesson, on.close) {
  var presses = Presses()

  task turn_sheet {
    restart on lesson.at

    // A stylus is remembered from sheet to sheet.
    claim @presses.pointers.has_stylus == old @presses.pointers.has_stylus

    @presses.drop_stroke()
  }

  <dialog.AlertDialog
    class="lesson light"
    role="dialog"
    aria-label="Write your samples"
    on.close={on.close()}
    on.mount={double_click.shield(element)}
    on.pointerdown={double_click.judge(event, edit @presses)}
  >
    <header>
      <h2>"Write {introduction(lesson.symbol())}" <b>{lesson.symbol()}</b></h2>
      <span class="place">"{lesson.at + 1} of {lesson.symbols.size}"</span>
      <button class="ghost icon" aria-label="Close" on.click={on.close()}>
        <Icon name={icons.x}/>
      </button>
    </header>
    <div class="sheet">
      <p class="muted">
        "Sit it on the red line, with small letters filling the blue band. "
        "One sample will do, but two or three look more like you."
      </p>
      <Boxes key={lesson.symbol()} symbol={lesson.symbol()} presses={edit @presses}/>
    </div>
    <UnsavedWarning/>
    <Steps lesson={lesson} on.finish={on.close()}/>
  </dialog.AlertDialog>
}

// In print, a small l, a capital I and the digit 1 can be hard to tell apart.
fn introduction(symbol: Str) -> Text {
  characters = symbol.char_list()
  if characters.any(unicode.is_upper) { return "a capital " }
  if characters.any(unicode.is_lower) { return "a small " }
  if characters.any(unicode.is_digit) { "the digit " } else { "the sign " }
}

view Boxes(symbol: Str, edit presses: Presses) {
  <div class="boxes">
    for box in 0..boxes_per_sheet {
      <SampleBox symbol={symbol} box={box} presses={edit @presses}/>
    }
    <p class="legend">
      <span class="enters">"Pen enters"</span><span class="leaves">"Pen leaves"</span>
    </p>
  </div>
}

view SampleBox(symbol: Str, box: BoxIndex, edit presses: Presses) {
  live sheet = copybook.own.sheet(symbol)
  live sample = @sheet.boxes[box]

  <div class="box">
    <Pad
      sample={@sample}
      box={box}
      presses={edit @presses}
      on.stroke={copybook.add_stroke(symbol, box, value)}
    />
    <div class="box-tools">
      <button
        class="ghost small"
        aria-label="Clear sample {box + 1}"
        disabled={not @sample.is_written()}
        on.click={copybook.clear(symbol, box)}
      >
        <Icon name={icons.eraser}/>"Clear"
      </button>
      <button
        class="ghost small icon star"
        aria-label="Star sample {box + 1}"
        aria-pressed={@sheet.star == box}
        disabled={not @sample.is_written()}
        on.click={copybook.toggle_star(symbol, box)}
      >
        <Icon name={icons.star}/>
      </button>
    </div>
  </div>
}

view Steps(lesson: Lesson, on.finish) {
  fn go_on() {
    if lesson.is_at_end() { on.finish() } else { copybook.turn_to(lesson.at + 1) }
  }

  <footer>
    <button
      class="ghost undo"
      disabled={not copybook.can_undo}
      on.click={copybook.take_back(lesson.symbol())}
    >
      <Icon name={icons.undo_2}/>"Undo"
    </button>
    <button disabled={lesson.at == 0} on.click={copybook.turn_to(lesson.at - 1)}>"Back"</button>
    <button class="primary" autofocus on.click={go_on()}>
      if lesson.is_at_end() { "Done" } else { "Next" }
    </button>
  </footer>
}
