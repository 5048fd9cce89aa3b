import icons { Icon }
import widgets/toasts
import ./alphabet { Alphabet, Group }
import ./backup { UnreadableWarning }
import ./card { Card }
import ./copybook
import ./desk
import ./dial { Dial }
import ./guest_box { GuestBox }
import ./lesson { LessonDialog }
import ./obstacle { most_characters }
import ./tools { JoinsLegend, Pager, PrintingTools, SavingTools, WritingTools }

view Page() {
  <main class="light">
    <header class="masthead">
      <h1>"More Human " <em>"Than Me"</em></h1>
      <p>"Write the alphabet once. Then type anything, and see it written in your hand."</p>
    </header>
    <UnreadableWarning/>
    <div class="desk">
      <section class="controls" aria-label="What to write">
        <Message/>
        <GuestBox/>
        <Dial/>
        <WhoseHand/>
      </section>
      <section class="result" aria-label="Your card">
        if desk.card is some(card) { <Pager card={card}/> }
        <WritingTools/>
        <Card/>
        if desk.shows_joins and desk.note is some(note) { <JoinsLegend note={note}/> }
        <SavingTools/>
        <PrintingTools/>
      </section>
    </div>
    <Alphabet/>
    if copybook.lesson is some(lesson) {
      <LessonDialog lesson={lesson} on.close={copybook.close()}/>
    }
    <toasts.ToastList/>
  </main>
}

view Message() {
  <div class="message">
    <label class="caption" for="message">"Your message"</label>
    <small class.danger={desk.typed.size > most_characters}>
      "{desk.typed.size} / {most_characters}"
    </small>
    <textarea id="message" value={desk.message} on.input={desk.set_message(value)}></textarea>
  </div>
}

view WhoseHand() {
  <div class="whose">
    <span class="caption">"Whose hand"</span>
    <div class="segmented" role="group" aria-label="Whose hand">
      <button aria-pressed={desk.writer == :edith} on.click={desk.choose_writer(:edith)}>
        "Borrow Edith’s"
      </button>
      <button aria-pressed={desk.writer == :me} on.click={desk.choose_writer(:me)}>"My own"</button>
    </div>
    <button class="primary" on.click={write_alphabet(event)}>
      <Icon name={icons.pen_line}/>"Write my alphabet"
    </button>
  </div>
}

// This picks up at the first small letter that has no sample.
fn write_alphabet(click: PointerEvent) {
  letters = Group.small.members(copybook.own)
  desk.choose_writer(:me)
  first = letters.find_where(letter => not copybook.own.knows(letter)) else 0
  copybook.open(letters, first, click)
}
