import ./alphabet { Alphabet }
import ./card { Card }
import ./copybook
import ./desk
import ./dial { Dial }
import ./lesson { LessonDialog }

view Page() {
  <main class="light">
    <header class="masthead">
      <h1>"More Human " <em>"Than Me"</em></h1>
      <p>"Write the alphabet once. Then type anything, and see it written in your hand."</p>
    </header>
    <div class="desk">
      <section class="controls" aria-label="What to write">
        <Message/>
        <Dial/>
      </section>
      <section class="result" aria-label="Your card">
        <Card/>
      </section>
    </div>
    <Alphabet/>
    if copybook.lesson is some(lesson) {
      <LessonDialog lesson={lesson} on.close={copybook.close()}/>
    }
  </main>
}

view Message() {
  <div class="message">
    <label class="caption" for="message">"Your message"</label>
    <small class.danger={desk.is_too_long}>"{desk.typed.size} / {desk.most_characters}"</small>
    <textarea id="message" value={desk.message} on.input={desk.set_message(value)}></textarea>
  </div>
}
