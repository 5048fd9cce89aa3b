// The box for the guest list, which is folded away until it's wanted.
import ./desk

pub view GuestBox() {
  <details class="guests">
    <summary class="caption">"Guest list"</summary>
    <p id="list-hint">
      "Name the columns on the first line, and then give each card a line. Paste from a "
      "spreadsheet, or put | between the cells. In your message, " <code>`{gift}`</code>
      " stands for the card’s Gift."
    </p>
    <textarea
      aria-label="Your list"
      aria-describedby="list-hint"
      placeholder="Name | Gift\nAnn | teapot\nBen & Jo | towels"
      spellcheck="false"
      value={desk.list}
      on.input={desk.set_list(value)}
    ></textarea>
  </details>
}
