// These are the controls under the card.
import icons { Icon }
import ./desk
import ./pen

pub view Tools() {
  <div class="tools">
    <button disabled={desk.note is none} on.click={desk.write_again()}>
      <Icon name={icons.rotate_ccw}/>"Write it again"
    </button>
    <button disabled={not pen.is_writing} on.click={pen.finish()}>
      <Icon name={icons.fast_forward}/>"Skip to the end"
    </button>
  </div>
}
