// A hand can be saved as a file, so that it can be written on a tablet and used on a laptop.
import json
import uploads
import widgets/toasts
import ./copybook
import ./hand { Hand, Tally }

pub view Backup() {
  <button disabled={copybook.own.is_empty()} on.click={back_up()}>"Back up my hand"</button>
  <uploads.FileButton
    accept=".json"
    multiple={false}
    on.files={for file in value { restore(file) }}
  >
    "Add from a backup"
  </uploads.FileButton>
}

// This stays for as long as there are samples that a reload would lose. Once another tab has saved,
// trying again goes on failing, so as not to erase that tab's work.
pub view UnsavedWarning() {
  if copybook.is_unsaved {
    <div class="unsaved" role="alert">
      <p>
        <strong>"Your latest samples aren’t saved."</strong>
        " They’ll be gone when you leave this page. The browser’s storage may be full."
        " If trying again doesn’t work, back them up, reload, and add the backup."
      </p>
      <button on.click={back_up()}>"Back them up"</button>
      <button on.click={copybook.save_again()}>"Try again"</button>
    </div>
  }
}

pub view UnreadableWarning() {
  if copybook.is_unreadable {
    <div class="unreadable" role="alert">
      <p>
        <strong>"Your saved samples couldn’t be read."</strong>
        " If you have a backup, you can add it under “Your alphabet”."
      </p>
    </div>
  }
}

fn back_up() {
  Files.download(Files.from_bytes("my-hand.json", "application/json", json.encode(copybook.own)))
}

action restore(file: File) {
  queue if running

  text = await Files.read_text(file)
  hand = json.try_decode<Hand>(text else "")
    else return toasts.show("That file couldn’t be read as a backup of a hand.", kind: :error)

  tally = copybook.absorb(hand)
  tell_added(tally)
  tell_left_out(tally)
}

fn tell_added(tally: Tally) {
  if tally.added > 0 {
    toasts.show("Added {tally.added.with_noun("sample", "samples")}.", kind: :success)
  } else if tally.crowded_out + tally.unwritable > 0 {
    toasts.show("Nothing was added.")
  } else {
    toasts.show("Nothing was added. You have those samples already.")
  }
}

fn tell_left_out(tally: Tally) {
  if tally.crowded_out > 0 {
    count = tally.crowded_out.with_noun("sample", "samples")
    toasts.show("Left out {count} whose boxes are full.", kind: :warning)
  }

  if tally.unwritable > 0 {
    count = tally.unwritable.with_noun("sample that wasn’t", "samples that weren’t")
    toasts.show("Left out {count} of one visible character.", kind: :warning)
  }
}
