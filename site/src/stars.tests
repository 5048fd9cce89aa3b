// These try stars through the whole page.
import codec
import sha256
import test_tabs { BrowserTab, css, open_tab }
import ./reading { ink_of, load, set_stack }

with test_tabs

// A hand as the page saved it, and backed it up, before there were stars.
const older_hand = `{"sheets":{"a":{"boxes":[`
  + `{"strokes":[[{"x":0,"y":0},{"x":60,"y":-100}]]},`
  + `{"strokes":[[{"x":0,"y":0},{"x":40,"y":-100},{"x":80,"y":0}]]},`
  + `{"strokes":[[{"x":0,"y":-100},{"x":50,"y":0},{"x":90,"y":-100}]]}]},"n":{"boxes":[`
  + `{"strokes":[[{"x":20,"y":-100},{"x":20,"y":0}],[{"x":20,"y":-150}]]},`
  + `{"strokes":[]},`
  + `{"strokes":[[{"x":0,"y":-50},{"x":70,"y":-90},{"x":70,"y":0}]]}]}}}`

fn fingerprint(tab: BrowserTab) -> Text { codec.hex(sha256.sha256(ink_of(tab).join("\n"))[..6]) }

test "a hand or a backup from before stars has all its samples, and its cards keep their ink" {
  set_time_limit(120s)
  tab = open_tab("/")
  if each(true, false) {
    tab.store(:unsent, "hand", older_hand)
    tab.reload()
  } else {
    load(tab, older_hand, "Added 5 samples.")
  }

  expect tab.is_visible("a: 3 samples") and tab.is_visible("n: 2 samples")
  tab.click("My own")
  set_stack(tab, `naan {name}`, ["Name", "anna", "nana"])
  var prints = List<Text>()
  for turn in ["Next", "Previous"] {
    for humanity in ["0", "25", "62", "100"] {
      tab.type("How human", humanity)
      prints.push(fingerprint(tab))
    }

    tab.click(turn)
  }

  // These were taken from the last build that had no stars.
  expect prints == [
    "ff5862417b1f", "43b26a78683c", "6b7ef9cd70a0", "f28050ee7d32", "6a525a8593d1", "ae4665c1e8db",
    "d09af0c5b74c", "6981b38bc9da",
  ]
}
