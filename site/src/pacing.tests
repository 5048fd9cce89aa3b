import ./edith { ediths_hand }
import ./fixtures { note_of }
import ./symbols { split }

test "the pen only ever lays down the start of the next letter's own ink" {
  written = note_of(ediths_hand, "in it ", 30)
  var progress = Progress {}, hops = 0
  while progress.glimpse(written) is some(glimpse) {
    whole = written.letters[progress.done].trails()
    for i, trail in glimpse.trails { expect trail == whole[i][..trail.size] }
    if glimpse.is_down { expect glimpse.trails.last()?.last() == glimpse.tip } else { hops += 1 }
    progress.advance(written, 1.0)
  }

  expect progress.done == 6 and hops > 0
}

test "one long frame gets as far as many short ones" {
  written = note_of(ediths_hand, "hello there", 30)
  var slow = Progress {}, quick = Progress {}
  slow.advance(written, 300.0)
  for _ in 0..100 { quick.advance(written, 3.0) }
  expect slow == quick and 0 < slow.done < 11
}

test "an edit only sends the pen back if it's to something that has been written" {
  var progress = Progress { done: 3, steps: 5.0 }
  progress.follow_edit(split("abcdef"), split("abcdeX"))
  expect progress == Progress { done: 3, steps: 5.0 }
  progress.follow_edit(split("abcdeX"), split("aXcdeX"))
  expect progress == Progress { done: 1 }
}
