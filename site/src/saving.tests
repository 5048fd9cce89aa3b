import test_tabs { becomes_true, css, open_tab }
import ./crossing { Trail }
import ./curve { Vector }
import ./driving { set_stack, store_hand }
import ./edith { ediths_hand }
import ./fixtures { note_of, slash, starring }
import ./hand { Hand }
import ./ink { to_vector }
import ./pixels { decode_png }
import ./reading { finish, has_part, path_of, written_so_far }

with test_tabs

test "the SVG has just the lines that the card shows, even if it's saved before they're written" {
  tab = open_tab("/")
  tab.type("Your message", "un")
  tab.click("Gold on midnight")
  tab.click("Save as SVG")
  expect written_so_far(tab) != "un"
  [file] = tab.downloads() else panic("there should be one file")
  shown = [path_of(tab, 0), path_of(tab, 1, "join"), path_of(tab, 1)].join(" ")
  expect file.name == "note.svg" and file.text().contains("d=\"{shown}\"")
  expect file.text().contains(`fill="#161d38"`) and file.text().contains(`stroke="#efcf85"`)
  expect tab.attribute(css("#note > rect"), "fill") == "#161d38"
}

test "the SVG is the paper, the card's lines and its swellings, with no marks or refused joins" {
  tab = open_tab("/")
  tab.type("Your message", "unit\nmini.")
  tab.click("Show the joins")
  finish(tab)
  tab.click("Save as SVG")
  expect tab.count(css("#note .blocked")) > 0

  places = [0, 1, 2, 3, 5, 6, 7, 8, 9]
  lines = places.map(place => {
    join = if has_part(tab, place, "join") { "{path_of(tab, place, "join")} " } else { "" }
    join + path_of(tab, place)
  })

  parts = tab.downloads()[0].text().split_text("<").map(part => part.words().list().join(" "))
  ["", top, paper, strokes, swells, "/svg>"] = parts else panic("it has other elements")
  expect top
    == `svg xmlns="http://www.w3.org/2000/svg" width="7in" height="5in" viewBox="0 0 14000 10000">`
  expect paper == `rect width="100%" height="100%" fill="#fdf8ec"/>`
  expect strokes
    == `path fill="none" stroke="#1f2f5c" stroke-width="52.5" stroke-linecap="round" `
      + "stroke-linejoin=\"round\" d=\"{lines.join(" ")}\"/>"
  expect tab.attribute(css("#note > g"), "stroke-width") == "52.5"
  filled = swells.strip_prefix(`path fill="#1f2f5c" d="`)?.strip_suffix(`"/>`) else ""
  expect outlines(filled) == outlines(places.map(place => path_of(tab, place, "swells")).join(" "))
  expect outlines(filled).size >= places.size
}

fn outlines(path: Str) -> List<Text> {
  path.split_text("Z").map(it => Text(it.trim())).filter(it => not it.is_empty()).sorted()
}

test "nothing can be saved while a sample is missing" {
  tab = open_tab("/")
  tab.type("Your message", "£5")
  expect tab.is_disabled("Save the card") and tab.is_disabled("Save as SVG")
}

test "the card is saved as a PNG that prints at seven inches by five" {
  set_time_limit(120s)
  tab = open_tab("/")
  tab.click("Save the card")
  expect becomes_true(10s, () => tab.downloads().size == 1)
  file = tab.downloads()[0]
  expect file.name == "note.png" and file.body[1..4] == "PNG".bytes
  expect file.body.be32(16) == 2100 and file.body.be32(20) == 1500

  // That's 300 to the inch, both across and down.
  expect decode_png(file.body).dots_per_meter == [11_811, 11_811]
}

// The pixels whose middles are within some reach of the trails. A pixel is 20/3 of the card's
// units.
fn pixels_near(trails: [Trail], reach: F64) -> Set<(Int, Int)> {
  var near = Set<(Int, Int)>()
  for trail in trails {
    for j in 0..trail.size {
      (from, to) = (to_vector(trail[max(j - 1, 0)]) * 0.15, to_vector(trail[j]) * 0.15)
      for y in pixels_between(from.y, to.y, reach) {
        for x in pixels_between(from.x, to.x, reach) {
          middle = Vector { x: F64(x) + 0.5, y: F64(y) + 0.5 }
          along = (middle - from).dot(to - from) / max((to - from).dot(to - from), 1e-9)
          if (middle - from.toward(to, along.clamp(0.0, 1.0))).length() <= reach {
            near.add((x, y))
          }
        }
      }
    }
  }

  near
}

fn pixels_between(a: F64, b: F64, reach: F64) -> List<Int> {
  first = (min(a, b) - reach).to_int_clamped()
  List.filled_by((max(a, b) + reach).to_int_clamped() + 1 - first, i => first + i)
}

// The most that two colors differ by, in red, green, blue or alpha.
fn difference(a: u32, b: u32) -> Int {
  [0, 8, 16, 24].map(at => (Int((a >> at) & 0xff) - Int((b >> at) & 0xff)).abs()).max() else 0
}

// This is Edith's, but with a starred slash for an e.
fn starred_hand() -> Hand {
  var hand = ediths_hand
  _ = hand.add("e", slash(60))
  starring(hand, "e", 2)
}

test "the PNG has ink along every letter and join, and bare paper everywhere else" {
  set_time_limit(120s)
  (label, paper, ink, is_own): (Str, u32, u32, Bool) = each(
    ("Gold on midnight", 0x161d38ff, 0xefcf85ff, false),
    ("Ink only, for a card of your own", 0x00000000, 0x17171cff, false),
    ("Gold on midnight", 0x161d38ff, 0xefcf85ff, true),
  )

  message = "Dear unit,\nhello."
  tab = open_tab("/")
  hand = if is_own { starred_hand() } else { ediths_hand }
  if is_own {
    store_hand(tab, hand)
    tab.click("My own")
  }

  tab.type("Your message", message)
  tab.click(label)
  tab.click("Show the joins")
  tab.click("Save the card")
  expect becomes_true(10s, () => tab.downloads().size == 1)
  image = decode_png(tab.downloads()[0].body)

  note = note_of(hand, message, 62)
  expect note.letters.any(it => it.link is :joined(_))
    and note.letters.any(it => it.link is :blocked(_))
  trails = note.letters.flat_map(letter => letter.trails())

  // Pixels at a line's edge are blends. Within it, ink over ink may be off by one, and Chromium
  // leaves a few pixels a little pale, about 5 in 30,000.
  nib = 7.5 * note.scale * 0.15
  inked = pixels_near(trails, nib / 2.0 - 1.0)
  var pale = 0
  for (x, y) in inked {
    color = image.color(x, y)
    expect difference(color, ink) < difference(paper, ink) / 4
    if difference(color, ink) > 1 { pale += 1 }
  }

  expect inked.size > 20_000 and pale < inked.size / 1000

  // A swelling is at most twice as wide as the line.
  allowed = pixels_near(trails, nib + 1.0)
  var solid = 0
  for y in 0..image.height {
    for x in 0..image.width {
      if image.color(x, y) == paper { continue }
      expect allowed.has((x, y))
      if difference(image.color(x, y), ink) <= 1 { solid += 1 }
    }
  }

  // The swellings make it more than the lines would cover, but not by much.
  lined = pixels_near(trails, nib / 2.0).size
  expect lined < solid < lined * 5 / 4
}

test "a card of a stack is saved by its number and first cell, though another is held up" {
  set_time_limit(120s)
  tab = open_tab("/")
  set_stack(tab, `{gift}`, ["Name|Gift", "Ann", " Ben & Jo | Towels", "|Jam"])
  tab.click("Next")
  shown = path_of(tab, 0)
  tab.click("Save as SVG")
  tab.click("Save the card")
  tab.click("Next")
  expect becomes_true(10s, () => tab.downloads().size == 2)
  tab.click("Save as SVG")
  expect tab.downloads().map(it => it.name) == ["002-Ben & Jo.svg", "002-Ben & Jo.png", "003.svg"]
  expect tab.downloads()[0].text().contains("d=\"{shown} ")
}

test "while the list has no cards, a note keeps its usual name" {
  set_time_limit(120s)
  tab = open_tab("/")
  set_stack(tab, "Dear Ann", ["Name"])
  tab.click("Save the card")
  expect becomes_true(10s, () => tab.downloads().size == 1)
  expect tab.downloads()[0].name == "note.png"
}

test "a first cell that's too long for a file's name is cut short, between characters" {
  tab = open_tab("/")
  set_stack(tab, "Hi", ["Name", "a" + "é".repeat(200)])
  tab.click("Save as SVG")
  expect tab.downloads()[0].name == "001-a{"é".repeat(99)}.svg"
}
