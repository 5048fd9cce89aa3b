import test_tabs { css, open_tab, becomes_true }
import ./reading { finish, has_part, path_of, written_so_far }

with test_tabs

test "the SVG has just the lines that the card shows, even if it's saved before they're written" {
  tab = open_tab("/")
  tab.type("Your message", "un")
  tab.click("Gold on midnight")
  tab.click("Save as SVG")
  expect written_so_far(tab) != "un"
  [file] = tab.downloads() else panic("there should be one file")
  shown = [path_of(tab, 0), path_of(tab, 1, "join"), path_of(tab, 1)].join(" ")
  expect file.name == "note.svg" and file.text().contains("d=\"{shown}\"")
  expect file.text().contains(`fill="#161d38"`) and file.text().contains(`stroke="#efcf85"`)
  expect tab.attribute(css("#note > rect"), "fill") == "#161d38"
}

test "the SVG is the paper, the card's lines and its swellings, with no marks or refused joins" {
  tab = open_tab("/")
  tab.type("Your message", "unit\nmini.")
  tab.click("Show the joins")
  finish(tab)
  tab.click("Save as SVG")
  expect tab.count(css("#note .blocked")) > 0

  places = [0, 1, 2, 3, 5, 6, 7, 8, 9]
  lines = places.map(place => {
    join = if has_part(tab, place, "join") { "{path_of(tab, place, "join")} " } else { "" }
    join + path_of(tab, place)
  })

  parts = tab.downloads()[0].text().split_text("<").map(part => part.words().list().join(" "))
  ["", top, paper, strokes, swells, "/svg>"] = parts else panic("it has other elements")
  expect top
    == `svg xmlns="http://www.w3.org/2000/svg" width="7in" height="5in" viewBox="0 0 14000 10000">`
  expect paper == `rect width="100%" height="100%" fill="#fdf8ec"/>`
  expect strokes
    == `path fill="none" stroke="#1f2f5c" stroke-width="52.5" stroke-linecap="round" `
      + "stroke-linejoin=\"round\" d=\"{lines.join(" ")}\"/>"
  expect tab.attribute(css("#note > g"), "stroke-width") == "52.5"
  filled = swells.strip_prefix(`path fill="#1f2f5c" d="`)?.strip_suffix(`"/>`) else ""
  expect outlines(filled) == outlines(places.map(place => path_of(tab, place, "swells")).join(" "))
  expect outlines(filled).size >= places.size
}

fn outlines(path: Str) -> List<Text> {
  path.split_text("Z").map(it => Text(it.trim())).filter(it => not it.is_empty()).sorted()
}

test "nothing can be saved while a sample is missing" {
  tab = open_tab("/")
  tab.type("Your message", "£5")
  expect tab.is_disabled("Save the card") and tab.is_disabled("Save as SVG")
}

test "the card is saved as a PNG that prints at seven inches by five" {
  tab = open_tab("/")
  tab.click("Save the card")
  expect becomes_true(10s, () => tab.downloads().size == 1)
  file = tab.downloads()[0]
  expect file.name == "note.png" and file.body[1..4] == "PNG".bytes
  expect file.body.be32(16) == 2100 and file.body.be32(20) == 1500
}
