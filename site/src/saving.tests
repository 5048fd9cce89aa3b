import test_tabs { css, open_tab, becomes_true }
import ./reading { path_of, written_so_far }

with test_tabs

test "the SVG has just the lines that the card shows, even if it's saved before they're written" {
  tab = open_tab("/")
  tab.type("Your message", "un")
  tab.click("Gold on midnight")
  tab.click("Save as SVG")
  expect written_so_far(tab) != "un"
  [file] = tab.downloads() else panic("there should be one file")
  shown = [path_of(tab, 0), path_of(tab, 1, "join"), path_of(tab, 1)].join(" ")
  expect file.name == "note.svg" and file.text().contains("d=\"{shown}\"")
  expect file.text().contains(`fill="#161d38"`) and file.text().contains(`stroke="#efcf85"`)
  expect tab.attribute(css("#note > rect"), "fill") == "#161d38"
}

test "nothing can be saved while a sample is missing" {
  tab = open_tab("/")
  tab.type("Your message", "£5")
  expect tab.is_disabled("Save the card") and tab.is_disabled("Save as SVG")
}

test "the card is saved as a PNG that prints at seven inches by five" {
  tab = open_tab("/")
  tab.click("Save the card")
  expect becomes_true(10s, () => tab.downloads().size == 1)
  file = tab.downloads()[0]
  expect file.name == "note.png" and file.body[1..4] == "PNG".bytes
  expect file.body.be32(16) == 2100 and file.body.be32(20) == 1500
}
