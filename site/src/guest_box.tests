import test_tabs { open_tab }
import ./driving { paste_list }
import ./reading { place_of }

with test_tabs

test "the list is folded away until it's wanted, and is still there after a reload" {
  tab = open_tab("/")
  expect not tab.is_visible("Your list") and place_of(tab).is_empty()
  paste_list(tab, ["Name", "Ann"])
  expect tab.is_visible("Your list") and tab.is_visible(`{gift}`)
  tab.reload()
  tab.click("Guest list")
  expect tab.value("Your list") == "Name\nAnn" and place_of(tab) == ["Card 1 of 1", "Ann"]
}
