import test_tabs { css, open_tab }

with test_tabs

test "keys hold, ask, and step back and forward" {
  tab = open_tab("/")
  for key in ["b", "h", "1", "2", "2", "b", "b", "f"] { tab.press(key) }
  expect tab.address() == "/?trail=43.hold-price.weight.weight.at-1"
}

test "the sheet lists every shortcut" {
  tab = open_tab("/")
  tab.click("Keys")
  expect tab.count(css("dl.shortcuts dt")) == 16
  tab.click("Close")
  expect tab.count(css("dl.shortcuts")) == 0
}

test "keys that are typed into the search box aren't shortcuts" {
  tab = open_tab("/?trail=43.weight")
  tab.click("List")
  for key in ["b", "1"] { tab.press_in(css("input[type=search]"), key) }
  expect tab.address() == "/?trail=43.weight"
}

test "a letter that finds an item in the menu isn't a shortcut" {
  tab = open_tab("/?trail=43.weight")
  tab.click("Start over")
  tab.press("b")
  expect tab.address() == "/?trail=43.weight"
}

test "a letter that finds an option in a select isn't a shortcut" {
  tab = open_tab("/?trail=43.weight")
  tab.press_in("Up", "b")
  expect tab.address() == "/?trail=43.weight"
}
