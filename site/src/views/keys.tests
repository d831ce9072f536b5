import test_tabs { css, open_tab, wait }
import ../reading { first_model, shown_model }

with test_tabs

test "keys hold, ask, and step back and forward" {
  tab = open_tab("/")
  for key in ["b", "h", "1", "2", "2", "b", "b", "f"] { tab.press(key) }
  expect tab.address() == "/?trail=43.hold-price.weight.weight.at-1"
}

test "the sheet lists every shortcut" {
  tab = open_tab("/")
  tab.click("Keys")
  expect tab.count(css("dl.shortcuts dt")) == 16
  tab.click("Close")
  expect tab.count(css("dl.shortcuts")) == 0
}

test "keys that are typed into the search box aren't shortcuts" {
  tab = open_tab("/?trail=43.weight")
  tab.click("List")
  for key in ["b", "1"] { tab.press_in(css("input[type=search]"), key) }
  expect tab.address() == "/?trail=43.weight"
}

test "a letter that finds an item in the menu isn't a shortcut" {
  tab = open_tab("/?trail=43.weight")
  tab.click("Start over")
  tab.press("b")
  expect tab.address() == "/?trail=43.weight"
}

test "a letter that finds an option in a select isn't a shortcut" {
  tab = open_tab("/?trail=43.weight")
  tab.press_in("Up", "b")
  expect tab.address() == "/?trail=43.weight"
}

test "H waits for its number for as long as it takes, with or without Shift" {
  tab = open_tab("/")
  tab.press(each("shift+h", "h"))
  wait(each(0s, 1m))
  was_waiting = tab.is_visible(css(".waiting"))
  tab.press("1")
  expect tab.address() == "/?trail=43.hold-price"
  expect shown_model(tab) == first_model and tab.texts(css("#remaining")) == ["103"]
  expect was_waiting and not tab.is_visible(css(".waiting"))
}

test "after H and Escape, a number asks again" {
  tab = open_tab("/")
  for key in ["h", "escape", "1"] { tab.press(key) }
  expect shown_model(tab) == "Halden Loaf 14 Mk 6"
  expect tab.address() == "/?trail=43.price"
}
