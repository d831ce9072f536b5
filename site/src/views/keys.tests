import test_tabs { css, open_tab }

with test_tabs

test "keys hold, ask, and step back and forward" {
  tab = open_tab("/")
  for key in ["b", "h", "1", "2", "2", "b", "b", "f"] { tab.press(key) }
  expect tab.address() == "/?trail=43.hold-price.weight.weight.at-1"
}

test "the sheet lists every shortcut" {
  tab = open_tab("/")
  tab.click("Keys")
  expect tab.count(css("dl.shortcuts dt")) == 16
  tab.click("Close")
  expect tab.count(css("dl.shortcuts")) == 0
}
