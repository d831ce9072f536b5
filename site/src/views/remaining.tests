import test_tabs { css, open_tab, role }
import ../reading { click_each, page_shown }

with test_tabs

const search = "input[type=search]"

test "the map keeps its axes, and the list its search and its sorting" {
  tab = open_tab("/?trail=43")
  tab.type("Up", "battery")
  tab.click("List")
  tab.type(css(search), "Wisp")
  click_each(tab, [role(:button, "Price"), "Map"])
  expect tab.value("Up") == "battery"
  tab.click("List")
  expect tab.value(css(search)) == "Wisp" and tab.count(css("tbody .link")) == 20
  expect tab.texts(css("tbody tr:first-child td"))[..2] == ["Quill Wisp 13", "$1,099"]
}

test "the list keeps its page, until a request is made while the map is showing" {
  tab = open_tab("/?trail=43")
  click_each(tab, ["List", "Page 2", "Page 3", "Map", "List"])
  expect page_shown(tab) == "3"
  click_each(tab, ["Map", "Lighter", "List"])
  expect page_shown(tab) == "1"
}
