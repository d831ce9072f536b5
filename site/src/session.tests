import test_tabs { open_tab, wait }
import ./reading { click_each }

with test_tabs

test "holds that were set before any request can be got back after starting over" {
  tab = open_tab("/")
  click_each(tab, ["Hold price", "Hold weight", "Start over", "Gaming laptop", "Undo"])
  expect tab.address() == "/?trail=43.hold-price.hold-weight"
}

test "a trail that Undo replaced can be got back" {
  tab = open_tab("/?trail=43.weight")
  click_each(tab, ["Start over", "Gaming laptop", "Cheaper", "Lighter", "Undo"])
  expect tab.address() == "/?trail=43.weight"
  wait(1s)
  tab.click("Undo")
  expect tab.address() == "/?trail=209.price.weight"
}

test "the stops ahead that a change of hold dropped can be got back" {
  tab = open_tab("/?trail=43.weight.price.speed.at-0")
  tab.click("Hold price")
  expect tab.address() == "/?trail=43.hold-price"
  tab.click("Undo")
  expect tab.address() == "/?trail=43.weight.price.speed.at-0"
}
