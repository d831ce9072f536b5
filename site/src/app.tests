import test_tabs { css, open_tab, wait }
import ./addresses { longest_address, through_first }
import ./driving { click_each }
import ./reading { first_model, limits_shown, running, shown_model, stop_count }

with test_tabs

test "the page opens on a typical model, with its figures" {
  tab = open_tab("/")
  expect shown_model(tab) == first_model
  expect tab.texts(css(".figure b")).join(" | ")
    == "$1,049 | 1.5 kg | 8.5 h | 14.5\u{2033} | 100 pts | 16 GB | 512 GB"
}

test "the address keeps the trail through a reload, and for a friend" {
  tab = open_tab("/")
  click_each(tab, ["Hold price", "Lighter", "Lighter", "Back"])
  expect tab.address() == "/?trail=43.hold-price.weight.weight.at-1"
  before = tab.screen()
  tab.reload()
  expect tab.screen() == before
  expect open_tab(tab.address(), browser: "phone").screen() == before
}

test "a damaged link says so, and starts afresh" {
  tab = open_tab("/?trail=56.weight")
  expect tab.is_visible("That link's trail couldn't be followed, so here's a fresh start.")
  expect shown_model(tab) == first_model
}

test "a long trail fits a phone, and the strip follows it" {
  tab = open_tab("/?trail=43.weight.weight.speed.memory.screen")
  tab.resize(360, 740)
  tab.click("Faster")
  wait(1s)
  expect not tab.overflows_horizontally(css("html"))
  box = tab.bounding_box(css(".stop[aria-current]"))
  expect box.x >= 0.0 and box.x + box.width <= 360.0
  tab.click("List")
  expect not tab.overflows_horizontally(css("html"))
}

test "pressing things at random never breaks the page" {
  set_time_limit(120s)
  tab = open_tab("/")
  for _ in 0..150 {
    tab.run_random_steps(1)

    // If a reload leaves the page shorter, it's held at the bottom until the person does something.
    // Their scrolling counts, but a test's doesn't, so this presses a key that does nothing else.
    tab.key_down("shift")
    tab.key_up("shift")
  }
}

test "a trail through the whole catalog ends with nothing left, and steps back" {
  set_time_limit(120s)
  tab = open_tab(through_first(300))
  expect running(tab) == "0"
  expect tab.texts(css("#feature-weight .catch"))
    == ["Only an earlier stop on your trail beats it."]
  tab.click("Back")
  expect running(tab) == "1"
}

test "Undo brings back a trail through the whole catalog" {
  set_time_limit(480s)
  address = "{through_first(300)}.at-0"
  tab = open_tab(address)
  labels: List<Str> = each(["Faster"], ["Start over", "Gaming laptop"])
  click_each(tab, labels)
  expect stop_count(tab) <= 2
  tab.click("Undo")
  expect tab.address() == address and stop_count(tab) == 300
}

test "a trail through the whole catalog keeps limits that all change at every stop" {
  set_time_limit(120s)
  address = longest_address()
  tab = open_tab(address)
  expect limits_shown(tab) == [
    "At most $9,701", "At most 9701.99 kg", "At least 0.1 h", "1\u{2033} to 9701.9\u{2033}",
    "At least 1 pts", "At least 1 GB", "At least 1 GB",
  ]
  tab.click("Hold price")
  expect stop_count(tab) == 299
  tab.click("Undo")
  expect tab.address() == address
}

test "starting over from that trail keeps all eight limits, and Undo brings it back" {
  set_time_limit(480s)
  tab = open_tab(longest_address())
  click_each(tab, ["Start over", "Gaming laptop"])
  expect tab.address()
    == "/?trail=209.price-max-9701.weight-max-9701_99.battery-min-0_1.screen-min-1"
      + ".screen-max-9701_9.speed-min-1.memory-min-1.storage-min-1"
  tab.click("Undo")
  expect tab.address() == longest_address()
}
