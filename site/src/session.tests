import random
import test_tabs { css, open_tab, role, wait }
import ./reading { click_each, first_model, limits_shown, notices, running, set_limit, shown_model }

with test_tabs

test "holds that were set before any request can be got back after starting over" {
  tab = open_tab("/")
  click_each(tab, ["Hold price", "Hold weight", "Start over", "Gaming laptop", "Undo"])
  expect tab.address() == "/?trail=43.hold-price.hold-weight"
}

test "a trail that Undo replaced can be got back" {
  tab = open_tab("/?trail=43.weight")
  click_each(tab, ["Start over", "Gaming laptop", "Cheaper", "Lighter", "Undo"])
  expect tab.address() == "/?trail=43.weight"
  wait(1s)
  tab.click("Undo")
  expect tab.address() == "/?trail=209.price.weight"
}

test "Undo names the hold and the budget that it takes away, and undoing that takes nothing" {
  tab = open_tab("/?trail=43.weight")
  click_each(tab, ["Start over", "Everyday laptop", "Hold weight"])
  set_limit(tab, :most_price, "$1,000")
  expect shown_model(tab) == "Halden Loaf 14 Mk 4" and running(tab) == "66"
  tab.click("Undo")
  wait(1s)
  expect shown_model(tab) == "Halden Loaf 14 Mk 7" and running(tab) == "298"
  expect limits_shown(tab).is_empty() and tab.count(css(".hold[aria-pressed=true]")) == 0
  expect notices(tab) == ["Your other trail is back. Weight isn't held. The price limit is off."]
  tab.click("Undo")
  wait(1s)
  expect shown_model(tab) == "Halden Loaf 14 Mk 4" and running(tab) == "66"
  expect limits_shown(tab) == ["At most $1,000"]
  expect tab.attribute("Hold weight", "aria-pressed") == "true"
  expect notices(tab) == ["Your other trail is back."]
}

test "Undo names a limit that it loosens" {
  tab = open_tab("/?trail=43.price-max-1500.weight")
  click_each(tab, ["Start over", "Everyday laptop"])
  set_limit(tab, :most_price, "$1,000")
  expect running(tab) == "99"
  tab.click("Undo")
  wait(1s)
  expect shown_model(tab) == "Halden Loaf 14 Mk 7" and running(tab) == "186"
  expect notices(tab) == ["Your other trail is back. The price limit is loosened to $1,500."]
}

test "the stops ahead that a change of hold dropped can be got back" {
  tab = open_tab("/?trail=43.weight.price.speed.at-0")
  tab.click("Hold price")
  expect tab.address() == "/?trail=43.hold-price"
  tab.click("Undo")
  expect tab.address() == "/?trail=43.weight.price.speed.at-0"
}

test "undoing a hold that cleared the stops ahead names that hold" {
  tab = open_tab("/?trail=43.weight.price.at-0")
  tab.click("Hold price")
  expect tab.count(css(".stop")) == 1 and running(tab) == "103"
  expect notices(tab) == ["The stops ahead were cleared."]
  tab.click("Undo")
  wait(1s)
  expect tab.count(css(".stop")) == 3 and running(tab) == "299"
  expect notices(tab) == ["Your other trail is back. Price isn't held."]
}

test "undoing an Undo names the holds that it takes, and not the limits that both trails have" {
  tab = open_tab("/?trail=43.hold-battery.hold-memory.screen-min-13_3.screen-max-16.speed")
  click_each(tab, ["Start over", "Ultralight"])
  expect shown_model(tab) == "Quill Wisp 13 Mk 5" and running(tab) == "223"
  tab.click("Undo")
  wait(1s)
  expect shown_model(tab) == "Marlow Porch 14 Mk 4" and running(tab) == "112"
  expect notices(tab) == ["Your other trail is back."]
  tab.click("Undo")
  wait(1s)
  expect shown_model(tab) == "Quill Wisp 13 Mk 5"
  expect limits_shown(tab) == ["13.3\u{2033} to 16\u{2033}"]
  expect notices(tab) == ["Your other trail is back. Battery and memory aren't held."]
}

test "the stops ahead that a request dropped can be got back" {
  tab = open_tab("/?trail=43.weight.price.speed.at-0")
  tab.click("Longer battery life")
  expect shown_model(tab) == "Marlow Porch 14 Mk 4" and tab.count(css(".stop")) == 2
  tab.click("Undo")
  expect tab.address() == "/?trail=43.weight.price.speed.at-0"
  expect shown_model(tab) == first_model and tab.count(css(".stop")) == 4
  expect tab.texts(css("#remaining")) == ["299"]
}

test "a request that drops nothing offers no Undo" {
  // Nothing is lighter, nothing is ahead, or the one stop ahead is made again.
  tab = open_tab(each("/?trail=56.20.at-0", "/", "/?trail=43.weight.at-0"))
  if each(true, false) { tab.press("2") } else { tab.click("Lighter") }
  expect tab.count(css(".stop")) == 2
  expect not tab.is_visible("Undo")
}

test "a hold can be changed on a trail of a hundred stops" {
  set_time_limit(120s)
  address = "/?trail={List.filled_by(100, id => "{id}").join(".")}"
  tab = open_tab(address)
  tab.click("Hold price")
  expect shown_model(tab) == "Quill Docket 13 Mk 2"
  expect tab.attribute("Hold price", "aria-pressed") == "true"
  expect tab.texts(css("#remaining")) == ["140"]
  expect tab.address() == "{address}.hold-price"
}

type Deed = ask | hold | back | start_over | undo

test "whatever takes away stops or holds offers an Undo that brings them all back" {
  set_time_limit(120s)
  var rng = random.new(each(0..8)), lost = List<Text>()
  tab = open_tab("/?trail={rng.below(300)}")
  for _ in 0..25 {
    deed = Deed.all[rng.below(Deed.all.size)]
    (address, stops) = (tab.address(), tab.count(css(".stop")))
    had_work = stops > 1 or tab.count(css(".hold[aria-pressed=true]")) > 0
    match deed {
      :ask => tab.press("{rng.between(1, 7)}")
      :hold => for key in ["h", "{rng.between(1, 7)}"] { tab.press(key) }
      :back => tab.press("b")
      :start_over => click_each(tab, ["Start over", ["Gaming laptop", "Surprise me"][rng.below(2)]])
      :undo => {
        latest = lost.pop() else continue
        for key in ["f8", "enter"] { tab.press(key) }
        wait(500ms)
        expect tab.address() == latest
      }
    }

    is_replaced = deed is :start_over | :undo

    // A request that keeps every stop leaves their part of the address as it was.
    is_cut = tab.count(css(".stop")) < stops
      or (deed == :ask and not "{tab.address()}.".starts_with("{address.cut_text(".at-").0}."))
    if had_work and (is_replaced or is_cut) { lost.push(address) }
    expect tab.count(role(:button, "Undo")) == lost.size
  }
}
