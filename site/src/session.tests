import random
import test_tabs { open_tab, wait }
import ./addresses { through_first }
import ./driving { click_each, press_newest_undo, set_limit }
import ./reading {
  first_model, held, limits_shown, notices, running, shown_model, stop_count, undos,
}

with test_tabs

test "holds that were set before any request can be got back after starting over" {
  tab = open_tab("/")
  click_each(tab, ["Hold price", "Hold weight", "Start over", "Gaming laptop", "Undo"])
  expect tab.address() == "/?trail=43.hold-price.hold-weight"
}

test "a trail that Undo replaced can be got back" {
  tab = open_tab("/?trail=43.weight")
  click_each(tab, ["Start over", "Gaming laptop", "Cheaper", "Lighter", "Undo"])
  expect tab.address() == "/?trail=43.weight"
  wait(1s)
  tab.click("Undo")
  expect tab.address() == "/?trail=209.price.weight"
}

test "Undo names the hold and the budget that it takes away, and undoing that takes nothing" {
  tab = open_tab("/?trail=43.weight")
  click_each(tab, ["Start over", "Everyday laptop", "Hold weight"])
  set_limit(tab, :most_price, "$1,000")
  expect shown_model(tab) == "Halden Loaf 14 Mk 4" and running(tab) == "66"
  tab.click("Undo")
  wait(1s)
  expect shown_model(tab) == "Halden Loaf 14 Mk 7" and running(tab) == "298"
  expect limits_shown(tab).is_empty() and held(tab).is_empty()
  expect notices(tab) == ["Your other trail is back. Weight isn't held. The price limit is off."]
  tab.click("Undo")
  wait(1s)
  expect shown_model(tab) == "Halden Loaf 14 Mk 4" and running(tab) == "66"
  expect limits_shown(tab) == ["At most $1,000"]
  expect held(tab) == ["Weight"]
  expect notices(tab) == ["Your other trail is back."]
}

test "Undo names a limit that it loosens" {
  tab = open_tab("/?trail=43.price-max-1500.weight")
  click_each(tab, ["Start over", "Everyday laptop"])
  set_limit(tab, :most_price, "$1,000")
  expect running(tab) == "99"
  tab.click("Undo")
  wait(1s)
  expect shown_model(tab) == "Halden Loaf 14 Mk 7" and running(tab) == "186"
  expect notices(tab) == ["Your other trail is back. The price limit is loosened to $1,500."]
}

test "the stops ahead that a change of hold dropped can be got back" {
  tab = open_tab("/?trail=43.weight.price.speed.at-0")
  tab.click("Hold price")
  expect tab.address() == "/?trail=43.hold-price"
  tab.click("Undo")
  expect tab.address() == "/?trail=43.weight.price.speed.at-0"
}

test "undoing a hold that cleared the stops ahead names that hold" {
  tab = open_tab("/?trail=43.weight.price.at-0")
  tab.click("Hold price")
  expect stop_count(tab) == 1 and running(tab) == "103"
  expect notices(tab) == ["The stops ahead were cleared."]
  tab.click("Undo")
  wait(1s)
  expect stop_count(tab) == 3 and running(tab) == "299"
  expect notices(tab) == ["Your other trail is back. Price isn't held."]
}

test "undoing an Undo names the holds that it takes, and not the limits that both trails have" {
  tab = open_tab("/?trail=43.hold-battery.hold-memory.screen-min-13_3.screen-max-16.speed")
  click_each(tab, ["Start over", "Ultralight"])
  expect shown_model(tab) == "Quill Wisp 13 Mk 5" and running(tab) == "223"
  tab.click("Undo")
  wait(1s)
  expect shown_model(tab) == "Marlow Porch 14 Mk 4" and running(tab) == "112"
  expect notices(tab) == ["Your other trail is back."]
  tab.click("Undo")
  wait(1s)
  expect shown_model(tab) == "Quill Wisp 13 Mk 5"
  expect limits_shown(tab) == ["13.3\u{2033} to 16\u{2033}"]
  expect notices(tab) == ["Your other trail is back. Battery and memory aren't held."]
}

test "the stops ahead that a request dropped can be got back" {
  tab = open_tab("/?trail=43.weight.price.speed.at-0")
  tab.click("Longer battery life")
  expect shown_model(tab) == "Marlow Porch 14 Mk 4" and stop_count(tab) == 2
  tab.click("Undo")
  expect tab.address() == "/?trail=43.weight.price.speed.at-0"
  expect shown_model(tab) == first_model and stop_count(tab) == 4
  expect running(tab) == "299"
}

test "a request that drops nothing offers no Undo" {
  // Nothing is lighter, nothing is ahead, or the one stop ahead is made again.
  tab = open_tab(each("/?trail=56.20.at-0", "/", "/?trail=43.weight.at-0"))
  if each(true, false) { tab.press("2") } else { tab.click("Lighter") }
  expect stop_count(tab) == 2
  expect not tab.is_visible("Undo")
}

test "a hold can be changed on a trail of a hundred stops" {
  set_time_limit(120s)
  address = through_first(100)
  tab = open_tab(address)
  tab.click("Hold price")
  expect shown_model(tab) == "Quill Docket 13 Mk 2"
  expect held(tab) == ["Price"]
  expect running(tab) == "140"
  expect tab.address() == "{address}.hold-price"
}

type Turn = ask | hold | back | start_over | undo

test "whatever takes away stops or holds offers an Undo that brings them all back" {
  set_time_limit(120s)
  var rng = random.new(each(0..8)), lost = List<Text>()
  tab = open_tab("/?trail={rng.below(300)}")
  for _ in 0..25 {
    turn = Turn.all[rng.below(Turn.all.size)]
    (address, stops) = (tab.address(), stop_count(tab))
    had_work = stops > 1 or not held(tab).is_empty()
    match turn {
      :ask => tab.press("{rng.between(1, 7)}")
      :hold => for key in ["h", "{rng.between(1, 7)}"] { tab.press(key) }
      :back => tab.press("b")
      :start_over => click_each(tab, ["Start over", ["Gaming laptop", "Surprise me"][rng.below(2)]])
      :undo => {
        latest = lost.pop() else continue
        press_newest_undo(tab)
        expect tab.address() == latest
      }
    }

    is_replaced = turn is :start_over | :undo

    // A request that keeps every stop leaves their part of the address as it was.
    is_cut = stop_count(tab) < stops
      or (turn == :ask and not "{tab.address()}.".starts_with("{address.cut_text(".at-").0}."))
    if had_work and (is_replaced or is_cut) { lost.push(address) }
    expect undos(tab) == lost.size
  }
}
